import ./clock { at }

test "an hour is open until half an hour before, and a rush until the clock moves" {
  expect Lot.order(17).is_open(at(16, minute: 30)) and not Lot.order(17).is_open(at(16, minute: 40))
  expect Lot.order(14).is_open(at(13)) and Lot.order(23).is_open(at(22, minute: 30))
  expect [49, 50, 51].map(now => Lot.rush(50).is_open(now)) == [false, true, false]
  expect all_lots().all(lot => not lot.is_open(at(24)))
}

test "a rush flows to the end of its hour on top of the order, and only while the line has room" {
  now = at(17, minute: 20)
  bought = Purchases().having(:order(17), 7).having(:rush(now), 1)
  expect List.filled_by(8, i => bought.flow(at(17) - 1 + i) / 1000)
    == [0, 35, 35, 40, 40, 40, 40, 0]
  expect (bought.bill(), bought.firm_part(now).bill(), bought.firm_part(now + 1).bill())
    == (31_000, 21_000, 31_000)
  expect bought.having(:rush(now), 2) fails :line_is_full
  expect bought.having(:rush(now + 3), 1) fails :line_is_full
  expect bought.having(:order(18), 9) fails :line_is_full
  expect bought.having(:order(18), 8).flow(at(18)) == 40_000
}

test "only a purchase that's still open can change" {
  now = at(17, minute: 20)
  bought = Purchases().having(:order(17), 3).having(:rush(now - 1), 1)
  expect bought.breach(bought.having(:order(17), each(0, 2, 4)), now) == :order_is_firm
  expect bought.breach(bought.having(:rush(now - 1), 0), now) == :rush_is_firm
  expect bought.breach(bought.having(:order(18), 8).having(:rush(now), 4), now) is none
}

test "the day's last ten minutes can be ordered and rushed" {
  bought = Purchases().having(:order(23), 1).having(:rush(89), 7)
  expect bought.flow(89) == 40_000 and bought.bill() == 3000 + 17_500
  expect bought.energy() == 6 * 5000 + 35_000
}
