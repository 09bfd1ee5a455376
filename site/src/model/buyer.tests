import ./clock { at }
import ./helpers { run_until, staggered_plan }

test "the advice rushes for now and orders for later, and then lowers what isn't needed" {
  var today = Day(:scorcher)
  today.adopt(staggered_plan(today).schedules)
  expect advise(today) is none
  run_until(edit today, 17)
  today.set_lost(:turbine, true)
  first = advise(today) else panic("no advice")
  expect first.purchases.bill() == 93_000
    and first.differences == [
      LotDifference { lot: :rush(at(17)), from: 0, to: 4 },
      LotDifference { lot: :order(18), from: 0, to: 6 },
      LotDifference { lot: :order(19), from: 0, to: 5 },
    ]
  today.buy(first.purchases)
  expect advise(today) is none

  today.adopt(staggered_plan(today).schedules)
  second = advise(today) else panic("no advice")
  expect second.purchases.bill() == 15_000
    and second.differences == [
      LotDifference { lot: :rush(at(17)), from: 4, to: 0 },
      LotDifference { lot: :order(18), from: 6, to: 4 },
      LotDifference { lot: :order(19), from: 5, to: 1 },
    ]
}

test "exactly 5 MW spare is enough, and a full line is the most" {
  margins = [5000, 4999, 0, -1, -35_000, -35_001, -900_000]
  advised = margins.map(spare => fewest(Purchases(), List.filled(90, spare), at(13)))
  for lot in [Lot.rush(at(13)), Lot.order(14), Lot.order(23)] {
    expect advised.map(bought => Int(bought.blocks(lot))) == [0, 1, 1, 2, 8, 8, 8]
  }
}

test "a rush counts what's firm, and looks no further than the coming ten minutes" {
  now = at(17, minute: 20)
  firm = Purchases().having(:order(17), 2).having(:rush(now - 1), 1)
  var margins = List.filled(90, 50_000)
  (margins[now], margins[now + 1]) = (-12_000, -30_000)
  expect fewest(firm, margins, now) == firm.having(:rush(now), 1)
  expect fewest(firm, margins, now + 1) == firm.having(:rush(now + 1), 4)
  expect fewest(firm, margins, now + 2) == firm
}

test "there's no advice at midnight" {
  var today = Day(:heat_dome)
  today.set_lost(:steam_unit, true)
  run_until(edit today, 24)
  expect advise(today) is none
}
