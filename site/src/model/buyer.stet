// The desk's advice on what to buy.
import ./clock { Step, steps_per_day }
import ./day { Day }
import ./purchases { Blocks, Hour, Lot, Period, Purchases, block_kilowatts, line_blocks }

// The advice leaves this many kilowatts to spare.
const cushion = 5000

pub data LotDifference { lot: Lot, from: Blocks, to: Blocks }

// `differences` are between the day's purchases and these.
pub data Advice { purchases: Purchases, differences: List<LotDifference> }

// There's none when there's nothing to change.
pub fn advise(today: Day) -> Advice? {
  // The day would accept it, and it's the fewest blocks that are enough for the scheduled calls.
  claim if result is some(advice) {
    today.purchases.can_become(advice.purchases, today.now)
      and is_just_enough(advice.purchases, own_margins(today), today.now)
      and lists(advice.differences, today.purchases, advice.purchases)
      and not advice.differences.is_empty()
  }

  claim if result is none {
    is_just_enough(today.purchases, own_margins(today), today.now)
  }

  wanted = fewest(today.purchases, own_margins(today), today.now)
  differences = differences_between(today.purchases, wanted)
  if differences.is_empty() { none } else { Advice { purchases: wanted, differences } }
}

// What there would be to spare at each step with nothing bought.
fn own_margins(today: Day) -> List<Int> {
  claim result.size == steps_per_day and every step: Period {
    result[step] == today.own_supplies()[step] - today.course(today.schedules)[step].demand
  }

  (own, course) = (today.own_supplies(), today.course(today.schedules))
  List.filled_by(steps_per_day, step => own[step] - course[step].demand)
}

// Whether each open lot leaves 5 MW spare or fills the line, and wouldn't with a block less. A rush
// is judged by its first step alone.
spec fn is_just_enough(bought: Purchases, margins: [Int], now: Step) -> Bool {
  margins.size == steps_per_day and every lot: Lot {
    if lot.is_open(now) { is_just_enough_for(lot, bought, margins) }
  }
}

spec fn is_just_enough_for(lot: Lot, bought: Purchases, margins: [Int]) -> Bool {
  until = if lot is :rush(_) { lot.start() + 1 } else { lot.start() + 6 }
  margins.size == steps_per_day
    and (every step in lot.start()..until {
      margins[step] + bought.flow(step) >= 5000 or bought.flow(step) == 40_000
    })
    and (bought.blocks(lot) == 0
      or any step in lot.start()..until { margins[step] + bought.flow(step) - 5000 < 5000 })
}

fn fewest(bought: Purchases, margins: [Int], now: Step) -> Purchases {
  require margins.size == steps_per_day
  proved require every step: Period { step <= now or bought.blocks(:rush(step)) == 0 }
  claim bought.can_become(result, now) and is_just_enough(result, margins, now)

  if now == steps_per_day { return bought }
  var wanted = with_enough(bought, :rush(now), margins)
  for hour in purchases.first_hour..=purchases.last_hour {
    invariant bought.can_become(wanted, now) and is_just_enough_for(:rush(now), wanted, margins)
    invariant every done: Hour {
      if done < hour and Lot.order(done).is_open(now) {
        is_just_enough_for(:order(done), wanted, margins)
      }
    }

    if Lot.order(hour).is_open(now) { wanted = with_enough(wanted, :order(hour), margins) }
  }

  wanted
}

// Sets one lot, on top of whatever else is flowing.
fn with_enough(bought: Purchases, lot: Lot, margins: [Int]) -> Purchases {
  require margins.size == steps_per_day
  proved require every step in lot.start()..lot.end() {
    bought.flow(step) == bought.flow(lot.start())
  }

  claim is_just_enough_for(lot, result, margins)
  claim every other: Lot { other == lot or result.blocks(other) == bought.blocks(other) }
  claim every step: Period {
    lot.start() <= step < lot.end() or result.flow(step) == bought.flow(step)
  }

  until = if lot is :rush(_) { lot.start() + 1 } else { lot.end() }
  tightest = margins[lot.start()..until].min() else panic("a lot has no steps")
  others = bought.flow(lot.start()) / block_kilowatts - bought.blocks(lot)
  enough = max((cushion - tightest).ceil_div(block_kilowatts) - others, 0)
  bought.having(lot, min(enough, line_blocks - others)) catch _ {
    panic("the line had no room for blocks that were cut to fit")
  }
}

// Whether it has just the lots that differ, each with its old and new blocks.
spec fn lists(differences: [LotDifference], before: Purchases, after: Purchases) -> Bool {
  (every difference in differences {
    difference.from == before.blocks(difference.lot)
      and difference.to == after.blocks(difference.lot)
      and difference.from != difference.to
  })
    and every lot: Lot {
      before.blocks(lot) == after.blocks(lot)
        or any difference in differences { difference.lot == lot }
    }
}

fn differences_between(before: Purchases, after: Purchases) -> List<LotDifference> {
  claim lists(result, before, after)

  purchases.all_lots()
    .filter(lot => before.blocks(lot) != after.blocks(lot))
    .map(lot => LotDifference { lot, from: before.blocks(lot), to: after.blocks(lot) })
}
