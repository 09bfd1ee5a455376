// Power that's bought from the neighboring utility. Prices are in dollars, and power in kilowatts.
import ./clock { Step, steps_per_day, steps_per_hour }

pub const block_kilowatts = 5000
pub const line_blocks = 8

// Each is for a megawatt-hour.
pub const order_price = 600
pub const rush_price = 3000

// An hour can be ordered until half an hour before it starts.
const order_notice = 3

pub const first_hour = 14
pub const last_hour = 23

pub type Blocks = Int where 0 <= it <= line_blocks

// An hour that's for sale, by its start on the 24-hour clock.
pub type Hour = Int where first_hour <= it <= last_hour

// Ten minutes of the day, so not midnight.
pub type Period = Int where 0 <= it < steps_per_day

// What blocks are bought for: a whole hour, or the rest of one from the step they were rushed in.
pub type Lot = rush(Period) | order(Hour)

pub type Refusal = line_is_full | order_is_firm | rush_is_firm

pub fn Lot.start(self) -> Period {
  claim result == match self {
    :rush(step) => step
    :order(hour) => (hour - 9) * 6
  }

  match self {
    :rush(step) => step
    :order(hour) => clock.at(hour)
  }
}

pub fn Lot.end(self) -> Step {
  // It's the next whole hour of the clock.
  claim result % 6 == 0 and @start() < result <= @start() + 6

  start_of_hour(@start()) + steps_per_hour
}

fn start_of_hour(step: Period) -> Period { step / steps_per_hour * steps_per_hour }

// The last time at which it can be changed.
pub fn Lot.deadline(self) -> Int {
  match self {
    :rush(step) => step
    :order(_) => @start() - order_notice
  }
}

// Whether it can be bought or changed now. Whatever is bought and isn't open is firm.
pub fn Lot.is_open(self, now: Step) -> Bool {
  claim result == match self {
    :rush(step) => now == step
    :order(hour) => 9 * 60 + now * 10 <= hour * 60 - 30
  }

  match self {
    :rush(step) => now == step
    :order(_) => now <= @deadline()
  }
}

// The rushes and then the orders, each earliest first.
pub fn all_lots() -> List<Lot> {
  claim every lot: Lot { result.has(lot) }

  lots = List.filled_by(steps_per_day, step => Lot.rush(step))
    + List.filled_by(last_hour - first_hour + 1, i => Lot.order(first_hour + i))
  prove every step: Period { lots[step] == :rush(step) }
  lots
}

// The blocks that are bought for each lot.
pub type Purchases { rushes: List<Blocks>, orders: List<Blocks> }
  claim @rushes.size == steps_per_day and @orders.size == last_hour - first_hour + 1
  // The line never carries more than 40 MW.
  claim every step in 0..steps_per_day { blocks_flowing(@rushes, @orders, step) * 5 <= 40 }

fn blocks_rushed(rushes: [Blocks], step: Period) -> Int {
  rushes[start_of_hour(step)..step + 1].sum(blocks => Int(blocks))
}

fn blocks_ordered(orders: [Blocks], step: Period) -> Int {
  hour = clock.first_hour + step / steps_per_hour
  if hour < first_hour { 0 } else { orders[hour - first_hour] }
}

fn blocks_flowing(rushes: [Blocks], orders: [Blocks], step: Period) -> Int {
  blocks_rushed(rushes, step) + blocks_ordered(orders, step)
}

pub fn Purchases.new() -> Purchases {
  claim every lot: Lot { result.blocks(lot) == 0 }

  Purchases {
    rushes: List.filled(steps_per_day, 0),
    orders: List.filled(last_hour - first_hour + 1, 0),
  }
}

pub fn Purchases.blocks(self, lot: Lot) -> Blocks {
  match lot {
    :rush(step) => @rushes[step]
    :order(hour) => @orders[hour - first_hour]
  }
}

// What the line carries in a step, and its two parts.
pub fn Purchases.flow(self, step: Period) -> Int {
  claim 0 <= result <= 40_000

  @ordered(step) + @rushed(step)
}

pub fn Purchases.ordered(self, step: Period) -> Int {
  blocks_ordered(@orders, step) * block_kilowatts
}

pub fn Purchases.rushed(self, step: Period) -> Int {
  blocks_rushed(@rushes, step) * block_kilowatts
}

// The whole day's energy, in kilowatts for one step.
pub fn Purchases.energy(self) -> Int { List.filled_by(steps_per_day, step => @flow(step)).sum() }

// How much of that energy met demand above the town's own supply.
pub fn Purchases.needed(self, demand: [Int], own: [Int]) -> Int {
  require demand.size == own.size == steps_per_day

  List.filled_by(steps_per_day, step => min(max(demand[step] - own[step], 0), @flow(step))).sum()
}

// The same purchases with this many blocks for one lot. It fails if the line couldn't carry them.
pub fn Purchases.having(self, lot: Lot, blocks: Size) -> Purchases {
  spec added = (blocks - @blocks(lot)) * 5000
  claim succeeds == every step in lot.start()..lot.end() { @flow(step) + added <= 40_000 }
  claim if succeeds {
    every other: Lot {
      result.blocks(other) == if other == lot { blocks } else { @blocks(other) }
    }
  }

  // Each block is delivered once, as what it was bought as, in every step of its lot and no other.
  claim if succeeds {
    every step in 0..steps_per_day {
      more = if lot.start() <= step < lot.end() { added } else { 0 }
      result.flow(step) == @flow(step) + more
        and result.rushed(step) == @rushed(step) + if lot is :rush(_) { more } else { 0 }
    }
  }

  wanted = Blocks.of(blocks) else fail Refusal.line_is_full
  var rushes = copy @rushes, orders = copy @orders
  match lot {
    :rush(step) => rushes[step] = wanted
    :order(hour) => orders[hour - first_hour] = wanted
  }

  for step in 0..steps_per_day {
    if blocks_flowing(rushes, orders, step) > line_blocks { fail Refusal.line_is_full }
  }

  Purchases { rushes, orders }
}

// The whole day's bill.
pub fn Purchases.bill(self) -> Int {
  // It's for just what the line delivers, at $600 or $3,000 for 6000 kilowatt-steps.
  claim result * 6000
    == range_list(0, steps_per_day).sum(step => @ordered(step) * 600 + @rushed(step) * 3000)

  var total = 0
  for step in 0..steps_per_day {
    total += blocks_ordered(@orders, step) * step_price(order_price)
      + blocks_rushed(@rushes, step) * step_price(rush_price)
  }

  total
}

// What a block costs for one step.
fn step_price(price: Int) -> Int { price * block_kilowatts / 1000 / steps_per_hour }

// The same purchases without those that can still be taken back.
pub fn Purchases.firm_part(self, now: Step) -> Purchases {
  claim every lot: Lot {
    result.blocks(lot) == if lot.is_open(now) { 0 } else { @blocks(lot) }
  }

  var rushes = copy @rushes
  if now < steps_per_day { rushes[now] = 0 }
  orders: List<Blocks> = List.filled_by(@orders.size, i => {
    if Lot.order(first_hour + i).is_open(now) { 0 } else { @orders[i] }
  })

  Purchases { rushes, orders }
}

// Whether `later` differs only in what's open now.
pub spec fn Purchases.can_become(self, later: Purchases, now: Step) -> Bool {
  every lot: Lot { lot.is_open(now) or later.blocks(lot) == @blocks(lot) }
}

// Says why these can't be changed for `later`, if they can't.
pub fn Purchases.breach(self, later: Purchases, now: Step) -> Refusal? {
  claim (result is none) == @can_become(later, now)

  firm =
    try all_lots().first_where(lot => not lot.is_open(now) and later.blocks(lot) != @blocks(lot))
  if firm is :rush(_) { :rush_is_firm } else { :order_is_firm }
}
