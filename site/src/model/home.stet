// One volunteer's home, and the rule that keeps it comfortable.
//
// Temperatures are whole thousandths of a degree Fahrenheit, so that the rule can be proved.

pub const degree = 1000

// How hot it is outside as a house feels it, with the sun on its roof and the damp in the air.
pub type Heat = Int where 70_000 <= it <= 125_000

pub type Setpoint = Int where 70_000 <= it <= 80_000

// How far above its setpoint a household has agreed to go.
pub type Allowance = Int where 1000 <= it <= 6000

// How many thousandths of the gap between outside and inside leak in during a step.
pub type Leak = Int where 1 <= it <= 30

// The watts that it takes to cool a house by a thousandth of a degree in one step.
pub type Bulk = Int where 1 <= it <= 10

// Each air conditioner is sized to hold its house this many degrees below the heat outside.
const design_gap = 66

// `resumed` is a home that reached its limit, and sits out the rest of the call.
pub type Mode = normal | eased | resumed

pub type Home {
  pub readonly setpoint: Setpoint,
  pub readonly limit: Int,
  leak: Leak,
  bulk: Bulk,
  pub readonly temperature: Int,
  pub readonly mode: Mode,
  // How much the air conditioner took off the temperature in the latest step.
  pub readonly cooling: Int,
}
  // No home is ever warmer than its comfort limit, and one that's at its limit is no longer eased.
  claim @temperature <= @limit
  claim if @temperature == @limit { @mode == :resumed }
  claim @setpoint <= @temperature and @setpoint < @limit <= @setpoint + 6000
  claim 0 <= @cooling <= @leak * design_gap

pub fn Home.new(setpoint: Setpoint, allowance: Allowance, leak: Leak, bulk: Bulk) -> Home {
  claim result.limit == setpoint + allowance and result.temperature == setpoint

  limit = setpoint + allowance
  Home { setpoint, limit, leak, bulk, temperature: setpoint, mode: :normal, cooling: 0 }
}

pub fn Home.full_cooling(self) -> Int { @leak * design_gap }

pub fn Home.watts(self) -> Int { @cooling * @bulk }

// How far the home is above its setpoint.
pub fn Home.warming(self) -> Int { @temperature - @setpoint }

// What it would take to cool the home back to its setpoint, in watts for one step.
pub fn Home.cooling_owed(self) -> Int { @warming() * @bulk }

// Lets ten minutes pass. A call holds the air conditioner to a quarter of its power.
pub fn Home.advance(edit self, heat: Heat, is_called: Bool) {
  claim @limit == old @limit and @setpoint == old @setpoint

  // A home is held back only while it's called, and not again in a call once it has resumed.
  spec is_free = not is_called or old @mode == :resumed
  claim if is_free {
    @mode != :eased and (@temperature == @setpoint or @cooling == @full_cooling())
  }

  claim if is_called and old @mode == :resumed { @mode == :resumed }

  // A home that has reached its limit is cooler ten minutes later, whatever the desk asks.
  claim if old @temperature == @limit { @temperature < @limit }

  // A called home does ease, for as long as it's under its limit.
  claim if not is_free and @temperature < @limit {
    @mode == :eased and @cooling <= @full_cooling() / 4
  }

  uncooled = @temperature + max(heat - @temperature, 0) * @leak / 1000
  wanted = min(uncooled - @setpoint, @full_cooling())
  if not is_called or @mode == :resumed {
    @cooling = wanted
    @mode = if is_called { :resumed } else { :normal }
  } else {
    @cooling = max(min(wanted, @full_cooling() / 4), uncooled - @limit)
    @mode = if uncooled - @cooling == @limit { :resumed } else { :eased }
  }

  @temperature = uncooled - @cooling
}
