// One volunteer's home, and the rule that keeps it comfortable.
//
// Temperatures are whole thousandths of a degree Fahrenheit, so that the rule can be proved.

pub const degree = 1000

// How hot it is outside as a house feels it, with the sun on its roof and the damp in the air.
pub type Heat = Int where 70_000 <= it <= 125_000

pub type Setpoint = Int where 70_000 <= it <= 80_000

// How far above its setpoint a household has agreed to go.
pub type Allowance = Int where 1000 <= it <= 6000

// How many thousandths of the gap between outside and inside leak in during a step.
pub type Leak = Int where 1 <= it <= 30

// The watts that it takes to cool a house by a thousandth of a degree in one step.
pub type Bulk = Int where 1 <= it <= 10

// Each air conditioner is sized to hold its house this many degrees below the heat outside.
const design_gap = 66

// No home draws or owes more than this, so sums over homes can't overflow.
const most_watts = 60_000

// `resumed` is a home that reached its limit, and sits out the rest of the call.
pub type Mode = normal | eased | resumed

pub type Home {
  pub readonly setpoint: Setpoint,
  pub readonly limit: Int,
  leak: Leak,
  bulk: Bulk,
  pub readonly temperature: Int,
  pub readonly mode: Mode,
  // How much the air conditioner took off the temperature in the latest step.
  pub readonly cooling: Int,
}
  // No home is ever warmer than its comfort limit, and one that's at its limit is no longer eased.
  claim @temperature <= @limit
  claim if @temperature == @limit { @mode == :resumed }
  claim @setpoint <= @temperature and @setpoint < @limit <= @setpoint + 6000
  claim 0 <= @cooling <= @leak * design_gap
  // Nothing moves the limit that a household agreed to, or rebuilds its house.
  claim every method { @is_built_like(old self) }

pub spec fn Home.is_built_like(self, other: Home) -> Bool {
  @setpoint == other.setpoint
    and @limit == other.limit
    and @leak == other.leak
    and @bulk == other.bulk
}

// How much a home would warm in a step with its air conditioner off.
pub spec fn Home.heat_taken_in(self, heat: Int) -> Int {
  if heat > @temperature { (heat - @temperature) * @leak / 1000 } else { 0 }
}

pub fn Home.new(setpoint: Setpoint, allowance: Allowance, leak: Leak, bulk: Bulk) -> Home {
  claim result.limit == setpoint + allowance and result.temperature == setpoint
  claim result.setpoint == setpoint and result.mode == :normal

  limit = setpoint + allowance
  Home { setpoint, limit, leak, bulk, temperature: setpoint, mode: :normal, cooling: 0 }
}

pub fn Home.full_cooling(self) -> Int { @leak * design_gap }

pub fn Home.watts(self) -> Int {
  claim 0 <= result <= most_watts

  @cooling * @bulk
}

// How far the home is above its setpoint.
pub fn Home.warming(self) -> Int { @temperature - @setpoint }

// What it would take to cool the home back to its setpoint, in watts for one step.
pub fn Home.cooling_owed(self) -> Int {
  claim 0 <= result <= most_watts and (result == 0) == (@temperature == @setpoint)

  @warming() * @bulk
}

// Lets ten minutes pass. A call holds the air conditioner to a quarter of its power.
pub fn Home.advance(edit self, heat: Heat, is_called: Bool) {
  // No cooling is free. A home warms by all the heat that leaks in, less what it drew power for.
  claim @temperature == old @temperature + (old self).heat_taken_in(heat) - @cooling
  claim (@mode == :normal) == not is_called

  // A home is held back only while it's called, and not again in a call once it has resumed.
  spec is_free = not is_called or old @mode == :resumed
  claim if is_free {
    @mode != :eased and (@temperature == @setpoint or @cooling == @full_cooling())
  }

  claim if is_called and old @mode == :resumed { @mode == :resumed }

  // A home that has reached its limit is cooler ten minutes later, whatever the desk asks.
  claim if old @temperature == @limit { @temperature < @limit }

  // A called home does ease, for as long as it's under its limit.
  claim if not is_free and @temperature < @limit {
    @mode == :eased and @cooling <= @full_cooling() / 4
  }

  // It resumes only at its limit, and not before.
  claim if not is_free and @mode == :resumed { @temperature == @limit }

  uncooled = @temperature + max(heat - @temperature, 0) * @leak / 1000
  wanted = min(uncooled - @setpoint, @full_cooling())
  if not is_called or @mode == :resumed {
    @cooling = wanted
    @mode = if is_called { :resumed } else { :normal }
  } else {
    @cooling = max(min(wanted, @full_cooling() / 4), uncooled - @limit)
    @mode = if uncooled - @cooling == @limit { :resumed } else { :eased }
  }

  @temperature = uncooled - @cooling
}

// The home ten minutes later. It lets other files' claims say what a home lived through.
pub fn Home.after(self, heat: Heat, is_called: Bool) -> Home {
  var later = self
  later.advance(heat, is_called)
  later
}

// Takes a home and its twin through a step in which only the first may be called. What's saved is
// what the twin drew, less what the home drew, less any growth in what it owes. That's exactly the
// heat that a warmer house didn't take in, so it's never swollen, and never has to be taken back.
pub fn saves_only_heat_kept_out(
  start: Home,
  twin_start: Home,
  heat: Heat,
  is_called: Bool,
) -> ProofOnly<Bool> {
  claim result

  var home = start, twin = twin_start
  home.advance(heat, is_called)
  twin.advance(heat, false)
  saved = twin.watts() - home.watts() - (home.cooling_owed() - start.cooling_owed())
  spec kept_out = (twin_start.heat_taken_in(heat) - start.heat_taken_in(heat)) * start.bulk
  proof_only(
    if start.is_built_like(twin_start) and twin_start.warming() == 0 {
      saved == kept_out and saved >= 0 and twin.warming() == 0
    }
  )
}
