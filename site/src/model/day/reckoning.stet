// Midnight, when the late readings come in.
part of day

// What both days came to, by their complete readings. `needed` is how much of the bought energy
// met demand that the town's own supply couldn't, in kilowatts for one step.
pub data Reckoning { managed: Outcome, alone: Outcome, needed: Int }

// Meters keep their readings, and the lost ones come in at midnight. This is the only way to them.
pub fn Day.reckoning(self) -> Reckoning? {
  claim (result is none) == (@now < steps_per_day)

  if not @is_over() { return none }
  (demand, own) = (@complete_demand(@managed), @own_supplies())
  Reckoning {
    managed: Outcome.of(demand, @supplies()),
    alone: Outcome.of(@complete_demand(@alone), own),
    needed: @purchases.needed(demand, own),
  }
}

fn Day.complete_demand(self, past: [Record]) -> List<Int> {
  proved require @is_over()

  List.filled_by(past.size, step => @kept_readings(step, past[step].blocks).sum())
}

// What each district's meter read in a step, whether or not that reached the desk. It's worked out
// again and not stored, so that until midnight the day holds no late reading for anything to use.
fn Day.kept_readings(self, step: Int, blocks: [Block]) -> List<Size> {
  proved require @is_over()

  heat = weather.actual(@scenario, @storm, step).heat()
  town.district_loads(town.demand(step, heat, blocks), @scenario.seed, step)
}
