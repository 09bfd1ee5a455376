// The forecast for the rest of the day. It's built from what the desk can know, and has no way to
// see the weather that will really come.
import ./block { Block }
import ./clock { Step, steps_per_day }
import ./group { Group }
import ./home { Heat }
import ./schedule { Call, Schedule }
import ./town
import ./weather { Storm }

// The town's demand during one step, and the volunteers' homes at the end of it.
pub data Point { demand: Int, blocks: List<Block> }

// `heats` has the whole day, and `blocks` has the homes as their thermostats report them now.
pub data Outlook { now: Step, heats: List<Heat>, blocks: List<Block> }

pub fn Outlook.new(now: Step, high: F64, storm: Storm?, take blocks: List<Block>) -> Outlook {
  heats = List.filled_by(steps_per_day, step => weather.expected(high, storm, step).heat())
  Outlook { now, heats, blocks }
}

// One point for each step from now until `until`.
pub fn Outlook.project(self, schedules: [Schedule], until: Step = steps_per_day) -> List<Point> {
  var blocks = @blocks, points = List<Point>()
  for step in @now..until {
    demand = run_step(edit blocks, schedules, step, @heats[step])
    points.push(Point { demand, blocks })
  }

  points
}

// Takes the homes through a step, and returns the whole town's demand in it.
pub fn run_step(edit blocks: List<Block>, schedules: [Schedule], step: Int, heat: Heat) -> Int {
  for edit homes in blocks {
    homes.advance(heat, schedules.any(it => it.group == homes.group and it.is_called(step)))
  }

  town.other_demand(step, heat) + blocks.sum(homes => homes.kilowatts())
}

// The forecast as it was made that morning, with no corrections, storms or calls.
pub fn morning_forecast(high: F64) -> List<Int> {
  Outlook(0, high, none, Group.all.map(Block.new)).project([]).map(point => point.demand)
}
