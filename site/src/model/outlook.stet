// The forecast for the rest of the day. It's built from what the desk can know, and has no way to
// see the weather that will really come.
import ./block { Block }
import ./clock { Step, steps_per_day }
import ./group { Group }
import ./home { Heat }
import ./schedule { Call, Schedule }
import ./town
import ./weather { Storm }

// The town's demand during one step, and the volunteers' homes at the end of it.
pub data Point { demand: Int, blocks: List<Block> }

// `heats` has the whole day, and `blocks` has the homes as their thermostats report them now.
pub data Outlook { now: Step, heats: List<Heat>, blocks: List<Block> }
  where heats.size == steps_per_day

pub fn Outlook.new(now: Step, high: F64, storm: Storm?, take blocks: List<Block>) -> Outlook {
  heats = List.filled_by(steps_per_day, step => weather.expected(high, storm, step).heat())
  Outlook { now, heats, blocks }
}

// One point for each step from now until `until`.
pub fn Outlook.project(self, schedules: [Schedule], until: Step = steps_per_day) -> List<Point> {
  claim result.size == max(until - @now, 0) and @leads_to(result, schedules)

  var blocks = @blocks, points = List<Point>()
  for step in @now..until {
    invariant identical(blocks, @blocks_before(points, points.size))

    demand = run_step(edit blocks, schedules, step, @heats[step])
    points.push(Point { demand, blocks })
  }

  points
}

// Each point carries on from the one before it, so a call's rebound is in the forecast.
spec fn Outlook.leads_to(self, points: [Point], schedules: [Schedule]) -> Bool {
  @now + points.size <= steps_per_day and every i, point in points {
    (step, heat) = (@now + i, @heats[@now + i])
    are_a_step_on(point.blocks, @blocks_before(points, i), schedules, step, heat)
      and point.demand
        == town.other_demand(step, heat) + point.blocks.sum(homes => homes.kilowatts())
  }
}

spec fn Outlook.blocks_before(self, points: [Point], index: Int) -> [Block] {
  if 0 < index <= points.size { points[index - 1].blocks } else { @blocks }
}

pub spec fn is_called(group: Group, schedules: [Schedule], step: Int) -> Bool {
  any plan in schedules {
    plan.group == group and any call in plan.calls { call.start <= step < call.end }
  }
}

pub spec fn are_a_step_on(
  blocks: [Block],
  earlier: [Block],
  schedules: [Schedule],
  step: Int,
  heat: Heat,
) -> Bool {
  blocks.size == earlier.size and every i in 0..blocks.size {
    blocks[i].follows(earlier[i], heat, is_called(earlier[i].group, schedules, step))
  }
}

// Takes the homes through a step, and returns the whole town's demand in it.
pub fn run_step(edit blocks: List<Block>, schedules: [Schedule], step: Int, heat: Heat) -> Int {
  // Homes follow their own group's calls and no others, and all that they draw is in the demand.
  claim are_a_step_on(blocks, old blocks, schedules, step, heat)
  claim every homes in blocks {
    every sample in homes.homes {
      (sample.mode != :normal) == is_called(homes.group, schedules, step)
    }
  }

  claim every i, was in old blocks {
    if was.is_undisturbed() and schedules.is_empty() { blocks[i].is_undisturbed() }
  }

  claim result == town.other_demand(step, heat) + blocks.sum(homes => homes.kilowatts())

  for edit homes in blocks {
    homes.advance(heat, schedules.any(it => it.group == homes.group and it.is_called(step)))
  }

  town.demand(step, heat, blocks)
}

// The forecast as it was made that morning, with no corrections, storms or calls.
pub fn morning_forecast(high: F64) -> List<Int> {
  Outlook(0, high, none, Group.all.map(Block.new)).project([]).map(point => point.demand)
}
