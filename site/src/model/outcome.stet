// What a day, or the rest of one, comes to. Power is in kilowatts.
import ./clock { Step }
import ./group { Group }
import ./outlook { Point }

pub data Extreme { kilowatts: Int, at: Step }

// `tightest` is the least that there was to spare, and is negative if the town ran short.
pub data Outcome { peak: Extreme, tightest: Extreme, steps_short: Int, energy_short: Int }

// Sums up the steps from `from` on. Of two that tie, it names the earlier.
pub fn Outcome.of(demand: [Int], supplies: [Int], from: Step = 0) -> Outcome {
  require from < demand.size and demand.size == supplies.size <= clock.steps_per_day

  // The peak is the highest of all the steps, so it takes in any rebound.
  claim every step in from..demand.size { demand[step] <= result.peak.kilowatts }
  claim every step in from..demand.size {
    supplies[step] - demand[step] >= result.tightest.kilowatts
  }

  claim from <= result.peak.at and demand.get(result.peak.at) == result.peak.kilowatts
  claim from <= result.tightest.at < demand.size
    and supplies[result.tightest.at] - demand[result.tightest.at] == result.tightest.kilowatts

  // Every step that ran short is counted, so "never short" means just that.
  spec steps = range_list(from, demand.size)
  claim result.steps_short == steps.count(step => demand[step] > supplies[step])
  claim result.energy_short == steps.sum(step => max(demand[step] - supplies[step], 0))

  var peak = Extreme { kilowatts: demand[from], at: from }
  var tightest = Extreme { kilowatts: supplies[from] - demand[from], at: from }
  var steps_short = 0, energy_short = 0
  for step in from..demand.size {
    spare = supplies[step] - demand[step]
    if demand[step] > peak.kilowatts { peak = Extreme { kilowatts: demand[step], at: step } }
    if spare < tightest.kilowatts { tightest = Extreme { kilowatts: spare, at: step } }
    if spare < 0 {
      steps_short += 1
      energy_short -= spare
    }
  }

  Outcome { peak, tightest, steps_short, energy_short }
}

// What the volunteers went through. `most_warming` is in thousandths of a degree.
pub data Comfort { most_warming: Int = 0, homes_at_limit: Int = 0 }

pub fn Comfort.of_group(group: Group, course: [Point]) -> Comfort {
  first = course.first() else return Comfort {}
  index = Int(group)
  var at_limit = 0
  for i in 0..first.blocks[index].homes.size {
    if course.any(point => point.blocks[index].homes[i].mode == :resumed) { at_limit += 1 }
  }

  Comfort {
    most_warming: course.map(point => point.blocks[index].most_warming()).max() else 0,
    homes_at_limit: at_limit * first.blocks[index].weight(),
  }
}

pub fn Comfort.of_town(course: [Point]) -> Comfort {
  groups = Group.all.map(each_group => Comfort.of_group(each_group, course))
  Comfort {
    most_warming: groups.map(comfort => comfort.most_warming).max() else 0,
    homes_at_limit: groups.sum(comfort => comfort.homes_at_limit),
  }
}
