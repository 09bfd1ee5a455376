// Everyone who hasn't volunteered, and the meters that report on the town. Loads are in kilowatts.
import random
import ./block { Block }
import ./clock
import ./home { Heat }
import ./meters { Survey }
import ./weather { bell }

// `share` is the percentage of the town's demand. A wired district reports even when the meters'
// radio network is down.
pub table District | label: Str     | share: Int | is_wired: Bool {
  downtown         | "Downtown"     | 13         | true
  stockyards       | "Stockyards"   | 9          | false
  college_hill     | "College Hill" | 10         | true
  old_depot        | "Old Depot"    | 7          | false
  dry_creek        | "Dry Creek"    | 11         | false
  north_mesa       | "North Mesa"   | 12         | false
  fairgrounds      | "Fairgrounds"  | 8          | false
  airfield         | "Airfield"     | 9          | true
  las_palomas      | "Las Palomas"  | 12         | false
  cotton_gin       | "Cotton Gin"   | 9          | false
}

// Lights, shops and stoves, and the air conditioners that the desk can't call.
pub fn other_demand(step: Int, heat: Heat) -> Int {
  hour = clock.hour_of(step)
  megawatts = 385.0
    + 20.0 * bell(hour, 12.5, 3.5)
    + 62.0 * bell(hour, 17.8, 1.5)
    + 30.0 * bell(hour, 21.0, 2.0)
  (megawatts * 1000.0).to_int_clamped() + (heat - 76_000) * 6
}

// The whole town's demand in a step, given the volunteers' homes at the end of it.
pub fn demand(step: Int, heat: Heat, blocks: [Block]) -> Int {
  other_demand(step, heat) + blocks.sum(homes => homes.kilowatts())
}

// How a step's demand is really spread. No district keeps exactly to its usual share.
pub fn district_loads(total: Int, seed: Int, step: Int) -> List<Size> {
  District.all.map(district => {
    phase = F64(seed + 7 * Int(district))
    drift = 0.008 * (phase + F64(step) / 9.0).sin() + 0.004 * (2.0 * phase + F64(step) / 2.3).sin()
    (F64(total * district.share) / 100.0 * (1.0 + drift)).to_int_clamped(0, 1_000_000_000)
  })
}

// Which districts' readings don't reach the desk. A few are always lost, and more are in the rain.
pub fn losses(seed: Int, step: Int, rain: F64, is_radio_down: Bool) -> List<Bool> {
  claim result.size == District.all.size

  var dice = random.stream(seed, step)
  var lost = List<Bool>()
  for district in District.all {
    lost.push(dice.chance(0.09 + 0.6 * rain) or (is_radio_down and not district.is_wired))
  }

  lost
}

// The readings that reach the desk. One that's lost is missing, and never a zero.
pub fn reports(loads: [Size], lost: [Bool]) -> List<Size?> {
  require loads.size == lost.size
  claim result.size == loads.size
  claim every i, report in result {
    if lost[i] { report is none } else { report == loads[i] }
  }

  List.filled_by(loads.size, i => if lost[i] { none } else { some(loads[i]) })
}

// The whole town's demand, going by only the districts that reported and their usual shares.
pub data Sample { demand: F64, coverage: F64 }

pub fn sample(survey: Survey) -> Sample? {
  require survey.readings.size == District.all.size
  claim (result is none) == survey.readings.all(reading => reading is :estimated(_))

  share = District.all
    .filter(district => survey.readings[Int(district)] is :measured(_))
    .sum(district => district.share)
  if share == 0 { return none }
  coverage = F64(share) / 100.0
  Sample { demand: F64(survey.measured_total()) / coverage, coverage }
}

// The forecast learns only from measurements. No other estimates would give another sample.
pub proof fn sample_ignores_estimates(one: Survey, other: Survey) {
  require one.readings.size == District.all.size, other.readings.size == District.all.size
  require every i, reading in one.readings {
    reading == other.readings[i]
      or (reading is :estimated(_) and other.readings[i] is :estimated(_))
  }

  claim identical(sample(one), sample(other))
}

expect District.all.sum(district => district.share) == 100

test "with the radio down, only wired districts report" (seed: u8, step: u8) {
  arrived = reports(district_loads(700_000, seed, step), losses(seed, step, 0.0, true))
  expect District.all.all(district => district.is_wired or arrived[Int(district)] is none)
}

test "a sample scales up what was measured, and takes nothing from the estimates" {
  var survey = Survey { readings: List.filled(10, meters.Reading.estimated(1)) }
  expect sample(survey) is none
  survey.readings[0] = :measured(91_000)
  survey.readings[5] = :measured(84_000)
  expect sample(survey) == Sample { demand: 700_000.0, coverage: 0.25 }
}
