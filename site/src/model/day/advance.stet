// Taking both days through ten minutes: the homes, their meters, and what the forecast learns.
part of day

pub fn Day.advance(edit self) {
  claim @now == min(old @now + 1, steps_per_day) and @schedules == old @schedules

  // The homes of both days carry on from where they were, through the same weather.
  claim if old @now < steps_per_day {
    (old self).leads_to(@managed[old @now], old @managed, @schedules)
      and (old self).leads_to(@alone[old @now], old @alone, [])
  }

  // A step in which every meter is silent can't lower demand, or move the forecast's correction.
  claim if 0 < old @now < steps_per_day
      and @managed[old @now].survey.source() == :wholly_estimated {
    @managed[old @now].survey.is_at_least(@managed[old @now - 1].survey)
      and identical(@correction.degrees, old @correction.degrees)
  }

  // Nor does silence lower a district on either day, while demand seems to be rising.
  claim if old @now < steps_per_day {
    (old self).has_no_false_fall(@managed[old @now], old @managed)
      and (old self).has_no_false_fall(@alone[old @now], old @alone)
  }

  // The forecast learns from a sample, which has no estimates in it, and from nothing else.
  claim before Correction.learn(_, _, found) { last town.sample returned found }

  if @is_over() { return }
  expected = @outlook().project(@schedules, until: @now + 1)[0].demand
  record = @live_through_step(@managed, @schedules)
  twin = @live_through_step(@alone, [])
  available = @own_supply_now()
  if @storm is some(storm) and storm.is_unsettling(@now) { @correction.unsettle() }
  @correction.learn(expected, town.sample(record.survey))
  @managed.push(record)
  @alone.push(twin)
  @supplied.push(available)
  @now += 1
}

spec fn Day.leads_to(self, record: Record, past: [Record], schedules: [Schedule]) -> Bool {
  heat = weather.actual(@scenario, @storm, @now).heat()
  outlook.are_a_step_on(record.blocks, latest_blocks(past), schedules, @now, heat)
}

// If the thermostats and the weather forecast suggest a rise, a silent district's figure only falls
// when a meter that reported both times fell, or when the step before had no readings.
spec fn Day.has_no_false_fall(self, record: Record, past: [Record]) -> Bool {
  previous = past.last() else return true
  (earlier, later) = (previous.survey.readings, record.survey.readings)
  @expected_demand(@now, record.blocks) <= @expected_demand(@now - 1, previous.blocks)
    or (every reading in earlier { reading is :estimated(_) })
    or (any i in 0..later.size {
      earlier[i] is :measured(was) and later[i] is :measured(found) and found < was
    })
    or every i, reading in later {
      if reading is :estimated(guess) { guess >= earlier[i].kilowatts() }
    }
}

fn Day.live_through_step(self, past: [Record], schedules: [Schedule]) -> Record {
  proved require past.size == @now
  claim @leads_to(result, past, schedules)
  claim if identical(schedules, @schedules[..]) { result.obeys(@schedules, @now) }
  claim if schedules.is_empty() and (every record in past { record.is_undisturbed() }) {
    result.is_undisturbed()
  }

  // Every reading that's lost is marked as an estimate, and no other is.
  claim every i, reading in result.survey.readings {
    (reading is :estimated(_)) == (not past.is_empty() and @losses()[i])
  }

  // The meters read what the town drew, and the gaps are filled from the step before.
  claim if past.last() is some(previous) {
    heat = weather.actual(@scenario, @storm, @now).heat()
    drawn = town.other_demand(@now, heat) + result.blocks.sum(homes => homes.kilowatts())
    reports = town.reports(town.district_loads(drawn, @scenario.seed, @now), @losses())
    result.survey == previous.survey.next(reports, @hint(past, result.blocks))
  }

  claim if past.last() is some(previous) and result.survey.source() == :wholly_estimated {
    result.survey.is_at_least(previous.survey)
  }

  claim @has_no_false_fall(result, past)

  sky = weather.actual(@scenario, @storm, @now)
  var blocks = latest_blocks(past)
  demand = outlook.run_step(edit blocks, schedules, @now, sky.heat())
  loads = town.district_loads(demand, @scenario.seed, @now)

  // The day opens with a full set of readings, so every later gap has something to start from.
  previous = past.last() else return Record {
    survey: Survey { readings: loads.map(load => Reading.measured(load)) },
    blocks,
  }

  reports = town.reports(loads, @losses())
  Record { survey: previous.survey.next(reports, @hint(past, blocks)), blocks }
}

// What the thermostats and the weather forecast say of this step, for filling in its readings.
fn Day.hint(self, past: [Record], blocks: [Block]) -> Hint {
  // After a step that had readings, it goes by that step alone.
  claim if past.last() is some(previous) and previous.survey.source() != :wholly_estimated {
    result.last_heard == previous.survey.total()
      and result.rise
        == @expected_demand(@now, blocks) - @expected_demand(past.size - 1, previous.blocks)
  }

  heard = past.find_last_where(record => record.survey.source() != :wholly_estimated)
    else panic("the day opened with no readings")
  Hint {
    last_heard: past[heard].survey.total(),
    rise: @expected_demand(@now, blocks) - @expected_demand(heard, past[heard].blocks),
  }
}

// This leaves out the correction, which adds the same to every step, and so changes no difference.
fn Day.expected_demand(self, step: Int, blocks: [Block]) -> Int {
  heat = weather.expected(@scenario.forecast_high, @storm, step).heat()
  town.demand(step, heat, blocks)
}

fn Day.losses(self) -> List<Bool> {
  town.losses(@scenario.seed, @now, weather.actual(@scenario, @storm, @now).rain, @is_radio_down)
}
