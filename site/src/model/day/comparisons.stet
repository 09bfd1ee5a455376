// Proofs that compare two days, to show what lost readings, calls and purchases can't change.
part of day

// Two days with the same calls, weather and supply stay that way, whichever readings each loses.
pub fn lost_readings_change_no_home(take one: Day, take other: Day) -> ProofOnly<Bool> {
  claim result

  spec were_alike = one.has_same_town(other)
  one.advance()
  other.advance()
  proof_only(if were_alike { one.has_same_town(other) })
}

// And they come to the same at midnight.
pub proof fn lost_readings_change_no_verdict(one: Day, other: Day) {
  require one.has_same_town(other)
  claim one.reckoning() == other.reckoning()

  if one.is_over() {
    prove one.complete_demand(one.managed) == other.complete_demand(other.managed)
    prove one.complete_demand(one.alone) == other.complete_demand(other.alone)
  }
}

// Whether they differ only in the meters' radio, what reached the desk and what it learned.
spec fn Day.has_same_town(self, other: Day) -> Bool {
  identical(self, Day {
    ..other,
    is_radio_down: @is_radio_down,
    correction: @correction,
    managed: @managed,
    alone: @alone,
  })
    and @now == other.now
    and every step in 0..@now {
      identical(@managed[step].blocks, other.managed[step].blocks)
        and identical(@alone[step].blocks, other.alone[step].blocks)
    }
}

// Two days that differ only in their calls, and in what came of those, have the same day left alone
// after another step.
pub fn calls_leave_the_twin_alone(take one: Day, take other: Day) -> ProofOnly<Bool> {
  claim result

  spec were_alike = one.has_same_twin(other)
  one.advance()
  other.advance()
  proof_only(if were_alike { one.has_same_twin(other) })
}

spec fn Day.has_same_twin(self, other: Day) -> Bool {
  identical(self, Day {
    ..other,
    schedules: @schedules,
    managed: @managed,
    correction: @correction,
  })
}

// Two days that differ only in their purchases stay that way, so buying changes no demand, reading
// or home on either side.
pub fn buying_changes_nothing_else(take one: Day, take other: Day) -> ProofOnly<Bool> {
  claim result

  spec were_alike = one.differs_only_in_purchases(other)
  one.advance()
  other.advance()
  proof_only(if were_alike { one.differs_only_in_purchases(other) })
}

// They have the same forecasts too, and the day left alone comes to the same at midnight.
pub proof fn buying_changes_no_forecast(one: Day, other: Day, schedules: [Schedule]) {
  require one.differs_only_in_purchases(other)
  claim one.course(schedules) == other.course(schedules)
  claim one.course_left_alone() == other.course_left_alone()
  claim one.reckoning()?.alone == other.reckoning()?.alone
}

pub spec fn Day.differs_only_in_purchases(self, other: Day) -> Bool {
  identical(self, Day { ..other, purchases: @purchases })
}

// Her choices are the calls and the purchases.
pub spec fn Day.differs_only_in_choices(self, other: Day) -> Bool {
  identical(self, Day { ..other, schedules: @schedules, purchases: @purchases })
}
