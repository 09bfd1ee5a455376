// Meter readings, in kilowatts, and what stands in for those that don't arrive. `Survey.next` has
// the whole of that rule.

// An estimate is a case of its own, so nothing can use one without being able to tell.
pub type Reading = measured(Size) | estimated(Size)

pub fn Reading.kilowatts(self) -> Size {
  match self {
    :measured(kilowatts) | :estimated(kilowatts) => kilowatts
  }
}

// One step's readings, with one for each district.
pub data Survey { readings: List<Reading> }

pub fn Survey.total(self) -> Int {
  claim result == @readings.sum(reading => match reading {
    :measured(found) => found
    :estimated(guess) => guess
  })

  @readings.sum(reading => reading.kilowatts())
}

// What the meters add up to without the estimates. It's shown as a warning, and is never demand.
pub fn Survey.measured_total(self) -> Int {
  @readings.sum(reading => if reading is :measured(kilowatts) { kilowatts } else { 0 })
}

pub fn Survey.estimated_count(self) -> Int { @readings.count(reading => reading is :estimated(_)) }

pub type Source = measured | partly_estimated | wholly_estimated

// How a total is labeled.
pub fn Survey.source(self) -> Source {
  claim (result == :measured) == @readings.all(reading => reading is :measured(_))
  claim (result == :partly_estimated)
    == (@readings.any(reading => reading is :measured(_))
      and @readings.any(reading => reading is :estimated(_)))

  count = @estimated_count()
  if count == 0 { return :measured }
  if count < @readings.size { :partly_estimated } else { :wholly_estimated }
}

// What the desk can tell about a step without its meters. `last_heard` is demand in the last step
// that had any readings, and `rise` is how much more the thermostats and the weather forecast
// suggest now. The thermostats still report, so that takes in any rebound.
pub data Hint { last_heard: Int, rise: Int }

fn Hint.likely_demand(self) -> Size {
  claim result == @last_heard + @rise

  @last_heard + @rise
}

// The survey that follows this one. Each report is kept, and each gap gets a labeled estimate:
// - A silent district moves with those that reported.
// - But while demand seems to be rising it's held from falling, unless there's cause for a fall.
// - If none reported, demand rises to what's likely, and otherwise holds.
pub fn Survey.next(self, reports: [Size?], hint: Hint) -> Survey {
  require reports.size == @readings.size
  claim result.readings.size == reports.size and every i, reading in result.readings {
    if reports[i] is some(found) { reading == :measured(found) } else { reading is :estimated(_) }
  }

  spec filled = @moved_with(reports)
  claim if filled.source() == :wholly_estimated {
    result == filled.raised_to(hint.likely_demand())
  } else if hint.rise > 0 and not filled.may_fall_from(self) {
    result == filled.held_at(self)
  } else {
    result == filled
  }

  // When every meter is silent, no district's figure falls.
  claim if result.source() == :wholly_estimated { result.is_at_least(self) }

  moved = @moved_with(reports)
  if moved.source() == :wholly_estimated { return moved.raised_to(hint.likely_demand()) }
  if hint.rise > 0 and not moved.may_fall_from(self) { moved.held_at(self) } else { moved }
}

// What the districts that have just reported drew a step ago, and what they draw now.
data Trend { before: Size, after: Size }

fn Survey.trend(self, reports: [Size?]) -> Trend {
  require reports.size == @readings.size
  claim result.before == range_list(0, reports.size)
    .sum(i => if reports[i] is none { 0 } else { @readings[i].kilowatts() })
  claim result.after == reports.sum(report => report else 0)
  claim if @none_fell(reports) { result.before <= result.after }
  claim if @none_rose(reports) { result.before >= result.after }

  var trend = Trend { before: 0, after: 0 }
  for i, report in reports {
    if report is some(kilowatts) {
      trend.before += @readings[i].kilowatts()
      trend.after += kilowatts
    }
  }

  trend
}

// With nothing to go by, a silent district is taken to draw what it did before.
fn Trend.carry(self, kilowatts: Size) -> Size {
  claim if @before <= @after { result >= kilowatts }
  claim if @before >= @after { result <= kilowatts }
  claim result * @before >= kilowatts * @after or @before == 0
  claim if @before == 0 { result == kilowatts } else { (result - 1) * @before < kilowatts * @after }

  if @before == 0 { kilowatts } else { (kilowatts * @after).ceil_div(@before) }
}

spec fn Survey.none_fell(self, reports: [Size?]) -> Bool {
  every i in 0..min(reports.size, @readings.size) {
    if reports[i] is some(kilowatts) { kilowatts >= @readings[i].kilowatts() }
  }
}

spec fn Survey.none_rose(self, reports: [Size?]) -> Bool {
  every i in 0..min(reports.size, @readings.size) {
    if reports[i] is some(kilowatts) { kilowatts <= @readings[i].kilowatts() }
  }
}

// These reports, with each silent district taken to have risen or fallen by the same share as those
// that reported.
fn Survey.moved_with(self, reports: [Size?]) -> Survey {
  require reports.size == @readings.size
  claim result.readings.size == reports.size

  // A report is kept as it came, and every gap is filled with a labeled estimate.
  claim every i in 0..reports.size {
    if reports[i] is some(kilowatts) {
      result.readings[i] == :measured(kilowatts)
    } else {
      result.readings[i] is :estimated(_)
    }
  }

  claim result.estimated_count() == reports.count(report => report is none)
  claim result.measured_total() == reports.sum(report => report else 0)

  // Silence never lowers demand. It can only fall when a meter that did report shows a fall.
  claim if @none_fell(reports) { result.total() >= @total() }

  // An estimate falls by no greater share than the reporting districts did.
  spec seen = @trend(reports)
  claim every i in 0..reports.size {
    if reports[i] is none and seen.before > 0 {
      result.readings[i].kilowatts() * seen.before >= @readings[i].kilowatts() * seen.after
    }
  }

  // Nor does silence raise demand. An estimate rises by no greater share than the reports did,
  // apart from being rounded up to a kilowatt.
  claim if @none_rose(reports) { result.total() <= @total() }
  claim every i in 0..reports.size {
    if reports[i] is none and seen.before > 0 {
      (result.readings[i].kilowatts() - 1) * seen.before < @readings[i].kilowatts() * seen.after
    }
  }

  // With nothing to go by, as when every meter is silent, an estimate stays where it was.
  claim every i in 0..reports.size {
    if reports[i] is none and seen.before == 0 {
      result.readings[i].kilowatts() == @readings[i].kilowatts()
    }
  }

  claim if reports.all(report => report is none) { result.total() == @total() }
  claim if result.source() == :wholly_estimated { result.is_at_least(self) }

  trend = @trend(reports)
  var readings = List<Reading>()
  for i, report in reports {
    invariant if @none_fell(reports) {
      readings.sum(reading => reading.kilowatts())
        >= @readings[..i].sum(reading => reading.kilowatts())
    }

    invariant if @none_rose(reports) {
      readings.sum(reading => reading.kilowatts())
        <= @readings[..i].sum(reading => reading.kilowatts())
    }

    readings.push(match report {
      some(kilowatts) => :measured(kilowatts)
      none => :estimated(trend.carry(@readings[i].kilowatts()))
    })
  }

  Survey { readings }
}

// Whether no district's figure has fallen since `earlier`.
pub spec fn Survey.is_at_least(self, earlier: Survey) -> Bool {
  @readings.size == earlier.readings.size
    and every i, reading in @readings { reading.kilowatts() >= earlier.readings[i].kilowatts() }
}

// Whether there's cause to lower the estimates since `earlier`, even if demand seems to be rising.
// A meter that comes back under its estimate is no such cause, since that may have been too high.
// But after a step with no readings, it's all that there is to go by.
pub fn Survey.may_fall_from(self, earlier: Survey) -> Bool {
  require earlier.readings.size == @readings.size

  for i, reading in @readings {
    if earlier.readings[i] is :measured(was) and reading is :measured(found) and found < was {
      return true
    }
  }

  earlier.source() == :wholly_estimated
}

// The same readings, with no estimate below its district's earlier figure.
fn Survey.held_at(self, earlier: Survey) -> Survey {
  require earlier.readings.size == @readings.size
  claim result.readings.size == @readings.size and every i, reading in @readings {
    result.readings[i] == match reading {
      :measured(_) => reading
      :estimated(guess) => :estimated(max(guess, earlier.readings[i].kilowatts()))
    }
  }

  readings = List.filled_by(@readings.size, i => {
    :estimated(guess) = @readings[i] else return @readings[i]
    Reading.estimated(max(guess, earlier.readings[i].kilowatts()))
  })

  Survey { readings }
}

// Raises every estimate by the same share, if it takes that to bring demand up to `least`. It's for
// a step in which no meter reported, so there's no trend to follow.
fn Survey.raised_to(self, least: Size) -> Survey {
  require @source() == :wholly_estimated
  claim result.readings.size == @readings.size
  claim every reading in result.readings { reading is :estimated(_) }
  claim result.is_at_least(self)

  // Demand becomes the higher of the two, apart from each estimate's being rounded up.
  spec raised = result.readings.sum(reading => reading.kilowatts())
  claim if 0 < @total() < least { least <= raised < least + @readings.size } else { result == self }

  if not (0 < @total() < least) { return self }
  trend = Trend { before: @total(), after: least }
  var readings = List<Reading>()
  for i, reading in @readings {
    invariant readings.sum(it => it.kilowatts()) * trend.before
      >= @readings[..i].sum(it => it.kilowatts()) * trend.after
    invariant (readings.sum(it => it.kilowatts()) - i) * trend.before + i
      <= @readings[..i].sum(it => it.kilowatts()) * trend.after

    readings.push(:estimated(trend.carry(reading.kilowatts())))
  }

  Survey { readings }
}
