import ./clock { at }
import ./day { Day }
import ./outlook { Point }
import ./schedule { Call }

pub fn hours(start: Int, end: Int) -> Call { Call { start: at(start), end: at(end) } }

pub fn run_until(edit today: Day, hour: Int) {
  while today.now < at(hour) { today.advance() }
}

pub fn demands(course: [Point]) -> List<Int> { course.map(point => point.demand) }
