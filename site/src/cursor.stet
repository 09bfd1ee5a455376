// The time that's being pointed at on the chart. The town at the top of the page follows it.
import ./desk
import ./model/clock { Step, steps_per_day }

pub var pointed: Step? = none

// Without a pointer, it's the latest step that has been read.
pub live step: Step = @pointed else desk.now - 1

pub fn point_at(position: Int) { @pointed = position.clamp(0, steps_per_day - 1) }

pub fn clear() { @pointed = none }
