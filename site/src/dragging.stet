// The pointer that's down in a lane. The desk turns its drag into calls.
import ./model/clock { Step }
import ./model/drag { Drag, Press }
import ./model/group { Group }
import ./model/schedule { Schedule }

pub data Grab { group: Group, press: Press, drag: Drag }

pub var grab: Grab? = none

// `plan` is the lane's, and `position` is in steps.
pub fn begin(plan: Schedule, now: Step, press: Press, position: F64) {
  @grab = Grab { group: plan.group, press, drag: Drag.begin(plan, now, position) }
}

// `x` is in pixels, and `position` is the same place in steps.
pub fn follow(who: Group, pointer: Int, x: F64, position: F64) {
  was = copy @grab else return
  if was.group != who or was.press.pointer != pointer { return }
  (press, to) = (was.press.moved_to(x), drag.nearest(position))
  if not press.is_drag or (was.press.is_drag and to == was.drag.to) { return }
  @grab = Grab { ..was, press, drag: Drag { ..was.drag, to } }
}

// It changes no call, so unless the desk has taken the draft first, the drag is abandoned.
pub fn end() { @grab = none }
