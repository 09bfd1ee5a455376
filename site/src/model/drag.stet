// Drawing, moving and stretching a call with the pointer. Positions are in steps.
import ./clock { Step, steps_per_day }
import ./schedule { Call, Refusal, Schedule }

// How close to one of a call's ends counts as taking hold of that end.
const edge = 1.2

// A pointer that's down. It's a tap, which changes nothing, until it has been far enough to either
// side of `x`. That's in pixels, since a step is only three or four of them on a phone.
pub data Press { pointer: Int, is_mouse: Bool, x: F64, is_drag: Bool = false }

pub fn Press.moved_to(self, x: F64) -> Press {
  least = if @is_mouse { 4.0 } else { 8.0 }
  Press { ..self, is_drag: @is_drag or (x - @x).abs() >= least }
}

pub type Grip = new_call | whole(Call) | start(Call) | end(Call)

// `from` is where the pointer went down, and `to` is where it is.
pub data Drag { grip: Grip, from: Int, to: Int }

pub fn Drag.begin(plan: Schedule, now: Step, position: F64) -> Drag {
  Drag { grip: grip_at(plan, now, position), from: nearest(position), to: nearest(position) }
}

pub fn nearest(position: F64) -> Step { position.round().to_int_clamped(0, steps_per_day) }

// A call that has begun can only have its release moved.
fn grip_at(plan: Schedule, now: Step, position: F64) -> Grip {
  call = plan.calls.first_where(
    it => F64(it.start) - edge / 2.0 <= position <= F64(it.end) + edge / 2.0
  ) else return :new_call
  reach = min(edge, F64(call.length()) / 3.0)
  if call.stage(now).has_begun or position >= F64(call.end) - reach { return :end(call) }
  if position <= F64(call.start) + reach { :start(call) } else { :whole(call) }
}

// The group's calls if the pointer were let go at `to`. One that's squeezed to nothing is dropped.
fn Drag.calls_at(self, plan: Schedule, to: Int) -> List<Call> {
  shift = to - @from
  match @grip {
    :new_call => plan.swapping(none, between(min(@from, to), max(@from, to)))
    :whole(call) => {
      kept = shift.clamp(-call.start, steps_per_day - call.end)
      plan.swapping(call, between(call.start + kept, call.end + kept))
    }
    :start(call) => plan.swapping(call, between(call.start + shift, call.end))
    :end(call) => plan.swapping(call, between(call.start, call.end + shift))
  }
}

fn between(start: Int, end: Int) -> Call? {
  (first, last) = (start.clamp(0, steps_per_day), end.clamp(0, steps_per_day))
  if first < last { Call { start: first, end: last } } else { none }
}

// `stopped_by` is why the call couldn't follow the pointer all the way.
pub data Draft { plan: Schedule, stopped_by: Refusal? }

// Goes as far toward the pointer as the group's terms allow.
pub fn Drag.draft(self, plan: Schedule, now: Step) -> Draft {
  // So the day will accept it when it's let go.
  claim result.plan.group == plan.group and plan.has_same_past(result.plan.calls, now)

  var draft = Draft { plan, stopped_by: none }, to = @to
  while to != @from {
    draft.plan.revise(@calls_at(plan, to), now) catch why {
      draft.stopped_by = why
      to += if to < @from { 1 } else { -1 }
      continue
    }

    break
  }

  draft
}
