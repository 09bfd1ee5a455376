// What a plan would do to the calls that are scheduled.
import ./schedule { Call, Schedule }

pub type CallDifference = new(Call) | canceled(Call) | moved(from: Call, to: Call)

// The call that it takes off the schedule.
fn CallDifference.removed(self) -> Call? {
  match self {
    :new(_) => none
    :canceled(call) | :moved(call, _) => call
  }
}

// The call that it puts on.
fn CallDifference.added(self) -> Call? {
  match self {
    :canceled(_) => none
    :new(call) | :moved(_, call) => call
  }
}

// How one of a group's schedules differs from another. If it both loses a call and gains
// one, that's a move, and those that start closest together are paired first.
pub fn between(before: Schedule, after: Schedule) -> List<CallDifference> {
  // A call is listed just when it goes or comes, so one that stays as it is never is.
  claim every call: Call {
    result.any(difference => difference.removed() == call)
      == (before.calls.has(call) and not after.calls.has(call))
  }

  claim every call: Call {
    result.any(difference => difference.added() == call)
      == (after.calls.has(call) and not before.calls.has(call))
  }

  lost = before.calls.filter(call => not after.calls.has(call))
  gained = after.calls.filter(call => not before.calls.has(call))
  paired(closest_first(lost, gained), closest_first(gained, lost))
}

fn closest_first(calls: [Call], others: [Call]) -> List<Call> {
  calls.sorted_by(call => others.map(other => (Int(call.start) - other.start).abs()).min() else 0)
}

fn paired(lost: [Call], gained: [Call]) -> List<CallDifference> {
  List.filled_by(max(lost.size, gained.size), i => {
    if i >= lost.size { return :new(gained[i]) }
    if i >= gained.size { :canceled(lost[i]) } else { :moved(lost[i], gained[i]) }
  })
}
