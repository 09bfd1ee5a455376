// Undoing the latest change. That goes through the day as any change does, so it can't alter the
// past, break a group's terms or take back firm power.
part of history

// One thing to tell her about what a change touched, and couldn't be put back as it was.
pub type Leftover =
  // The calls that a group is left with.
  | calls(Schedule)
  // A group's calls that all stay, since going back would break this term.
  | refused(Schedule, Refusal)
  | running(Group, Call)
  | firm(Lot, Blocks)

pub data Undone { change: Change, leftovers: List<Leftover>, is_day_changed: Bool }

// The latest change is used up even if it's too late for all of it, or it would bar the way to
// those before.
pub fn History.undo(edit self, edit today: Day) -> Undone? {
  // It uses up the latest change and no other, and puts back only what that one touched.
  claim (result is none) == (old @changes).is_empty()
  claim if result is some(undone) {
    @changes + [undone.change] == old @changes and undone.change.takes_back(old today, today)
  } else {
    identical(today, old today)
  }

  // A change that's undone at once is undone in full.
  claim if result is some(undone) {
    match undone.change {
      :to_calls(_, before, after) => if (old today).schedules == after
          and schedule.revises(before, after, today.now) {
        today.schedules == before
      }
      :to_purchases(_, before, after) => if (old today).purchases == after
          and before.can_become(after, today.now) {
        every lot: Lot { today.purchases.blocks(lot) == before.blocks(lot) }
      }
    }
  }

  // It never splits a call, or makes up a release.
  claim if result is some(undone) and undone.change is :to_calls(_, before, _) {
    every i, plan in (old today).schedules {
      are_as_scheduled(today.schedules[i].calls, plan, before[i], today.now)
    }
  }

  // However late it is, the time, the trouble, the past and firm power all stay as they are.
  claim today.differs_only_in_choices(old today)
  claim schedule.revises(today.schedules, (old today).schedules, today.now)
  claim (old today).purchases.can_become(today.purchases, today.now)

  @leave_field()
  change = try @changes.pop()
  (schedules, bought) = (copy today.schedules, copy today.purchases)
  leftovers = match change {
    :to_calls(_, before, after) => undo_calls(edit today, before, after)
    :to_purchases(_, before, after) => undo_purchases(edit today, before, after)
  }

  Undone {
    change,
    leftovers,
    is_day_changed: today.schedules != schedules or today.purchases != bought,
  }
}
