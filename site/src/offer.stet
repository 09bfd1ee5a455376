// The plans that are on offer while the clock is stopped, and which of them is being looked at.
import ./desk
import ./model/difference { CallDifference }
import ./model/group { Group }
import ./model/proposal { Plan }

pub table Choice | label: Str {
  staggered      | "Staggered"
  at_once        | "Everyone at once"
}

pub var choice = Choice.staggered

live is_open = not desk.is_playing and not desk.is_desk_replanning
live staggered: Plan? = if @is_open { proposal.propose(desk.today) } else { none }

// The obvious plan is only there to set beside the desk's own.
live at_once: Plan? = if @staggered is none { none } else { proposal.all_at_once(desk.today) }

// The chart has enough on it during a drag.
pub live plan: Plan? = if desk.draft is none { plan_for(@choice) } else { none }

pub fn plan_for(wanted: Choice) -> Plan? {
  match wanted {
    :staggered => @staggered
    :at_once => @at_once
  }
}

// It goes by the day's own calls and not a drag's, since those are what the plan would replace.
pub fn differences_of(offered: Plan) -> List<(Group, CallDifference)> {
  offered.schedules.flat_map(after => {
    difference.between(desk.today.schedule_of(after.group), after)
      .map(found => (after.group, found))
  })
}

pub fn choose(wanted: Choice) { @choice = wanted }

pub fn accept() {
  if plan_for(@choice) is some(chosen) { desk.schedule_offer(chosen) }
  @choice = :staggered
}

live trouble = (desk.today.storm, desk.today.lost, desk.today.is_radio_down)

// A glance at the obvious plan mustn't leave it chosen for the next time there's an offer.
// Buying changes neither plan, so that leaves the choice alone.
task forget_choice {
  restart on desk.scenario, desk.now, desk.today.schedules, @trouble

  @choice = :staggered
}
