// The next few starts and releases, in order.
import ../desk
import ../model/clock { Step }
import ../model/group { Group }

const most_shown = 5

table Move | label: Str {
  release  | "Release"
  start    | "Start"
}

data Cue { at: Step, move: Move, group: Group }

fn cues_to_come() -> List<Cue> {
  var cues = List<Cue>()
  for plan in desk.schedules {
    for call in plan.calls {
      stage = call.stage(desk.now)
      if not stage.has_begun {
        cues.push(Cue { at: call.start, move: :start, group: plan.group })
      }

      if stage.has_time_left {
        cues.push(Cue { at: call.end, move: :release, group: plan.group })
      }
    }
  }

  cues.sorted_by(cue => cue.at)
}

pub view RunSheet() {
  live cues = cues_to_come()

  <div class="run-sheet">
    <h3 class="eyebrow">
      "Up next"
      if @cues.size > most_shown { " ({most_shown} of {@cues.size})" }
    </h3>
    if @cues.is_empty() { <p>"No starts or releases are scheduled."</p> }
    <ol>
      for i, cue in @cues[..min(@cues.size, most_shown)] key i {
        <li>
          <time>{clock.time_text(cue.at)}</time>
          <b class={cue.move.name}>{cue.move.label}</b>
          <span>{cue.group.label}</span>
        </li>
      }
    </ol>
  </div>
}
