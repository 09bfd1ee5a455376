// The next few starts and releases, in order.
import ../desk
import ../model/clock { Step }
import ../model/group { Group }

const most_shown = 5

table Move | label: Str {
  release  | "Release"
  start    | "Start"
}

data Entry { at: Step, move: Move, group: Group }

fn entries_to_come() -> List<Entry> {
  var entries = List<Entry>()
  for plan in desk.schedules {
    for call in plan.calls {
      if call.start >= desk.now {
        entries.push(Entry { at: call.start, move: :start, group: plan.group })
      }

      if call.end > desk.now {
        entries.push(Entry { at: call.end, move: :release, group: plan.group })
      }
    }
  }

  entries.sorted_by(entry => entry.at)
}

pub view RunSheet() {
  live entries = entries_to_come()

  <div class="run-sheet">
    <h3 class="eyebrow">
      "Up next"
      if @entries.size > most_shown { " ({most_shown} of {@entries.size})" }
    </h3>
    if @entries.is_empty() { <p>"No starts or releases are scheduled."</p> }
    <ol>
      for i, entry in @entries[..min(@entries.size, most_shown)] key i {
        <li>
          <time>{clock.time_text(entry.at)}</time>
          <b class={entry.move.name}>{entry.move.label}</b>
          <span>{entry.group.label}</span>
        </li>
      }
    </ol>
  </div>
}
