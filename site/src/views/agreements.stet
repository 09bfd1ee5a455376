// What each group agreed to, beside what's being asked of it.
import fields
import extra/data_table
import ../desk
import ../model/clock
import ../model/outcome { Comfort }
import ../model/savings { Savings }
import ../model/schedule { Schedule }
import ./words

// The columns sort by the numbers, and `cell_text` writes them out.
data Account {
  index: Int,
  name: Text,
  homes: Int,
  opens: Int,
  calls: Int,
  steps: Int,
  warming: Int,
  saved: Int,
}

Account is fields.Fields

fn account(plan: Schedule) -> Account {
  Account {
    index: Int(plan.group),
    name: plan.group.label,
    homes: plan.group.homes,
    opens: plan.group.terms.opens,
    calls: plan.calls.size,
    steps: plan.steps_called(),
    warming: Comfort.of_group(plan.group, desk.course).most_warming,
    saved: Savings.of_group(plan.group, desk.alone_course, desk.course).in_tenths().net,
  }
}

fn cell_text(row: Account, field: Str) -> Text {
  who = desk.schedules[row.index].group
  match field {
    "homes" => row.homes.with_commas()
    "opens" =>
      "{clock.short_time_text(who.terms.opens)} to {clock.short_time_text(who.terms.closes)}"
    "calls" => "{row.calls} of {who.terms.max_calls}"
    "steps" => "{clock.length_text(row.steps)} of {clock.length_text(who.terms.max_steps)}"
    "warming" => "{words.warming(row.warming)} of {words.warming(who.allowance)}"
    "saved" => words.energy(row.saved)
    else => row.name
  }
}

pub view Agreements() {
  live columns = [
    data_table.column("name", "Group"),
    data_table.column("homes", "Homes", numeric: true),
    data_table.column("opens", "May be called"),
    data_table.column("calls", "Calls", numeric: true),
    data_table.column("steps", "Time called", numeric: true),
    data_table.column("warming", "Warmest home", numeric: true),
    data_table.column("saved", "Saved after rebound", numeric: true),
  ]
  live table = data_table.table(desk.schedules.map(account), row => row.name, @columns)

  <p class="muted">
    "This is the whole day, with the calls still to come. A call that's cut short still counts as one."
  </p>
  <data_table.Table table={@table} label="The groups' agreements">
    view cell(row, field) { {cell_text(row, field)} }
  </data_table.Table>
}
