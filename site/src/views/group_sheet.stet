// One group up close: its terms, its calls, and how warm its homes get.
import ../desk
import ../model/clock { Step }
import ../model/group { Group }
import ../model/home { degree }
import ../model/schedule { Call }
import ./chart { Hours }
import ./plot { Scale }
import ./sheet { Sheet }
import ./words

pub view GroupSheet(group: Group, on.close) {
  <Sheet class="group dark" aria-label={group.label} on.close={on.close()}>
    view heading() {
      <hgroup>
        <h2>{group.label}</h2>
        <p>"{group.kind}, {group.homes.with_commas()} homes"</p>
      </hgroup>
    }
    <p class="terms">
      "They agreed to {words.terms(group.terms)}. A home that warms by {group.allowance / degree}°F resumes cooling."
    </p>
    <Warmth group={group}/>
    <Calls group={group}/>
    <NewCall group={group}/>
  </Sheet>
}

view Warmth(group: Group) {
  live scale = Scale { low: -200, high: group.allowance + 600 }
  live warmings = List.filled_by(desk.course[0].blocks[Int(group)].homes.size, i => {
    desk.course.map(point => point.blocks[Int(group)].homes[i].warming())
  })

  <figure>
    <figcaption>
      "Degrees above the setpoint in twelve sample homes, so far and as forecast"
    </figcaption>
    <div class="warmth">
      <div class="limit" style.top="{@scale.down(group.allowance)}%">
        "Comfort limit, +{group.allowance / degree}°F"
      </div>
      <div class="now" style.left="{plot.across(desk.now)}%"></div>
      <svg
        viewBox={@scale.view_box()}
        preserveAspectRatio="none"
        role="img"
        aria-label="The homes' warmth"
      >
        for i, warming in @warmings key i { <polyline points={plot.line(warming)}/> }
      </svg>
    </div>
    <Hours/>
  </figure>
}

view Calls(group: Group) {
  <ul class="list calls" tabindex="-1">
    for call in desk.today.schedule_of(group).calls key call.start {
      <li>
        <div>
          "{clock.time_text(call.start)} to {clock.time_text(call.end)}"
          <small>{clock.length_text(call.length())}</small>
        </div>
        stage = call.stage(desk.now)
        if stage.can_move_release { <Release group={group} call={call}/> }
        match stage {
          :to_come => <button
            aria-label="Cancel the {clock.time_text(call.start)} call"
            on.click={desk.withdraw(group, call)}
          >
            "Cancel"
          </button>
          :running => <button on.click={desk.withdraw(group, call)}>"Release now"</button>
          :release_due | :over => <span class="badge">"Over"</span>
        }
      </li>
    }
  </ul>
}

// A call that has begun can't be canceled and made again, so this is how it's changed.
view Release(group: Group, call: Call) {
  <label class="release">
    "Release at"
    <select
      value={call.end}
      on.change={desk.move_release(group, call, value)}
      on.blur={desk.leave_field()}
    >
      for end in desk.today.schedule_of(group).releases_for(call, desk.now) {
        <option value="{end}">{clock.time_text(end)}</option>
      }
    </select>
  </label>
}

view NewCall(group: Group) {
  var start: Int = max(desk.now, group.terms.opens)
  var length: Int = clock.steps_per_hour
  var refusal = ""

  fn add() {
    call = Call { start: @start, end: min(@start + @length, clock.steps_per_day) }
    @refusal = ""
    desk.change_call(group, none, call) catch why { @refusal = words.refusal(group, why) }
  }

  live earliest = max(desk.now, group.terms.opens)

  if @earliest >= group.terms.closes {
    <p class="muted">"Their agreed hours are over for today."</p>
  } else {
    <form on.submit={add()} on.input={@refusal = ""}>
      <label>
        "Start"
        <select value={edit @start}>
          for step in @earliest..group.terms.closes {
            <option value="{step}">{clock.time_text(step)}</option>
          }
        </select>
      </label>
      <label>
        "For"
        <select value={edit @length}>
          for steps in 1..=group.terms.max_steps {
            <option value="{steps}">{clock.length_text(steps)}</option>
          }
        </select>
      </label>
      <button class="primary">"Add call"</button>
    </form>
    if not @refusal.is_empty() { <p class="alert danger" role="alert">{@refusal}</p> }
  }
}
