// A lane for each group, under the chart and on the same clock.
import ../desk
import ../dragging
import ../model/clock
import ../model/drag { Press }
import ../model/group { Group }
import ../model/schedule { Call }
import ../offer
import ./group_sheet { GroupSheet }
import ./plot
import ./undo { UndoButton }
import ./words

// `on.grab` is called just before a drag begins.
pub view Lanes(on.grab) {
  var opened: Group? = none

  // The clock waits, so that the times in the form don't slip into the past.
  fn open(chosen: Group) {
    desk.pause()
    @opened = chosen
  }

  <div class="heading">
    <h2 class="eyebrow">"Volunteers"</h2>
    if desk.draft is some(draft) and draft.stopped_by is some(why) {
      <p class="hint stopped">{words.refusal(draft.plan.group, why)}</p>
    } else if desk.is_over {
      <p class="hint">"Pick a group's name to see how warm its homes got."</p>
    } else {
      <p class="hint">"Drag in a group's shaded hours to call it, or pick its name."</p>
    }
    <button
      class="link"
      disabled={not desk.has_calls_to_come}
      on.click={desk.cancel_calls_to_come()}
    >
      "Cancel calls to come"
    </button>
    <UndoButton/>
  </div>
  <div class="lanes">
    for each_group in Group.all {
      <div class="lane-row" id="lane-{each_group.name}">
        <Lane group={each_group} on.grab={on.grab()}/>
        <button class="plain name" on.click={open(each_group)}>{each_group.label}</button>
        <Usage group={each_group}/>
      </div>
    }
  </div>
  if @opened is some(chosen) { <GroupSheet group={chosen} on.close={@opened = none}/> }
}

view Lane(group: Group, on.grab) {
  live calls = desk.schedules[Int(group)].calls
  live offered = if offer.plan is some(plan) { plan.schedules[Int(group)].calls } else { @calls }

  <div
    class="lane"
    on.pointerdown={
      if event.button != 0 { return }
      on.grab()
      dragging.begin(desk.today.schedule_of(group), desk.now, press(event), position(event))
    }
    on.pointermove={dragging.follow(group, event.id, event.client_x, position(event))}
    on.pointerup={desk.finish_drag()}
    on.pointercancel={dragging.end()}
  >
    <Span class="window" start={group.terms.opens} end={group.terms.closes}/>
    <Rebound group={group}/>
    for i, call in @calls key i {
      <Span class="call" class.replaced={not @offered.has(call)} start={call.start} end={call.end}>
        {words.span(call)}
      </Span>
    }
    for call in @offered key call.start {
      if not @calls.has(call) {
        <Span class="offered {offer.choice.name}" start={call.start} end={call.end}>
          if @calls.is_empty() { {words.span(call)} }
        </Span>
      }
    }
    <Span class="past" start={0} end={desk.now}/>
  </div>
}

fn press(event: PointerEvent) -> Press {
  Press { pointer: event.id, is_mouse: not (event.touch or event.pen), x: event.client_x }
}

fn position(event: PointerEvent) -> F64 { event.x / event.width * F64(clock.steps_per_day) }

view Span(start: Int, end: Int, children: view() = view() {}, ...div) {
  <div style.left="{plot.across(start)}%" style.width="{plot.across(end - start)}%" ...>
    <span>children()</span>
  </div>
}

// The extra power that the group draws at each step, which can begin inside a call when homes
// reach their limit.
view Rebound(group: Group) {
  live extras = List.filled_by(desk.course.size, step => {
    desk.course[step].blocks[Int(group)].kilowatts()
      - desk.alone_course[step].blocks[Int(group)].kilowatts()
  })

  <svg
    viewBox={plot.Scale { low: 0, high: 24_000 }.view_box()}
    preserveAspectRatio="none"
    aria-hidden="true"
  >
    <polygon class="rebound" points={plot.excess(@extras, List.filled(@extras.size, 0))}/>
  </svg>
}

view Usage(group: Group) {
  live plan = desk.schedules[Int(group)]

  <span class="usage" class.unused={@plan.calls.is_empty()}>
    "{@plan.calls.size}/{group.terms.max_calls.with_noun("call", "calls")} · {words.hours_used(@plan)}"
  </span>
}
