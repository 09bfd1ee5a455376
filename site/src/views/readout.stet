// A layer over the chart that gives its figures for the time under the pointer or the arrow keys.
import ../cursor
import ../desk
import ../model/clock { Step, steps_per_day }
import ../offer
import ./figures
import ./plot
import ./words

pub view Probe() {
  fn follow(event: PointerEvent) {
    cursor.point_at((event.x / event.width * F64(steps_per_day)).floor().to_int_clamped())
  }

  <div
    class="probe"
    role="slider"
    tabindex="0"
    aria-label="Time to inspect"
    aria-valuemin="0"
    aria-valuemax={steps_per_day - 1}
    aria-valuenow={cursor.step}
    aria-valuetext="{clock.time_text(cursor.step)}: {words.power(desk.demand[cursor.step])}, {source(cursor.step)}"
    on.pointerdown={follow(event)}
    on.pointermove={follow(event)}
    on.pointerleave={cursor.clear()}
    on.blur={cursor.clear()}
    on.keydown.left.prevent={cursor.point_at(cursor.step - 1)}
    on.keydown.right.prevent={cursor.point_at(cursor.step + 1)}
  >
    if cursor.pointed is some(step) { <Readout step={step}/> }
  </div>
}

fn source(step: Step) -> Text {
  if desk.today.managed.get(step) is some(record) { return figures.coverage(record.survey) }
  "forecast, give or take {words.power(desk.today.correction.doubt(step - desk.now))}"
}

view Readout(step: Step) {
  <div class="rule" style.left="{plot.middle(step)}%">
    <div class="readout" class.flipped={step > steps_per_day * 4 / 9}>
      <b>{clock.time_text(step)}</b>
      <small>{source(step)}</small>
      <dl>
        <dt>"Demand"</dt><dd>{words.power(desk.demand[step])}</dd>
        if step >= desk.now and offer.plan is some(plan) {
          <dt>"With this plan"</dt><dd>{words.power(plan.demand[step])}</dd>
        }
        if desk.has_calls {
          <dt>"Left alone"</dt><dd>{words.power(desk.alone_demand[step])}</dd>
        }
        <dt>"Morning forecast"</dt><dd>{words.power(desk.morning[step])}</dd>
        if desk.bought.flow(step) > 0 {
          <dt>"Own supply"</dt><dd>{words.power(desk.own_supplies[step])}</dd>
          if desk.bought.ordered(step) > 0 {
            <dt>"Ordered"</dt><dd>{words.power(desk.bought.ordered(step))}</dd>
          }
          if desk.bought.rushed(step) > 0 {
            <dt>"Rushed"</dt><dd>{words.power(desk.bought.rushed(step))}</dd>
          }
        }
        <dt>"Supply"</dt><dd>{words.power(desk.supplies[step])}</dd>
      </dl>
    </div>
  </div>
}
