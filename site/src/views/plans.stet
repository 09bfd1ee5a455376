// What the desk makes of the forecast, and the plans that it offers.
import ../desk
import ../model/clock
import ../model/outcome { Outcome }
import ../model/proposal { Plan }
import ../model/savings { Savings }
import ../model/supply
import ../offer { Choice }
import ./differences { Differences }
import ./run_sheet { RunSheet }
import ./words

pub view Plans(rest: Outcome) {
  live spare = rest.tightest.kilowatts

  <section class="panel advice" aria-label="Advice" tabindex="-1">
    <h2 class={words.margin_tone(@spare)}>{headline(rest)}</h2>
    if offer.plan_for(:staggered) is not none {
      <Offers/>
    } else {
      <p class="note">{note(@spare)}</p>
      if desk.is_playing and not desk.is_desk_replanning and @spare < supply.reserve {
        <button on.click={desk.pause()}>"Pause and plan"</button>
      }
      <RunSheet/>
    }
    <label class="replanning">
      <input
        type="checkbox"
        role="switch"
        checked={desk.is_desk_replanning}
        on.change={desk.set_desk_replanning(checked)}
      />
      "Let the desk replan by itself"
    </label>
  </section>
}

fn headline(rest: Outcome) -> Text {
  (spare, time) = (rest.tightest.kilowatts, clock.time_text(rest.tightest.at))
  if spare >= supply.reserve { return "Enough power for the rest of the day" }
  if spare >= 0 { return "Tight, with {words.margin(spare)} at {time}" }
  is_rebound = desk.demand[rest.tightest.at] > desk.alone_demand[rest.tightest.at]
  "{if is_rebound { "The rebound leaves you " } else { "You'll be " }}{words.margin(spare)} at {time}"
}

fn note(spare: Int) -> Text {
  if desk.is_desk_replanning {
    return "The desk reviews its calls every half hour, and after a storm warning or a change in supply."
  }

  if desk.is_playing { return "Each new reading corrects the forecast." }
  if spare < 0 {
    return "The desk can't find a clearly better plan within what the volunteers agreed to."
  }

  "There's no clearly better plan. Press Play, and watch the meters correct the forecast."
}

view Offers() {
  // A first call that's still being dragged doesn't count, or the list would move its lane.
  live has_calls = desk.today.schedules.any(it => not it.calls.is_empty())

  <p class="note">
    "Volunteers can ease their cooling, but their homes draw extra power afterward."
  </p>
  <div class="offers" role="group" aria-label="Plans">
    for choice in Choice.all {
      if offer.plan_for(choice) is some(plan) { <Offer choice={choice} plan={plan}/> }
    }
  </div>
  if @has_calls and offer.plan_for(offer.choice) is some(picked) { <Differences plan={picked}/> }

  // The second click of a double click could schedule the next offer, unseen.
  <button class="primary" on.click={if event.click_count <= 1 { offer.accept() }}>
    "Schedule this plan"
  </button>
}

view Offer(choice: Choice, plan: Plan) {
  live rest = Outcome.of(plan.demand, desk.supplies, from: desk.now)
  live saved = Savings.of_town(desk.alone_course, desk.today.course(plan.schedules)).in_tenths()
  live calls = plan.schedules.sum(it => it.calls.size)
  live only_cancels = offer.differences_of(plan).all(((_, found)) => found is :canceled(_))
  live is_second_peak = @rest.peak.kilowatts > desk.left_alone.peak.kilowatts

  <button
    class="plain offer {choice.name}"
    aria-pressed={offer.choice == choice}
    on.click={offer.choose(choice)}
  >
    <b>
      if @only_cancels { "Cancel calls" } else { {choice.label} }
    </b>
    <b class={words.margin_tone(@rest.tightest.kilowatts)}>
      {words.margin(@rest.tightest.kilowatts)}
    </b>
    <small>
      "{if @is_second_peak { "A second peak of" } else { "Peaks at" }} {words.power(@rest.peak.kilowatts)} at {clock.time_text(@rest.peak.at)}"
    </small>
    <small>
      "{@calls.with_noun("call", "calls")}, {words.energy(@saved.net)} saved after rebound"
    </small>
  </button>
}
