# Heat Wave Peak Desk

A forecaster's console at an invented Texas utility, on a day when the air conditioners are about to
outrun the supply. You can ask eight groups of volunteers to ease their cooling, but their houses
warm up and draw extra power afterward. Release them together, and the rebound is worse than the
peak that you were avoiding.

It runs in the browser with no server, and keeps nothing after a reload. It's written in Stet, whose
pages are experimental, and it has only been tried in Chromium.

    stet run --watch    # serves it at http://127.0.0.1:8080
    stet release        # writes the site to site/dist

## Using it

- **Pick a plan.** The desk offers staggered starts and releases, beside calling everyone at once.
  Schedule one, or let the desk replan by itself.
- **Press Play.** Each ten minutes of meter readings corrects the forecast. Pause to get a new plan.
- **Call groups yourself.** Drag in a group's lane to draw, move or stretch a call, or pick its name
  for a form. Either takes over from the desk's replanning.
- **Make trouble:** a thunderstorm, a lost generator, or an outage of the meters' radio.
- **Compare.** An identical day runs beside yours with nobody called. Point at the chart to read
  both, and to see the houses at that time. There's a verdict at midnight, and three days to try.

## The rules, and how they're kept

**No group is called beyond its agreed hours or number of events.** "Hours" is taken to mean both a
window and a total, and a group also rests for an hour between calls. It's proved that every
schedule keeps all of those, that a change is refused just when it would break one or alter the
past, and so that a call that has begun can't be taken back. That the homes follow their own group's
schedule is only tested.

**A home that reaches its comfort limit resumes cooling,** and sits out the rest of that call. It's
proved that no home is ever above its limit, that one at its limit is cooler ten minutes later, and
that a home that has resumed, or isn't called, cools at full power until it's back at its setpoint.
This rests on the model's air conditioners being big enough for the hottest day that it allows.

**Reported savings always include the rebound.** It's proved that a group's saving is all that it
would have drawn, less all that it drew, less the rebound that's still to come, and that the peak
reported for a day is the highest of all its steps. Working out the rebound to come, and feeding those
sums the right loads, are only tested.

**Missing readings are estimated and labeled, and never treated as a fall in demand.** A silent
district is taken to move with those that reported. It's proved that every gap gets an estimate
that's marked as one, that demand can't fall unless a district reports less than its last figure,
that an estimate falls by no greater share than the reports did, and that a step with no measurements
leaves the forecast's correction alone. That the forecast learns only from measurements, and that
the page shows the labels, are only tested.

**The staggered plan makes no second peak.** Every proposal is checked before it's offered: its
forecast may not top the peak that would come with no more calls. That's a check on a forecast, and
not a promise about the real day. That the planner finds good plans, and that following it never
raised the real peak, are tested on all three days with each kind of trouble.

Everything else is only tested: the weather, the forecast, the day left alone, and all that's drawn.

    stet prove --thorough
    stet test --thorough --scripts

## The model

The numbers are invented, and it's no guide to a real grid. Each group is simulated by twelve homes.
The forecast is a Kalman filter on one unknown, how much hotter the town behaves than was expected.
When demand passes supply the shortfall is reported, but nobody's power is cut.

## The code

- site/src/model/ has the rules and the simulation, with no vars or views. Start with home.stet,
  schedule.stet, meters.stet and savings.stet, which hold the four rules, and then day.stet.
- desk.stet, offer.stet and cursor.stet in site/src/ hold the page's state.
- site/src/views/ draws it.

The page uses Stet's look, icons, data tables, dialogs, tabs, toasts and shortcuts. Stet has no part
for charts. Two parts that might have fitted were left out. widgets/range_slider can't draw a new
call, move a whole one or hold two in a lane. widgets/tooltips is tied to an element, and the chart's
readout has to follow a time.
