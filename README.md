# Heat Wave Peak Desk

A forecaster's console at an invented Texas utility, on a day when the air conditioners are about to
outrun the supply. You can ask eight groups of volunteers to ease their cooling, but their houses
warm up and draw extra power afterward. Release them together, and the rebound is worse than the
peak that you were avoiding.

It runs in the browser with no server, and keeps nothing after a reload. It's written in Stet, whose
pages are experimental, and it has only been tried in Chromium.

    stet run --watch    # serves it at http://127.0.0.1:8080
    stet release        # writes the site to site/dist

## Using it

- **Pick a plan.** The desk offers staggered starts and releases, beside calling everyone at once.
  Schedule one, or let the desk replan by itself. An offer's count of calls and its saving are both
  for the whole day.
- **Press Play.** Each ten minutes of meter readings corrects the forecast. Pause to get a new plan.
- **Call groups yourself.** Drag in a group's lane to draw, move or stretch a call, or pick its name
  for a form that does the same. Either takes over from the desk's replanning. The lanes stay still
  during a drag, while the chart's height takes up any change in the words above them.
- **Make trouble:** a thunderstorm, a lost generator, or an outage of the meters' radio.
- **Buy power** when the volunteers aren't enough: by hand, by taking the desk's advice, or by
  letting the desk buy it.
- **Undo** a change to calls or purchases, with the button by the lanes or the key U.
- **Compare.** An identical day runs beside yours with nobody called and nothing bought. Point at
  the chart to read both, and to see the houses at that time. There's a verdict at midnight, and
  three days to try.
- **Start again.** A reload, Start over or picking another day ends the day without asking.

## Buying power

A neighbor sells blocks of 5 MW, over a line that carries 40 MW in all.

- **An order** costs $600 a MWh, and is for a whole hour that starts from 2 PM to 11 PM. It can be
  changed for free until half an hour before, so at 4:30 for 5 PM, and then it's firm.
- **A rush** costs $3,000 a MWh, and flows from now to the end of the hour under way, on top of
  what's flowing. It can be taken back until the clock moves, and then it's firm.
- **Firm power is paid for in full.** At midnight the report says how much was needed: in each ten
  minutes, the demand above the town's own supply, up to what was bought, by the complete readings.
- **Bought power counts in every margin of your day.** It isn't a saving, and doesn't excuse a
  second peak. The desk plans its calls as if nothing were bought.
- **The advice** is the fewest blocks that leave 5 MW spare, or else a full line: rushed for the
  coming ten minutes, and ordered for each open hour's tightest ten. It goes by the calls that are
  scheduled, and not by an offer or a drag. Like an offer, it's put away while the day plays, so
  that it can't change as you reach for it.
- **"Let the desk buy power"** keeps your purchases equal to the advice, after any replanning.
  Changing a purchase by hand turns it off. A change that's refused doesn't, and nor does a call.

## Undo

- **A change is one thing that you do:** a finished drag, an edit in a group's form, "Cancel calls
  to come", scheduling an offer, setting an order, a press of Rush or Take back, or taking the
  advice. What's refused, abandoned or alters nothing isn't one, and nor is what the desk does.
- **Each press undoes your latest change,** and says what it was, as far back as the day's first.
  Holding U down is one press. There's no redo.
- **It pauses the clock,** ends any drag, and leaves the time, the trouble and both switches alone.
  If the desk is buying, its purchases follow the calls that come back.
- **The clock and trouble forget no change.** Turning on the desk's replanning forgets your changes
  to calls, turning on its buying those to purchases, and starting a day all of them.
- **It can't alter the past, break a group's terms or change firm power,** since the rules below
  come first. So a late Undo puts back what it still can, and says what's left:
  - Calls go back from now on. One that the change made, and that has begun, is released now. One
    that it canceled, and that would have begun, starts now.
  - If that would break a group's terms, that group's calls stay as they are.
  - Orders and rushes go back unless they're firm.
  - The change is used up even if none of it could be undone, so the next press reaches the one
    before. That press touches only the times and hours that its own change did.

## The rules, and how they're kept

The proofs are about the model in site/src/model/, and cover calls that return without a panic. That
the page passes the model the right things, and shows what it answers, is only tested.

**No group is called beyond its agreed hours or number of events.** "Hours" is taken to mean both a
window and a total, and a group also rests for an hour between calls. It's proved that:

- Every schedule keeps all of those.
- The day refuses a change, or a whole plan, just when it would break one or alter the past. So a
  call that has begun can't be taken back.
- A change that's accepted is kept as it was given, and touches nothing else.
- Homes are called in just the steps that their own group's schedule has, and in the forecast too.

Turning a drag or a form into calls, and the reason that's given for a refusal, are only tested.

**A home that reaches its comfort limit resumes cooling,** and sits out the rest of that call. It's
proved that:

- No home is ever above the limit that its group agreed to, and one at its limit is cooler ten
  minutes later.
- A home that has resumed, or isn't called, cools at full power until it's back at its setpoint.
- No cooling is free. A home warms by all the heat that leaks in, less what it drew power for.

This rests on the model's air conditioners being big enough for the hottest day that it allows.

**Reported savings always include the rebound.** It's proved that:

- A group's saving is all that it would have drawn, less all that it drew, less the rebound that's
  still to come. The town's is the sum of the groups'.
- In each step, a home saves exactly the heat that it kept out by being warmer. That's never
  negative, so no later rebound takes a home's saving back.
- The peak reported for a day is the highest of its steps, and every step that's short is counted.
  That holds whether it's given the estimates or, for the verdict, the complete readings.

That a whole day's saving isn't taken back, once the homes are added up and rounded, is only tested.

**Missing readings are estimated and labeled, and never treated as a fall in demand.** A silent
district is taken to move with those that reported. If none did, demand rises as the thermostats and
the weather forecast suggest, and otherwise holds. It's never estimated to fall then, even as a
storm cools the town, so it can drop when a meter comes back. It's proved that:

- Every gap gets an estimate that's marked as one, and demand includes it.
- If any meter reports, an estimate rises or falls by the same share as the reports did, rounded up
  to a kilowatt. Demand then can't rise unless a district reports more than its last figure.
- Demand can't fall unless a district reports less than its last figure. That last figure may itself
  have been an estimate.
- The forecast's correction learns from a sample that no estimate can change. When every meter is
  silent, the correction stays where it was, and no district's figure falls.
- A step counts as measured only if all of it was, and otherwise as partly or wholly estimated.

That the page shows those labels is only tested. So is how far demand rises when no meter reports,
and how close the estimates come. In the tests of a storm and an outage together, demand is never 2%
too low. It's never 2% too high either, except in a step with no readings, where it's held while a
storm lowers the real one. That has been as much as 18% too high, so it can show a shortfall that
wasn't there. Smaller errors have hidden a real one of up to 4 MW, until midnight.

**The verdict goes by complete readings.** Meters keep their readings, and the lost ones come in at
midnight. The report's headline, its comparison of the peaks, and each day's peak, time short and
tightest margin count them. Under those it keeps the peak and tightest margin that the desk showed,
each with its own step's label. The rest of the page keeps its labeled estimates, even after
midnight, and the savings don't go by the meters at all. It's proved that:

- Two days with the same calls, purchases, weather and supply stay alike from step to step, and have
  the same figures at midnight, whichever readings each of them lost. Lost readings can still change
  what the desk calls or buys.
- The day gives those figures at midnight and never before. It stores no late reading, and can't
  work one out until then, so no forecast, plan or figure can take one from it.

That a late reading is just what its meter would have reported is only tested. So is adding the
readings up, and choosing the headline. The meters can differ a little from what the town really
drew.

**The desk's plan adds no second peak to its forecast.** Calls that have begun may already have made
one. When the two conflict, having no second peak comes before having the least shortfall. It's
proved that:

- A plan's demand is the forecast for its own calls, and the day that it was made for accepts it.
- The staggered plan's forecast never tops the peak still to come if no more calls were begun.
- If the calls that are already scheduled would top that peak, the desk offers a plan that doesn't.
- The staggered plan tops the peak of the day left alone only if what's scheduled already does, and
  never by more.

Those hold because each plan is checked whenever the desk is asked for one. That the planner finds
good plans is only tested, and so is that a new plan adds little to a shortfall. If it finds none
that passes, the desk offers to drop all of the calls to come, whatever that leaves short. When a
call that has begun would top the day left alone, the desk looks for other releases or calls that
wouldn't. It's only tested that it finds them. There aren't always any, and it can miss by a few MW.

**That's no promise about the real day.** The forecast can be wrong, and plans keep no extra margin
under the day left alone. The peak that a plan is held to also includes the rebound of calls that
have begun. In the tests, following the desk doesn't raise the real peak on any of the three days,
with each kind of trouble, or with a storm, an outage and a lost generator together at a range of
times. But it can, and one Wednesday on autopilot is kept as a test of that limit. Lose 15 MW and
press Meter outage at 1:00 PM, then press Thunderstorm at 3:50 PM. The forecast runs low, and the
rebound makes a real second peak, of 723.1 MW against 720.3.

**An offer says what it would change.** Once the day has any call, the picked offer lists each call
that's new, canceled or moved, with its times. If a group both loses a call and gains one, that's a
move, and those that start closest together are paired first. A plan that does nothing but cancel is
titled "Cancel calls". It's proved that:

- A group's changes name every call that it would lose or gain, and none that stays as it is.
- Scheduling one of the desk's plans gives the day exactly that plan's calls.

Which calls are paired as a move, the title, and that the page lists the changes of the plan that it
then schedules, are only tested.

**Calls can't touch the day left alone.** It's proved that its homes are never called, that it has
the same weather and loses the same readings as yours, and that what happens in it doesn't depend on
your calls. Its forecast does, slightly, since both days use the correction that's learned from your
meters. In the tests, calling everyone moves that forecast by less than 1.5 MW.

**Firm power is never taken back, and is delivered and billed exactly once.** It's proved that:

- The line never carries more than 40 MW.
- A purchase is refused just when it would overfill the line, change an hour that has closed, or
  change a rush other than this step's. Nothing but buying changes a purchase.
- Each block flows once in every step that it was bought for, and in no other. Your day's supply is
  the town's own plus that flow, and the bill is for just that flow, at the price it was bought at.
- The firm part of the day's purchases is all but those that can still be changed.

The reason that's given for a refusal, the day's MWh and how much of it was needed are only tested.
So is that each margin and verdict is given your day's supply, and the day left alone's its own.

**Buying changes nothing else.** It's proved that a purchase touches nothing else in the day, and
that two days that differ only in their purchases stay that way from step to step. They have the
same calls, readings, homes and forecasts, which are all that a saving goes by. They get the same
plans from the desk, and their days left alone have the same figures at midnight.

**Taking the advice makes just the changes that it listed.** It's proved that:

- The advice lists every purchase that it would change, with its old and new blocks, and no other.
  The day accepts it, and then has exactly those purchases.
- By the forecast for the scheduled calls, it leaves 5 MW spare or a full line in the coming ten
  minutes and all through each open hour, and wouldn't with a block less.
- There's no advice just when it would change nothing.

That the page takes the advice that it listed is only tested, and so is that the switch takes it
after every change. The forecast can be wrong, and an hour that has closed is only topped up ten
minutes at a time, so a shortfall can show in the forecast while the desk is buying.

**One press of Undo takes back one change at most.** It's proved that:

- It uses up the latest recorded change and no other. It alters only the times and purchases that
  this change did, and only to what they were before. Each such purchase goes back unless it's firm.
- A change that's undone at once leaves exactly the calls, or the purchases, that there were.
- Nothing else in the day changes, and nor does a past call or firm power, however late it is.

That the page records each of your changes once, and forgets the right ones, is only tested. So is
that the desk's purchases follow the calls back, that a late Undo gives up on a group only for its
terms, and what you're told.

Everything else is only tested: the weather, how good the forecast is, and all that's drawn.

    stet prove --thorough
    stet test --thorough --scripts

## The model

The numbers are invented, and it's no guide to a real grid. Each group is simulated by twelve homes.
The forecast is a Kalman filter on one unknown, how much hotter the town behaves than was expected.
It gives new readings more weight during a storm, and for an hour after.
When demand passes supply the shortfall is reported, but nobody's power is cut.

## The code

- site/src/model/ has the rules and the simulation, with no vars or views. Start with home.stet,
  schedule.stet, meters.stet and savings.stet, which hold the four rules, and then day.stet.
  purchases.stet has the line, buyer.stet the advice on it, and history.stet Undo.
- desk.stet, offer.stet and cursor.stet in site/src/ hold the page's state.
- site/src/views/ draws it.

The page uses Stet's look, icons, data tables, dialogs, menus, tabs, toasts and shortcuts. Stet has
no part for charts. Four parts that might have fitted were left out. widgets/range_slider can't
draw a new call, move a whole one or hold two in a lane. widgets/tooltips is tied to an element, and
the chart's readout has to follow a time. extra/data_table isn't used for the changes that an offer
or the advice lists, which are a few short lines in a narrow panel, with no headings and nothing to
sort. extra/undo swaps in a whole earlier value, so it can't keep the past and firm power, or forget
the changes to calls alone.
