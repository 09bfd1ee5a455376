# Heat Wave Peak Desk

A forecaster's console at an invented Texas utility, on a day when the air conditioners are about to
outrun the supply. You can ask eight groups of volunteers to ease their cooling, but their houses
warm up and draw extra power afterward. Release them together, and the rebound is worse than the
peak that you were avoiding.

It runs in the browser with no server, and keeps nothing after a reload. It's written in Stet, whose
pages are experimental, and it has only been tried in Chromium.

    stet run --watch    # serves it at http://127.0.0.1:8080
    stet release        # writes the site to site/dist

## Using it

- **Pick a plan.** The desk offers staggered starts and releases, beside calling everyone at once.
  Schedule one, or let the desk replan by itself. An offer's count of calls and its saving are both
  for the whole day.
- **Press Play.** Each ten minutes of meter readings corrects the forecast. Pause to get a new plan.
- **Call groups yourself.** Drag in a group's lane to draw, move or stretch a call, or pick its name
  for a form that does the same. Either takes over from the desk's replanning. The lanes stay still
  during a drag, while the chart's height takes up any change in the words above them. A press is a
  tap, which changes nothing, until it has moved 8 px sideways, or 4 px with a mouse. After that it's
  a drag, even if it comes back.
- **Make trouble:** a thunderstorm, a lost generator, or an outage of the meters' radio.
- **Buy power** when the volunteers aren't enough: by hand, by taking the desk's advice, or by
  letting the desk buy it.
- **Undo** a change to calls or purchases, with the button by the lanes or the key U.
- **Compare.** An identical day runs beside yours with nobody called and nothing bought. Point at
  the chart to read both, and to see the houses at that time. There's a verdict at midnight, and
  three days to try.
- **Start again.** A reload, Start over or picking another day ends the day without asking.

## Buying power

A neighbor sells blocks of 5 MW, over a line that carries 40 MW in all.

- **An order** costs $600 a MWh, and is for a whole hour that starts from 2 PM to 11 PM. It can be
  changed for free until half an hour before, so at 4:30 for 5 PM, and then it's firm.
- **A rush** costs $3,000 a MWh, and flows from now to the end of the hour under way, on top of
  what's flowing. It can be taken back until the clock moves, and then it's firm.
- **Firm power is paid for in full.** At midnight the report says how much was needed: in each ten
  minutes, the demand above the town's own supply, up to what was bought, by the complete readings.
- **Bought power counts in every margin of your day.** It isn't a saving, and doesn't excuse a
  second peak. The desk plans its calls as if nothing were bought.
- **The advice** is the fewest blocks that leave 5 MW spare, or else a full line: rushed for the
  coming ten minutes, and ordered for each open hour's tightest ten. It goes by the calls that are
  scheduled, and not by an offer or a drag. Like an offer, it's put away while the day plays, so
  that it can't change as you reach for it.
- **"Let the desk buy power"** keeps your purchases equal to the advice, after any replanning.
  Changing a purchase by hand turns it off. A change that's refused doesn't, and nor does a call.

## Undo

- **A change is one thing that you do:** a finished drag, an edit in a group's form, "Cancel calls
  to come", scheduling an offer, setting an order, a press of Rush or Take back, or taking the
  advice. What's refused, abandoned or alters nothing isn't one, and nor is what the desk does.
- **All that you do in one field is one change,** by keys or mouse, until you leave it or close the
  form. That's an hour's order, or "Release at". The figures follow each key. If it ends where it
  began, it's no change, and a switch that it had turned off is on again.
- **Each press undoes your latest change,** and says what it was, as far back as the day's first.
  Holding U down is one press. There's no redo.
- **It pauses the clock,** ends any drag, and leaves the time, the trouble and both switches alone.
  If the desk is buying, its purchases follow the calls that come back.
- **The clock and trouble forget no change.** Turning on the desk's replanning forgets your changes
  to calls, turning on its buying those to purchases, and starting a day all of them.
- **It can't alter the past, break a group's terms or change firm power,** since the rules below
  come first. So a late Undo puts back what it still can, and says what's left:
  - A call that's under way, and had the same start before the change, gets its old release back,
    unless that time has passed.
  - Any other call that's under way stays whole. The message says that it's still running, and that
    "Release now" ends it.
  - Calls to come go back. One that the change canceled, and that would have begun, starts now. One
    that it moved or cut short doesn't come back if it overlaps a call that stays, since that would
    split it.
  - If that would break a group's terms, that group's calls stay as they are.
  - Orders and rushes go back unless they're firm.
  - The change is used up even if none of it could be undone, so the next press reaches the one
    before. That press touches only the calls and hours that its own change did.

## The rules, and how they're kept

The proofs are about the simulation in site/src/model/, and don't rule out its stopping with an
error. The page itself is only tested: that it passes on what you do, that it shows the right
figures, labels and messages, and that the plan or advice that it lists is the one that it takes.

Below, a *step* is ten minutes of the day, and the *day left alone* is the identical day with nobody
called and nothing bought.

**No group is called beyond its agreed hours or number of events.** "Hours" is taken to mean both a
window and a total, and a group also rests for an hour between calls. It's proved that:

- Every schedule keeps all of those.
- A change, or a whole plan, is refused if it would break one or alter the past, and never
  otherwise. So a call that has begun can be cut short, but not taken back.
- A change that's accepted is kept as it was given, and touches nothing else.
- Homes are called exactly when their own group's schedule says, in the day and in its forecast.

Telling a tap from a drag, turning a drag or a form into calls, and the reason that's given for a
refusal, are only tested.

**A home that reaches its comfort limit resumes cooling,** and sits out the rest of that call. It's
proved that:

- No home is ever above the limit that its group agreed to, and one at its limit is cooler ten
  minutes later.
- A home that has resumed, or isn't called, cools at full power until it's back at its setpoint.
- No cooling is free. A home warms by all the heat that leaks in, less what it drew power for.

This rests on the model's air conditioners being big enough for the hottest day that it allows.

**Reported savings always include the rebound.** It's proved that:

- A group's saving is all that it would have drawn, less all that it drew, less the rebound that's
  still to come. The town's is the sum of the groups'.
- A warmer home takes in less heat, and the cooling that this avoids is all that it saves. That's
  never negative in any step, so no later rebound takes a home's saving back.
- The peak reported for a day is the highest of its steps, and every step that's short is counted.

That a whole day's saving isn't taken back, once the homes are added up and rounded, is only tested.

**Missing readings are estimated and labeled, and never treated as a fall in demand.** A silent
district is taken to move with those that reported. If none did, demand rises as the thermostats and
the weather forecast suggest, and otherwise holds. It's never estimated to fall then, even as a
storm cools the town, so it can drop when a meter comes back. It's proved that:

- Every gap gets an estimate that's marked as one, and demand includes it.
- When the thermostats and the weather forecast suggest that demand is rising, no silent district's
  figure falls, unless a meter that reported both times fell, or the step before had no readings.
- Apart from being held like that, if any meter reports, an estimate rises or falls by the same share
  as the reports did, rounded up to a kilowatt. Demand then can't rise unless a district reports more
  than its last figure.
- Demand can't fall unless a district reports less than its last figure. That last figure may itself
  have been an estimate.
- The forecast is corrected by real readings, and never by estimates. When every meter is silent,
  the correction stays where it was, and no district's figure falls.
- A step counts as measured only if all of it was, and otherwise as partly or wholly estimated.

So few readings can't settle the true figure, and **demand can still drop falsely** when:

- A real reading replaces its own estimate, which was too high.
- A meter that reported both times fell, though the rest of the town didn't.
- The step before had no readings at all, so that the first meter back sets every estimate.
- The thermostats and the weather forecast miss a rise, as in the steam after a storm, and a meter
  comes back under its estimate.

How close the estimates come is only tested, and so is what the thermostats and the forecast suggest.
In the tests of a storm and an outage together, demand is within 2% of the truth, except in a step
with no readings. There it's held while the storm lowers the real one, and it has been nearly 19%
too high. So estimates can show a shortfall that wasn't there. They can also hide a real one until
midnight, and have hidden as much as 8.5 MW.

**The verdict goes by complete readings.** Meters keep their readings, and the lost ones come in at
midnight. The report's headline, its comparison of the peaks, and each day's peak, time short and
tightest margin count them. Under those it keeps the peak and tightest margin that the desk showed,
each with its own step's label. The rest of the page keeps its labeled estimates, even after
midnight, and the savings don't go by the meters at all. It's proved that:

- Two days with the same calls, purchases, weather and supply stay alike from step to step, and have
  the same figures at midnight, whichever readings each of them lost. Lost readings can still change
  what the desk calls or buys.
- Those figures are given at midnight and never before.

No forecast, plan or estimate uses a late reading or the weather that's really coming, but that
isn't proved. It's only tested that a late reading is just what its meter would have reported, that
the readings are added up rightly, and that the right headline is chosen. The meters can differ a
little from what the town really drew.

**The desk's staggered plan adds no second peak to its forecast,** even if that leaves more of a
shortfall. Calls that have begun may already have made one, and "Everyone at once" isn't held to
this. Each staggered plan is checked before it's offered, and it's proved that:

- Its forecast peak, from now on, is no higher than it would be if no more calls began.
- If the calls that are already scheduled fail that check, the desk offers a plan that passes.
- It peaks above the day left alone only if what's scheduled already does, and never by more.
- Each offer, of either kind, has the forecast for its own calls, and is accepted if taken at once.

It's only tested that the plans are good, and that a new one adds little to a shortfall. If the desk
finds none that passes, it offers to drop all of the calls to come, whatever that leaves short. When
a call that has begun would top the day left alone, the desk looks for other releases or calls that
wouldn't. That's only tested too. There aren't always any, and it can miss by a few MW.

**The desk can choose any release that you could still set by hand** for a call that has begun. That
includes putting off one that's due now, even after "Release now", and it stays one call. This is
only tested. A call that it starts itself is planned for half an hour at least.

**That's no promise about the real day.** The forecast can be wrong, and plans keep no extra margin
under the day left alone. In the tests, following the desk seldom raises the real peak, but it can.
On Wednesday, let the desk replan, lose 15 MW and press Meter outage at 1:00 PM, then press
Thunderstorm at 3:50 PM. The forecast runs low, and the rebound makes a real second peak, of 723.1
MW against 720.3. REVIEWS.md has a day with no outage, where the gap is 6 MW.

**An offer says what it would change.** Once the day has any call, the picked offer lists each call
that's new, canceled or moved, with its times. If a group both loses a call and gains one, that's a
move, and those that start closest together are paired first. A plan that does nothing but cancel is
titled "Cancel calls". It's proved that:

- A group's changes name every call that it would lose or gain, and none that stays as it is.
- Scheduling one of the desk's plans gives the day exactly that plan's calls.

Which calls are paired as a move, and the title, are only tested.

**Calls can't touch the day left alone.** It's proved that its homes are never called, that it has
the same weather and loses the same readings as yours, and that what happens in it doesn't depend on
your calls. Its forecast does, slightly, since both days use the correction that's learned from your
meters. In the tests, calling everyone moves that forecast by less than 1.5 MW.

**Firm power is never taken back, and is delivered and billed exactly once.** It's proved that:

- The line never carries more than 40 MW.
- A purchase is refused if it would overfill the line, change an hour that has closed, or change a
  rush other than this step's, and never otherwise. Nothing but buying changes a purchase.
- Each block flows once in every step that it was bought for, and in no other. Your day's supply is
  the town's own plus that flow, and the bill is for just that flow, at the price it was bought at.
- A purchase counts as firm once it can no longer be changed, and not before.

The reason that's given for a refusal, the day's MWh and how much of it was needed are only tested.
So is that bought power counts in each of your margins, and in none of the day left alone's.

**Buying changes nothing else.** It's proved that two days that differ only in their purchases
always have the same calls, readings, homes and forecasts, which are all that a saving goes by. They
get the same plans from the desk, and their days left alone have the same figures at midnight.

**Taking the advice makes just the changes that it listed.** It's proved that:

- The advice lists every purchase that it would change, with its old and new blocks, and no other.
  Taking it is never refused, and leaves exactly those purchases.
- By the forecast for the scheduled calls, it leaves 5 MW spare or a full line in the coming ten
  minutes and all through each open hour, and wouldn't with a block less.
- There's advice whenever it would change something, and never otherwise.

That "Let the desk buy power" takes the advice after every change is only tested. The forecast can
be wrong, and an hour that has closed is only topped up ten minutes at a time, so a shortfall can
show in the forecast while the desk is buying.

**One press of Undo takes back one change at most.** It's proved that:

- It uses up the latest recorded change and no other.
- A change that's undone at once leaves exactly the calls, or the purchases, that there were.
- However late it is, each purchase that the change touched goes back unless it's firm.
- It never splits a call, or gives one a release that nobody scheduled. Each call that it leaves is
  one that the group has, or had before the change, or else the rest of one that never began.
- A call that's under way gets back a release that the change moved, if that hasn't passed, unless
  all of its group's calls stay as they are. Any other stays whole.
- It drops only calls within those that the change made, brings back only those that it took off,
  and alters only the purchases that it did. The time, the trouble, past calls and firm power all
  stay as they are.

It's only tested that each of your changes is recorded once, that the right ones are forgotten, and
that the desk's purchases follow the calls back. So is that a late Undo puts calls back at all, and
what it says is still running.

Everything else is only tested: the weather, how good the forecast is, and all that's drawn.

    stet prove --thorough
    stet test --thorough --scripts

## The model

The numbers are invented, and it's no guide to a real grid. Each group is simulated by twelve homes.
The forecast is a Kalman filter on one unknown, how much hotter the town behaves than was expected.
It gives new readings more weight during a storm, and for an hour after.
When demand passes supply the shortfall is reported, but nobody's power is cut.

## The code

- site/src/model/ has the rules and the simulation, with no vars or views. Start with home.stet,
  schedule.stet, meters.stet and savings.stet, which hold the four rules, and then day.stet.
  purchases.stet has the line, buyer.stet the advice on it, and history.stet Undo.
- desk.stet, offer.stet and cursor.stet in site/src/ hold the page's state.
- site/src/views/ draws it.

The page uses Stet's look, icons, data tables, dialogs, menus, tabs, toasts and shortcuts. Stet has
no part for charts. Four parts that might have fitted were left out. widgets/range_slider can't
draw a new call, move a whole one or hold two in a lane. widgets/tooltips is tied to an element, and
the chart's readout has to follow a time. extra/data_table isn't used for the changes that an offer
or the advice lists, which are a few short lines in a narrow panel, with no headings and nothing to
sort. extra/undo swaps in a whole earlier value, so it can't keep the past and firm power, or forget
the changes to calls alone.
