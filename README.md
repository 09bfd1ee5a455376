# Heat Wave Peak Desk

This page is a forecaster's console at an invented Texas utility, on a day when the air conditioners
are about to outrun the supply. You can ask eight groups of volunteers to ease their cooling, which
is a *call*. But their houses warm up, and draw extra power afterward, which is the *rebound*. If
you release them together, the rebound is worse than the peak that you were avoiding.

## A first day

The page is written in Stet, and runs in the browser with no server. Start it with this command, and
open http://127.0.0.1:8080.

    stet run --watch

1. Monday opens at 1:00 PM, and the desk says "You'll be 17 MW short at 5:20 PM".
2. The staggered plan is already picked, so press "Schedule this plan". Five calls appear in the
   groups' lanes, under the chart.
3. Press "+1 hour" until midnight. The report says "You kept the lights on", with a peak of 737 MW
   against 770 MW on the day left alone.

The *day left alone* is an identical day that runs beside yours, with nobody called and nothing
bought. Both go forward in *steps* of ten minutes.

## Using it

- **Pick a plan.** The desk offers staggered starts and releases, beside calling everyone at once.
  Schedule one, or let the desk replan by itself.
- **Press Play.** Each step's meter readings correct the forecast. Offers and advice are put away
  while the day plays, so that they can't change as you reach for them. Pause to get new ones.
- **Call groups yourself.** Drag in a group's lane to draw, move or stretch a call, or pick its name
  for a form that does the same. Either one turns off the desk's replanning.
- **Make trouble** with a thunderstorm, a lost generator, or an outage of the meters' radio.
- **Buy power** when the volunteers aren't enough. You can do that by hand, take the desk's advice,
  or let the desk buy it.
- **Undo** a change to calls or purchases, with the button by the lanes or the key U.
- **Compare the two days.** Point at the chart to read both, and to see the houses at that time.
- **Try another day.** There are three.

A press in a lane is a tap, which changes nothing, until it has moved 8 px sideways, or 4 px with a
mouse. After that it's a drag, even if it comes back. The lanes stay still during a drag, while the
chart's height takes up any change in the words above them.

## Limits

**It's a toy.** The numbers are invented, and it's no guide to a real grid. When demand passes
supply the shortfall is reported, but nobody's power is cut.

**The page keeps nothing.** A reload, "Start over" or picking another day ends the day without
asking.

**It has only been tried in Chromium,** and Stet's pages are experimental.

**Following the desk can still make a second peak.** The forecast can be wrong, and plans keep no
extra margin under the day left alone. It's rare in the tests, but it happens on these two
Wednesdays, with the desk replanning from the start:

- Lose 15 MW and press "Meter outage" at 1:00 PM, and press "Thunderstorm" at 3:50. The forecast
  runs low, and the town really peaks at 723.1 MW against 720.3.
- It needs no outage. Lose 60 MW at 2:40, restore it at 3:30, and press "Thunderstorm" at 4:00. The
  verdict is "The rebound made a second peak", with 722 MW against 716.

**A call that has begun may already have made a second peak.** There isn't always a release or
another call that would prevent it, and the desk can miss by a few MW.

**Replanning can turn a covered day short,** since it goes on as if nothing were bought. On Monday,
schedule the staggered plan. At 3:30 lose 15 MW and 30 MW, and take the advice, which leaves 2 MW
spare. If you then let the desk replan, the forecast is 9 MW short at 8:00 PM, with the same bill.

**The town can run short while the desk is buying.** An hour that has closed is only topped up one
step at a time, so the forecast can show a shortfall. In a meter outage there can be a real one
while the line has room. On Monday at 1:00 PM, let the desk buy power, and press "Meter outage" and
"Thunderstorm". The step from 3:30 is 4.8 MW short, with nothing bought for it.

**Estimates can show a shortfall that wasn't there, or hide a real one until midnight.** They have
hidden as much as 8.5 MW. In the tests of a storm and an outage together, demand is within 2% of the
truth, except in a step with no readings. There it's held while the storm lowers the real demand,
and it has been nearly 19% too high, so it can drop when a meter comes back. Even complete readings
can differ a little from what the town really drew.

**Demand can still drop falsely,** since a few readings can't settle the true figure. That happens
when:

- A real reading replaces its own estimate, which was too high.
- A meter that reported both times fell, though the rest of the town didn't.
- The step before had no readings at all, so that the first meter back sets every estimate.
- The thermostats and the weather forecast miss a rise, as in the steam after a storm, and a meter
  comes back under its estimate.

**Your calls slightly move the forecast for the day left alone,** since both days use the correction
that's learned from your meters. In the tests, calling everyone moves it by less than 1.5 MW.

**Undo has no redo, and its button can be hard to press twice.** In a window of 1280 × 720, it can
move from under the pointer after a press. On a phone, its message can cover part of it.

## The rules, and what's proved

A rule is proved only where it says so below, and every other rule is only tested. The proofs are
about the simulation in site/src/model/, and don't rule out its stopping with an error.

The page itself is only tested. That covers how it turns a tap, a drag or a form into calls, the
reason that it gives for a refusal, all that it draws and says, and that the plan or advice that it
lists is the one that it takes. The weather, and how good the forecast is, are only tested too.

### Calls

No group is called beyond its agreed hours or number of events. "Hours" is taken to mean both a
window and a total, and a group also rests for an hour between calls. It's proved that:

- Every schedule keeps all of those terms.
- A change, or a whole plan, is refused if it would break one or alter the past, and never
  otherwise. So a call that has begun can be cut short, but not taken back.
- A change that's accepted is kept as it was given, and touches nothing else.
- Homes are called exactly when their own group's schedule says, in the day and in its forecast.
- The homes of the day left alone are never called. It has the same weather and loses the same
  readings as your day, and what happens in it doesn't depend on your calls.

A release that's due now can still be put off, even after "Release now", and it stays one call. The
group's form marks that call as "Over", but still has "Release at" for it.

### Comfort

A home that reaches its comfort limit resumes cooling, and sits out the rest of that call. The
proofs rest on the model's air conditioners being big enough for the hottest day that it allows.
It's proved that:

- No home is ever above the limit that its group agreed to, and one at its limit is cooler a step
  later.
- A home that has resumed, or isn't called, cools at full power until it's back at its setpoint.
- No cooling is free. A home warms by all the heat that leaks in, less what it drew power for.

### Savings

Reported savings always include the rebound, and don't go by the meters at all. It's proved that:

- A group's saving is all that it would have drawn, less all that it drew, less the rebound that's
  still to come. The town's is the sum of the groups'.
- A warmer home takes in less heat, and the cooling that this avoids is all that it saves. That's
  never negative in any step, so no later rebound takes a home's saving back.
- The peak reported for a day is the highest of its steps, and every step that's short is counted.

It's only tested that a whole day's saving isn't taken back once the homes are added up and rounded.

### Missing readings

Missing readings are estimated and labeled, and never treated as a fall in demand. It's proved that:

- Every gap gets an estimate that's marked as one, and demand includes it. A step counts as measured
  only if all of it was, and otherwise as partly or wholly estimated.
- If any meter reports, a silent district rises or falls by the same share as the reports did,
  rounded up to a kilowatt. Apart from the hold that comes next, demand then can't rise unless a
  district reports more than its last figure.
- When the thermostats and the weather forecast suggest that demand is rising, a silent district is
  held from falling, unless a meter that reported both times fell, or the step before had no
  readings.
- If no meter reports, demand rises as the thermostats and the weather forecast suggest, and
  otherwise holds. No district's figure falls then, even as a storm cools the town.
- Demand can't fall unless a district reports less than its last figure. That last figure may itself
  have been an estimate.
- The forecast is corrected by real readings, and never by estimates. When every meter is silent,
  the correction stays where it was.

What the thermostats and the forecast suggest is only tested, and so is how close the estimates
come.

### The verdict

Meters keep their readings, and the lost ones come in at midnight. The report's headline, its
comparison of the peaks, and each day's peak, time short and tightest margin go by those complete
readings. Under them it keeps the peak and tightest margin that the desk showed, each with its own
step's label. The rest of the page keeps its labeled estimates, even after midnight. It's proved
that:

- Two days with the same calls, purchases, weather and supply stay alike from step to step, and have
  the same figures at midnight, whichever readings each of them lost. Lost readings can still change
  what the desk calls or buys.
- Those figures are given at midnight and never before.

It's only tested that a late reading is just what its meter would have reported, that the readings
are added up rightly, and that the right headline is chosen. No forecast, plan or estimate uses a
late reading or the weather that's really coming, but that isn't proved.

### The desk's plans

The desk's staggered plan adds no second peak to its forecast, even if that leaves more of a
shortfall. "Everyone at once" isn't held to this. Each staggered plan is checked before it's
offered, and it's proved that:

- Its forecast peak, from now on, is no higher than it would be if no more calls began.
- If the calls that are already scheduled fail that check, the desk offers a plan that passes.
- It peaks above the day left alone only if what's scheduled already does, and never by more.
- Each offer, of either kind, has the forecast for its own calls. If you schedule it at once, it's
  accepted, and the day gets exactly those calls.
- The changes that an offer lists for a group name every call that it would lose or gain, and none
  that stays as it is.

The rest is only tested:

- The plans are good, and a new one adds little to a shortfall. If the desk finds none that passes,
  it offers to drop all of the calls to come, whatever that leaves short.
- When a call that has begun would top the day left alone, the desk looks for other releases or
  calls that wouldn't.
- For a call that has begun, the desk can choose any release that you could still set by hand. A
  call that it starts itself is planned for half an hour at least.
- An offer's count of calls and its saving are both for the whole day.
- Once the day has any call, the picked offer lists each call that's new, canceled or moved, with
  its times. If a group both loses a call and gains one, that's a move, and those that start closest
  together are paired first. A plan that does nothing but cancel is titled "Cancel calls".

### Buying power

A neighbor sells blocks of 5 MW, over one line, in two ways:

- An *order* costs $600 a MWh, and is for a whole hour that starts from 2 PM to 11 PM. It's open,
  and can be changed for free, until half an hour before, so at 4:30 for 5 PM.
- A *rush* costs $3,000 a MWh, and flows from now to the end of the hour under way, on top of what's
  flowing. It's open, and can be taken back, until the clock moves.

After that a purchase is *firm*, and is paid for in full. It's proved that:

- The line never carries more than 40 MW.
- A purchase is refused if it would overfill the line or change what isn't open, and never
  otherwise. Nothing but buying changes a purchase.
- Each block flows once in every step that it was bought for, and in no other. Your day's supply is
  the town's own plus that flow, and the bill is for just that flow, at the price it was bought at.
- A purchase counts as firm once it can no longer be changed, and not before.
- Buying changes nothing else, so it isn't a saving. Two days that differ only in their purchases
  always have the same calls, readings, homes and forecasts, which are all that a saving goes by.
  They get the same plans from the desk, and their days left alone have the same figures at
  midnight.

The rest is only tested:

- Bought power counts in every margin of your day, and in none of the day left alone's. It doesn't
  excuse a second peak.
- At midnight the report gives the MWh that you bought, and how much of that was needed. In each
  step, that's the demand above the town's own supply, up to what was bought, by the complete
  readings.

### The advice on buying

The advice goes by the forecast for the calls that are scheduled, and not by an offer or a drag.
It's proved that:

- It's the fewest blocks that leave 5 MW spare, or else a full line. It rushes for the coming step,
  and orders for each open hour's tightest step.
- It lists every purchase that it would change, with its old and new blocks, and no other. Taking it
  is never refused, and leaves exactly those purchases.
- There's advice whenever it would change something, and never otherwise.

It's only tested that "Let the desk buy power" keeps your purchases equal to the advice, after any
replanning or Undo. Changing a purchase by hand turns that switch off. A change that's refused
doesn't, and nor does a call.

### Undo

A *change* is one thing that you do: a finished drag, an edit in a group's form, "Cancel calls to
come", scheduling an offer, setting an order, a press of Rush or Take back, or taking the advice.
What's refused, abandoned or alters nothing isn't one, and nor is what the desk does. These rules
are only tested:

- All that you do in one field is one change, by keys or mouse, until you leave it or close the
  form. A field is an hour's order, or "Release at", and the figures follow each key. If it ends
  where it began, it's no change, and a switch that it had turned off is on again.
- Undo says what it undid, and goes as far back as the day's first change. Holding U down is one
  press.
- It pauses the clock, ends any drag, and leaves both switches alone.
- The clock and trouble forget no change. Turning on the desk's replanning forgets your changes to
  calls, turning on its buying forgets those to purchases, and starting a day forgets them all.

The rules on calls and purchases come first, so a late Undo puts back only what it still can. It's
proved that:

- Each press uses up your latest change and no other, even if none of it can be undone.
- A change that's undone at once leaves exactly the calls, or the purchases, that there were.
- However late it is, each purchase that the change touched goes back unless it's firm.
- It drops only calls within those that the change made, brings back only those that it took off,
  and alters only the purchases that it did. The time, the trouble, past calls and firm power all
  stay as they are.
- It never splits a call, or gives one a release that nobody scheduled. Each call that it leaves is
  one that the group has, or had before the change, or else the rest of one that never began.
- A call that's under way, and had the same start before the change, gets its old release back,
  unless that has passed or all of its group's calls stay as they are. Any other stays whole.

The rest of a late Undo is only tested:

- Calls to come go back. One that the change canceled, and that would have begun, starts now. One
  that it moved or cut short doesn't come back if it overlaps a call that stays.
- If going back would break a group's terms, all of that group's calls stay as they are.
- The message says what's left. It names each call that it had to leave running, and says that
  "Release now" ends it.

## The code

    stet prove --thorough              # proves the claims
    stet test --thorough --scripts     # runs the tests
    stet release                       # writes the site to site/dist

The rules and the simulation are in site/src/model/, which has no vars or views.

- Start with schedule.stet, home.stet, savings.stet and meters.stet, which hold the four rules of
  SPEC.md. In schedule.stet, `Stage` says where a call stands against the clock. In meters.stet,
  `Survey.next` fills in the missing readings.
- day.stet runs the two days side by side. Its parts in day/ take them through a step, reckon up at
  midnight, and prove what lost readings, calls and purchases can't change.
- block.stet simulates each group by twelve homes, and town.stet has everyone else and the meters.
- outlook.stet is the forecast. correction.stet corrects it with a Kalman filter on one unknown,
  which is how much hotter the town behaves than was expected. That gives new readings more weight
  during a storm, and for an hour after.
- planner.stet searches for a plan, proposal.stet checks it, and difference.stet lists what it would
  do to the calls.
- purchases.stet has the line, and buyer.stet has the advice on it.
- history.stet keeps your changes, and its parts in history/ undo them.

The page's state is in site/src/. desk.stet has the day, the clock and the two switches, and every
change of yours goes through its `record`. offer.stet has the plans on offer, dragging.stet has the
pointer in a lane, and cursor.stet has the time that's pointed at. app.stet lays out the page, and
site/src/views/ draws its parts.

Tests are beside the files that they test, and share model/helpers.tests and page_helpers.tests. A
claim, a spec function or a test's plain model may look like a copy of the code that it checks. Keep
them apart, since one slip would otherwise change both.

The page uses Stet's look, icons, data tables, dialogs, menus, tabs, toasts and shortcuts. Stet has
no part for charts. Four parts that might have fitted were left out:

- widgets/range_slider can't draw a new call, move a whole one or hold two in a lane.
- widgets/tooltips is tied to an element, and the chart's readout has to follow a time.
- extra/data_table isn't used for the changes that an offer or the advice lists. Those are a few
  short lines in a narrow panel, with no headings and nothing to sort.
- extra/undo swaps in a whole earlier value, so it can't keep the past and firm power, or forget the
  changes to calls alone.
