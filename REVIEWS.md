# Reviews

Since these were written, all four of the second review's bugs have been fixed, and so have the first
review's bug 1 and its first known gap. Its bug 2, where Undo moves from under the pointer, is open.

## 2027-01-09, at a7b3172

I played the released page in Chromium, by mouse, keys and touch, from 320 to 1920 px wide. That
included about 2,100 random drags and 1,000 changes undone at once, over 218 days. No lane moved
during a drag, and every one of those changes came back. I also tried late Undos, two fingers, Help
during a drag, and U with the focus in various places. On the model, I ran about 9,800 days on
autopilot with random trouble, and asked for plans on 5,000 random days. Nothing panicked, and no
plan went round in circles or made a forecast shortfall much worse.

### Bugs

**1. A late Undo can split a call in two, and so call a group again.** On Monday at 1:00 PM, drag
Bluebonnet from 5:00 to 6:00 PM. Schedule the staggered plan, which moves that call to 4:20–6:50. Go
on to 4:30 PM, and press Undo twice. The first press leaves Bluebonnet as it is, and says why.

- *Right:* undoing "calling Bluebonnet" shouldn't add a call. The ticket puts the calls back as they
  were, which was none, and README.md says that a late Undo puts back what it still can. Releasing
  the group at 4:30 would do, or else leaving its one call alone.
- *Seen:* Bluebonnet has 4:20–5:00 and 6:00–6:50. Nobody scheduled that release or that second
  start, and it uses the last of the group's two calls. The forecast goes from 24 MW short to 42.
  The message calls both "what it's too late to change", though the form still offers Release now
  and Cancel. Undo is then disabled, and the second call goes ahead at 6:00.

**2. Undo moves out from under the pointer, so the next click misses.** In a window of 1366 × 768 or
1280 × 720, on Monday, press "Take the advice" and "Schedule this plan". With the page scrolled to
the top, click the middle of Undo twice without moving the mouse.

- *Right:* "Pressing it again goes further back", so there are no calls and the bill is $0. That's
  what happens at 1440 × 900.
- *Seen:* after the first click the button is 20 px higher. The second does nothing, the first
  "Undid…" message still shows, and the bill stays at $30,000. The key U works.

### Known gaps, for the owner to decide

README.md names each of these. I tried them, and they could hurt a user.

- **A late Undo can make the second peak, with no warning and no redo.** On Monday, schedule the
  staggered plan, go on to 5:20 PM and press U. All five groups are released together, and 8 MW
  spare becomes 80 MW short. Played out, the peak is 825 MW, against 770 left alone.
- **A stray drag can't be undone once its call has begun,** if that would break the group's terms.
  Call Pecan for 5:00–7:00, drag it to 2:00–4:00, and press Undo at 2:10. It stays at 2:00–4:00.
- **Following the desk can end in a second peak, even with no outage.** On Wednesday on autopilot,
  lose 60 MW at 2:40 PM, restore it at 3:30, and press Thunderstorm at 4:00. The verdict is "The
  rebound made a second peak", of 722 MW against 716. That's twice the gap in README.md's day, which
  I also saw. It's rare: 4 of the 9,800 days had a higher peak than when left alone.
- **Estimates can hide a shortfall of twice the 4 MW that README.md gave.** On Monday, lose 60 MW and
  press Meter outage at 1:00 PM, and Thunderstorm at 3:40. The ten minutes from 5:40 show 682 MW
  against a supply of 685, but the complete readings come to 692.4. The most that I saw hidden was
  8.5 MW, which is more than the 5 MW that the advice on buying leaves spare.
- **With no readings, demand can be shown 100 MW too high.** On Wednesday on autopilot, lose 15 MW and
  press Meter outage at 1:00 PM, and Thunderstorm at 4:40. The ten minutes from 6:00 show 702 MW,
  labeled as estimated, but the complete readings come to 599.
- **Start over ends the day without asking,** and Undo can't bring it back. It's next to Help.

## 2027-01-09, second review, at e30f76c

The code hasn't changed since the review above, so its bugs and gaps still stand. I looked at what
it didn't: how good the plans are, calls and purchases together, false falls in demand, taps, and
the forms by keyboard. I played every case below on the released page, in Chromium, and took the
complete readings for single steps and districts from the model.

On the model, I tried every single new or moved call against the desk's plan in 501 shortfalls,
replanned after buying in about 3,500 situations, and compared about 4,000 days with their complete
readings. On the page, I made about 5,300 random moves over 41 days. The bill, the firm part, the
groups' terms, the ledger and the tables always added up, and nothing panicked.

### Bugs

**1. The desk won't put off a release that's due now, and says there's no better plan.** On
Wednesday at 1:00 PM, schedule the staggered plan, which calls Bluebonnet for 4:20–6:20. Go on to
6:20 PM, lose 60 MW, and schedule the plan that's offered.

- *Right:* keep Bluebonnet eased. It has an hour left, its rebound hasn't begun, and its form still
  offers later releases. Move that release to 6:30 by hand, and the desk itself then offers
  4:20–7:20, with 11 MW spare. That day ends in "You kept the lights on", with nothing bought.
- *Seen:* the offer leaves Bluebonnet's release at 6:20, and is 12 MW short. Once it's scheduled,
  the page says "The desk can't find a clearly better plan within what the volunteers agreed to."
  The day ends in "The town ran short", for 20 min. The same happens on autopilot, and with both
  switches on, the desk rushes $40,000 of power. Lose the generator at 6:10, and it does hold
  Bluebonnet.

It shows at other releases too. Lose the 60 MW at 7:00 PM, when Pecan is due, and the desk's plan
ends 10 MW short, on a day that's never short when left alone.

**2. Missing readings can be shown as a fall in demand, while every district is rising.** On
Wednesday, press Meter outage at 1:00 PM and Thunderstorm at 2:20. Read "Demand now" and the Meters
tab at 3:50 PM, and again at 4:00.

- *Right:* no fall. SPEC.md says that missing readings are "never treated as a fall in demand", and
  Help says so too. By the complete readings all ten districts rose, from 559.4 to 563.0 MW in all.
- *Seen:* demand falls from 561 to 556 MW, labeled as estimated. The only meter that reports is
  Downtown's, whose real load rose from 72.4 to 72.7 MW, but had been estimated at 73.4. All nine
  silent districts are lowered, even College Hill, from a measured 55.6 to 55.1 when it drew 56.1.
  So the fall doesn't correct an estimate that was too high. It ends 7 MW under the truth.

README.md's "That last figure may itself have been an estimate" allows this, but SPEC.md doesn't.

**3. On a phone, a tap in a lane can change a call and turn off the desk's replanning.** On a touch
screen 390 px wide, on Monday, let the desk replan. Tap Live Oak's lane at 5:00 PM, with the finger
slipping 2 px to the right. I used Chromium's emulated touch, and it still counts that as a click.

- *Right:* nothing changes, as with a tap that's perfectly still. A tap isn't a finished drag.
- *Seen:* Live Oak is called for 5:00–5:10, and the switch goes off, out of sight and with no
  message. The same tap on Pecan's call moves it from 4:00–7:10 to 4:10–7:20. Undo puts the calls
  back, but not the switch. Lose 15 MW at 3:00 PM after that, and play on with no new plan. The town
  is short for 2 h 30 min, against 10 min without the tap.

**4. An order that's set by keyboard is several changes, so Undo leaves one that she never chose.**
On Monday, press "Order or rush", Tab to the 5 PM hour, and type 35. Press Done, and then Undo.

- *Right:* the bill is $0. The ticket counts "setting an order" as one change.
- *Seen:* 30 MW stays on order, for $18,000, though the message does say so. Going from 0 to 30 MW
  with the arrow keys, Undo leaves 25. "Release at" in a group's form does the same.

### Known gaps, for the owner to decide

README.md names both of these. I tried them, and they could hurt a user.

- **Planning "as if nothing were bought" can turn a covered day into a short one.** On Monday,
  schedule the staggered plan. At 3:30 PM lose 15 and 30 MW, and take the advice, for $156,000.
  Left like that, the day is never short. Turn on the desk's replanning, with its buying off, and 2
  MW spare becomes 9 MW short at 8:00 PM. The headline says so, and the day ends in "The town ran
  short". Replanning made a covered forecast short in 37 of the 3,500 situations, by up to 19 MW.
- **With the desk buying, the town can run short while the line has room.** On Monday at 1:00 PM,
  let the desk buy power, and press Meter outage and Thunderstorm. The ten minutes from 3:30 are 4.8
  MW short by the complete readings, with nothing bought for them. That happened on 69 of 1,056
  days, and never without an outage.
