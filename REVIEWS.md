# Reviews

## 2027-01-09, at a7b3172

I played the released page in Chromium, by mouse, keys and touch, from 320 to 1920 px wide. That
included about 2,100 random drags and 1,000 changes undone at once, over 218 days. No lane moved
during a drag, and every one of those changes came back. I also tried late Undos, two fingers, Help
during a drag, and U with the focus in various places. On the model, I ran about 9,800 days on
autopilot with random trouble, and asked for plans on 5,000 random days. Nothing panicked, and no
plan went round in circles or made a forecast shortfall much worse.

### Bugs

**1. A late Undo can split a call in two, and so call a group again.** On Monday at 1:00 PM, drag
Bluebonnet from 5:00 to 6:00 PM. Schedule the staggered plan, which moves that call to 4:20–6:50. Go
on to 4:30 PM, and press Undo twice. The first press leaves Bluebonnet as it is, and says why.

- *Right:* undoing "calling Bluebonnet" shouldn't add a call. The ticket puts the calls back as they
  were, which was none, and README.md says that a late Undo puts back what it still can. Releasing
  the group at 4:30 would do, or else leaving its one call alone.
- *Seen:* Bluebonnet has 4:20–5:00 and 6:00–6:50. Nobody scheduled that release or that second
  start, and it uses the last of the group's two calls. The forecast goes from 24 MW short to 42.
  The message calls both "what it's too late to change", though the form still offers Release now
  and Cancel. Undo is then disabled, and the second call goes ahead at 6:00.

**2. Undo moves out from under the pointer, so the next click misses.** In a window of 1366 × 768 or
1280 × 720, on Monday, press "Take the advice" and "Schedule this plan". With the page scrolled to
the top, click the middle of Undo twice without moving the mouse.

- *Right:* "Pressing it again goes further back", so there are no calls and the bill is $0. That's
  what happens at 1440 × 900.
- *Seen:* after the first click the button is 20 px higher. The second does nothing, the first
  "Undid…" message still shows, and the bill stays at $30,000. The key U works.

### Known gaps, for the owner to decide

README.md names each of these. I tried them, and they could hurt a user.

- **A late Undo can make the second peak, with no warning and no redo.** On Monday, schedule the
  staggered plan, go on to 5:20 PM and press U. All five groups are released together, and 8 MW
  spare becomes 80 MW short. Played out, the peak is 825 MW, against 770 left alone.
- **A stray drag can't be undone once its call has begun,** if that would break the group's terms.
  Call Pecan for 5:00–7:00, drag it to 2:00–4:00, and press Undo at 2:10. It stays at 2:00–4:00.
- **Following the desk can end in a second peak, even with no outage.** On Wednesday on autopilot,
  lose 60 MW at 2:40 PM, restore it at 3:30, and press Thunderstorm at 4:00. The verdict is "The
  rebound made a second peak", of 722 MW against 716. That's twice the gap in README.md's day, which
  I also saw. It's rare: 4 of the 9,800 days had a higher peak than when left alone.
- **Estimates can hide a shortfall of twice the 4 MW that README.md gave.** On Monday, lose 60 MW and
  press Meter outage at 1:00 PM, and Thunderstorm at 3:40. The ten minutes from 5:40 show 682 MW
  against a supply of 685, but the complete readings come to 692.4. The most that I saw hidden was
  8.5 MW, which is more than the 5 MW that the advice on buying leaves spare.
- **With no readings, demand can be shown 100 MW too high.** On Wednesday on autopilot, lose 15 MW and
  press Meter outage at 1:00 PM, and Thunderstorm at 4:40. The ten minutes from 6:00 show 702 MW,
  labeled as estimated, but the complete readings come to 599.
- **Start over ends the day without asking,** and Undo can't bring it back. It's next to Help.
