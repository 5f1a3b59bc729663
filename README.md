# The Bicycle Folds Early

This is a game in a web page. You have a train to catch, on a folding bicycle whose three latches
keep slipping. Curbs jolt them loose, and that's not all bad, since every way to the station goes
through an alley that only a bent bicycle can turn in. The best ride ends with the bicycle folding
completely just as it slides through the train's door.

It's written in Stet, and drawn in HTML and SVG.

## A first ride

You need Stet, and Node 22.15 or later. Run this in the project's folder, and open
http://127.0.0.1:8080.

    stet run --watch

1. Press Enter to choose "Ride Monday". The clock waits at 50.0. The gauges show how firmly the
   frame, stem and seat latches hold, which is 40, 75 and 100.
2. Hold ↑, and keep it down for the whole ride. After two seconds a curb calls out its jolt, "28",
   and the holds drop to 26, 61 and 86. The frame rattles, and its gauge soon says "about to go!".
3. The next curb calls out "Frame open!". The bicycle bends in the middle, and the advice begins
   "Hinged!".
4. Follow the pink dots, and begin to steer a little before each corner. Use ← in the square, → and
   then ← in the alley, ← onto the street, and → toward the station. A curb on the way calls out
   "Stem open!".
5. Ride straight at the train's door. The platform's yellow strip calls out "Seat open!", and the
   bicycle folds up and slides aboard. After a clean ride the card says "A perfect fold", with about
   30 seconds to spare and three stars. If it goes wrong, press R to start again.

## How to play

| Key | What it does |
|-|-|
| ↑ or W | Pedal |
| ← → or A D | Steer |
| ↓ or S | Brake, and then back up |
| Space | A burst of pedaling, which pulls the frame straight and shuts its latch, loosely |
| X or J | Hold to wind up a bounce, and let go to jolt the latches |
| P or Esc, R, M | Pause, start the day again, mute |

A touch screen gets buttons for these.

Bumps and crashes jolt all three latches, and harder the faster you go. Each gauge has a needle for
the next jolt. To choose when a latch goes, bounce: hold X while the ring round the bicycle fills,
and let go once the latch says "about to go!". A tight latch has to be worn loose first, so it takes
more than one. That's how a straight bicycle gets round an alley's corner.

| When this is open | What happens |
|-|-|
| The frame | The bicycle is slower, crabs sideways and turns on a coin |
| The stem | The handlebars fold in, so it's narrower and slower to steer |
| The seat | It's slower to pedal. The bag swings into line, so it's narrower once the handlebars are in |
| All three | It folds into luggage, which slides, and can be scooted. In an alley it has no room to, and stays hinged |

There are five days, and each has three stars: for catching the train, for having time to spare, and
for a [perfect fold](#the-perfect-fold). The browser keeps your stars and best times.

## What's proved, and what's only tested

Stet's prover shows that these hold for every ride, however it's ridden.

- A latch opens only when a jolt beats its hold, and only after it has rattled for half a second.
- Only bumps, crashes and bounces jolt, and a bounce has just the strength that you wound up.
- No move gets round the check for walls, and you're aboard exactly when the bicycle's whole shape
  is inside the train.
- A fold is perfect exactly when it meets its rule, no ride takes a star away, and a day's best time
  doesn't depend on the order of your rides.

The geometry under those rules is only tested. That covers finding the ground under the wheel, the
bump ahead and the alleys, whether two shapes overlap, and how hard a crash is. It's also only
tested how the bicycle handles, and that every day can be won.

The proofs don't cover the page either. So for every rule below, what's drawn, written, sounded and
saved is only tested. So is that the page passes on each key, finger and interruption, and keeps
time.

    stet prove            # proves the claims
    stet test             # checks the code and runs its tests, some of them in Chromium
    stet test --scripts   # also runs test/screens.py, which needs Python 3
    stet release          # writes the site to site/dist

## The rules

A ride moves in ticks, 120 to the second. Distances are in units of which a map's tile is 120, and
speeds are in units a second. A straight bicycle's top speed is 700.

### Latches and jolts

**A latch opens only when a jolt beats its remaining hold, and it rattles beforehand.** It rattles
once its hold is below 40, the hardest possible jolt. It opens exactly when a jolt is greater than
its hold and it has rattled for half a second, and no sooner, however hard the jolt. Any other jolt
wears its hold down by half of that jolt, rounded down, though never below 1.

All of that is proved, for every tick of any ride.

**Each latch is always open or shut.** Nothing is folded while its latch is shut, and it takes all
three open to fold into luggage. The stem and the seat never shut again. The frame shuts only when a
burst has pulled it straight, and then rattles at once.

A burst doesn't always get that far. Walls can hold the frame bent, and a latch that flies open ends
the burst and leaves the rider winded.

It's proved what may fold and when a latch may shut, and that a burst's pull makes the frame
straighter in each tick if nothing is in the way. It's only tested that Space gives that pull, how
long a burst lasts and what ends it, that an open latch lets its part fold, that luggage doesn't
form in an alley, and how each shape handles.

**Only curbs, cobbles, crashes, bounces and the yellow strip jolt,** so a lawn doesn't. A bump jolts
as the front wheel rolls onto it, forward or backward, in proportion to the speed and by 40 at most.
A curb's jolt is a 25th of the speed. While the front wheel is up, which is when the frame is bent
too far to ride, as it is in luggage, only a crash jolts. Every jolt reaches all three latches.
Bumps, crashes and bounces that share a tick make one jolt, the hardest of them.

It's proved that nothing else jolts, that rolling onto a bump from other ground gives its whole
jolt, that no bump jolts harder than that, and that a lifted wheel feels only a crash. The
proportion is proved for speeds up to 1,000, and a burst reaches 960. Finding the ground under the
wheel is only tested. So is how hard cobbles and the strip jolt, that cobbles jolt once a tile, and
that a bump and a crash make one jolt.

**A square hit on anything solid, at a speed of 400 or more, is one crash.** Its jolt is 11 at a
speed of 408, 18 at 553 and 25 at 700, whatever shape the bicycle is in and wherever the ride began.
The speed is the one that the hit's tick began with. A slower hit doesn't jolt, and nor does
scraping along a wall, glancing off one or pressing on against one.

A hit is square if it's within 0.1 radians of head on, or if it jams the bicycle between two things,
such as the door's jambs. A hit on the trailing half of a hinged frame isn't, since that half swings
aside. Further off square the jolt is never harder, and it fades to none.

It's proved that nothing slower than 400 is a crash, and that a crash leaves a speed of 180 at most.
It's only tested that a fast hit does crash, how hard it jolts, and that there's no crash from a
scrape or without a hit.

### Bouncing

**A bounce happens only when you let go, once for each wind-up, and with just the strength that you
wound up.** The strength is half the ticks wound up, rounded down, and at most 40. It comes as one
jolt in the tick after letting go, and a strength of 0 is no bounce. It's no crash, and doesn't
change the speed.

Pedaling does nothing during a wind-up. Steering, braking and backing up work, and bumps and crashes
jolt without ending it. No wind-up can begin during a burst, while the front wheel is up, or in the
60 ticks after a bounce, and a held key begins one as soon as it can. If several keys or fingers
hold it, it's let go with the last of them.

A wind-up is dropped, with no jolt and no wait, if a burst begins or the front wheel lifts, even in
the tick of letting go. Pausing, leaving the window, a canceled touch on Bounce and starting again
drop it too.

It's proved, for any ride, when a bounce comes and how strong it is. It's also proved that a wind-up
takes away only the pedals, and that a bounce neither moves the bicycle nor counts as a crash.

### Gauges and advice

**If a latch says "about to go!", a jolt of the figure shown would open it right now.** It says so
exactly when it has rattled for its half second, and the coming jolt beats its hold. During a
wind-up the coming jolt is the bounce, whatever lies ahead. At other times it's the bump in the way,
if there is one. Otherwise a latch says "tight", "rattling" or "open".

A bump is in the way if the front wheel, going straight on in the way that it's rolling, would reach
it within 900, before meeting anything solid. A bump is reached by the axle, and anything solid by
the tire. Only the first bump counts, with the jolt that it would give at the present speed. With
none in the way, the jolt gauge and the needles show what a curb would do.

It's proved when a latch is about to go, given the coming jolt. Finding the bump and its jolt is
only tested, against a slow version on every day's map.

**During a wind-up the jolt gauge reads "Bounce", the strength and "let go to jolt".** The needles
and the ring show that strength too. A bounce has its own sound and call-out, unless a crash or a
harder bump shares its tick. **While the front wheel is up, the gauge reads "Jolt", 0 and "front
wheel is up".** A bicycle that an alley keeps hinged still feels bumps, and keeps its figure.

It's proved that the gauge is given the strength during a wind-up, and 0 while the wheel is up.

**The advice says when to bounce.** "Tight corner ahead!" replaces the advice about the dots or a
rattling frame when the dots' next turn inside an alley is within 900. That's measured along the
dots from their nearest point to the hinge, or the earlier point in a tie. A straight bicycle in an
alley is told to bounce. "Back clear of the door" replaces the advice to hit the strip when the
front axle is past the strip and the speed is under 300 forward.

That advice is only tested, and the corner's warning is compared with a slow version on every map.

**Luggage whose hinge is in an alley is told to get out of it, and then burst.** Elsewhere it's told
that a burst will pull it back into a bicycle, or near the door to steer in.

It's proved that only luggage is told any of those, that it's never promised a burst's pull in an
alley, and that it's told to get out nowhere else. Finding the alleys is only tested. So is which
luggage is near the door, and that the promised burst does unfold it, all along each day's dots.

### Walls and the train

**The drawn shape is the shape that collides.** The bicycle and its rider are one list of rounded
rods, which both the picture and the walls use. Shadows, sparks, and the arrow and the ring on the
ground aren't part of it. Every move is checked for overlaps, and refused if it has one. No move is
long enough to jump anything solid.

It's proved that no ride gets round that check, that it tries every part against every solid that it
finds nearby, and that in a tick the hinge moves at most 16 and each end of a part at most 32.
Finding the nearby solids is only tested. So is whether a rod overlaps one, that nothing solid is
less than 32 thick, and that no move is refused in the open. Tests read the drawn outlines back from
the page, for the bicycle in each of its shapes and for every day's solids.

**A swerve onto the lawn by Tuesday's maze has a plain way out.** Three seconds of plain pedaling or
of plain backing up take the bicycle at least 200 away. That's only tested, on some 340 swerves.

**The camera keeps all of the bicycle on the screen and above the gauges,** though it leads the
bicycle and closes in on the door. That's only tested, in windows from 568 by 320 up, at the usual
text size.

**Boarding is decided by whether the bicycle's shape fits the door.** You're aboard exactly when
every part is past the inside of the train's wall, whatever the latches say. The train leaves
exactly when you're aboard, or when time is up and no part is across the platform's edge. A finished
ride never changes, and the door gets narrower each day.

It's proved when you're aboard and when the train leaves, that a finished ride never changes, and
that the door narrows. It's only tested that the door is the only way in, and that it lets through a
bicycle that's a little narrower than it but not one that's a little wider.

**Every way to a train has to turn inside an alley,** where no straight bicycle fits across a corner
or a crossroads. All three stars can be won on every day. All of that is only tested, and the days'
time limits were set from the rides of computer pilots.

### The perfect fold

**A fold is perfect if you board completely folded, within two seconds of the last latch letting go,
and with no crash from that tick on.** An ideal fold, as the code calls it, is the same thing. The
seconds are those on the station's clock, which slows with everything else for the last slide. Such
a ride ends "A perfect fold". Any such crash makes a complete fold "Bundled aboard", however far
from the door it was.

A bounce can open the last latch, but a fold that's bounced from a crawl isn't perfect, and with no
crash it ends "The bicycle folded early". It's from a crawl if the last latch lets go in the tick of
a bounce, and that tick began at less than 300 forward, even if a bump in the same tick was harder.

All of that is proved, with two seconds counted as 240 ticks, but the slow motion is only tested.

### Stars and best times

**A day's best time is that of your quickest perfect fold, or of your quickest catch if you have
none, whatever order you rode them in.** The day's first perfect fold replaces its best even with
less time to spare, and after that only a quicker perfect fold does. A missed train counts for
nothing. The timetable shows that time. So does the result card, which says "Your best perfect fold
is" in place of "Your best is" once the day has one.

A logbook that was saved before perfect folds outranked other rides can't tell which ride set a
day's time. It opens with the same times, and if a day has had a perfect fold, its saved time counts
as that fold's.

It's proved which ride is the best, after any rides in an empty logbook or one more in any logbook,
and that an older logbook's day keeps its time once it has been read. Reading the older text is only
tested.

**No ride takes a star away.** The second star goes by the day's quickest catch, however it ended,
so a day can have that star beside a best time that's too slow for it. A ride's own time to spare is
shown as enough for that star exactly when the ride wins it.

A ride is saved as it ends, beside whatever another tab has saved. If the browser can't save it, the
page says so. A saved logbook that can't be read, or has even one damaged entry, counts as empty,
and the next train that's caught replaces it.

It's proved that each star is given for just what it asks, and how the time is rounded. It's also
proved that entering a ride in the logbook keeps every star, adds just those that the ride earned,
and leaves the other days alone. The compiler checks that the page saves only to enter a ride or to
mute. It's only tested that a ride is entered under its own day, and that the logbook is saved and
read.

### Screens and buttons

**In a ride, every button, gauge and piece of advice is wholly on the screen and uncovered.** That
holds at font sizes from 16 to 24, from 320 by 568 upright and 568 by 320 sideways, and at 260 by
500 at size 16. On a touch screen each button is at least 40 pixels each way. To stay on the screen,
a ride's panels don't grow with the browser's text. The title, the pause screen and the result card
do, and scroll if they have to.

That's only tested, on each side of every size at which the layout changes, with each day's map and
each piece of advice.

**A tap presses one of the game's buttons exactly once, whatever other fingers are down.** Mute
leaves them holding what they held. A finger that slides more than 20 pixels, is canceled or is part
of a pinch isn't a tap. In a ride it takes two fingers to zoom or pan the page, so one that misses a
button blocks no other.

That's only tested, with emulated fingers, on Pause, Mute and every button between rides.

**The sound changes only when you ask,** by Mute or M. Space presses no button during a ride, or in
the second between its end and the result card. On the card, a fresh Space presses the button that
has the focus. All of that is only tested.

## Limits

- Stet's pages are experimental, and this one has only been tried in Chromium, and not on a real
  phone. The sounds were tested but not listened to, and the notice of a failed save was only tried
  by hand.
- The bicycle can jam, and starting the day again is the way out. A hinged frame can hook itself on
  a tree or a post near a wall. Steering while backing up may free it, but nothing promises that.
- A part of the bicycle can clip a corner between two ticks.
- A slanting hit on the very edge of being a crash may give a jolt of 11 or nothing.
- The gauges look along one line, so they can't know that you'll turn, and they foretell no crash.
- The warning of a tight corner is measured along the dots, so it can mislead a rider who has left
  them.
- P, R and M go by their letter and not by their place, so a layout without them can't use them.
- The title can scroll sideways on the narrowest screens.
- Forced colors, as in a high-contrast theme, hide the gauges' bars. The figures and words stay.
- The notice of a failed save covers part of the dashboard until it's dismissed, and its button
  doesn't take a second finger.
- An older version of the game forgets perfect folds' own times when it saves the logbook.

## The code

The game is in site/src.

- rules/ has the rules, with no vars or views. Start with latch.stet, bike.stet and ride.stet.
  forecast.stet feeds the gauges, advice.stet chooses the advice, and clock.stet has the ticks and
  writes times.
- Most claims stand in the function that they're about. Those about one tick of a ride are in
  rules/ride_claims.stet, and those about whole rides are in rules/watcher.stet. The page runs
  neither file.
- maps/ has a text file for each day, in the tiles of rules/tiles.stet.
- game.stet has the state and the loop, and the files beside it have the input, sound and saving.
  A button that's pressed, and not held, has to be a `Button` from touch.stet.
- scene/ draws the town, and panels/ draws what's on top of it.

A .tests file stands beside the code that it tests, or is named for its subject, as
rules/crashes.tests is. The rules' tests share the helpers in rules/helpers/, and the page's share
playing.tests. The keys are tested in keyboard.tests, and the dashboard's layout in
panels/layout.tests. test/screens.py, at the project's top, tries the layout with larger text, which
a Stet test can't set.

watcher.stet, the spec functions and the tests' slow versions may look like copies of the code that
they check. Keep them apart from it, or one slip would change both.

The page uses Stet's look, icons, dialogs and shortcuts. It leaves out extra/data_table, since the
timetable is five buttons with nothing to sort or select; widgets/toasts, since the advice stays up
for as long as it applies; and extra/zoomable, since the camera follows the bicycle by itself.
