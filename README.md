# The Bicycle Folds Early

A game in a web page. You have a train to catch, on a folding bicycle whose latches keep slipping.
Curbs jolt them loose, and that's not all bad, since every way to the station goes through an alley
that only a bent bicycle can turn in. The ideal run ends with the bicycle folding completely just as
it slides through the train's door.

It's written in Stet, and drawn in HTML and SVG. Stet's pages are experimental, and this one has
only been tried in Chromium.

    stet run --watch    # serves it at http://127.0.0.1:8080, with Node 22.15 or later
    stet test           # checks the code and runs its tests
    stet prove          # proves its claims
    stet release        # writes the site to site/dist

## How to play

| Key | |
|-|-|
| ↑ or W | Pedal |
| ← → or A D | Steer |
| ↓ or S | Brake, and then back up |
| Space | A burst of pedaling, which pulls the frame straight and shuts its latch, loosely |
| X or J | Hold to wind up a bounce, and let go to jolt the latches |
| P or Esc, R, M | Pause, start the day again, mute |

A touch screen gets buttons. Follow the pink dots, and begin to steer a little before a tight corner.

Curbs, cobbles, crashes and the platform's yellow strip all jolt the bicycle, and harder the faster
it's going, forward or backward. Luggage has its front wheel up, so only a crash jolts that. The
gauges show each latch's hold, with a needle for the next bump in the way that it's rolling. They
look along one line, so they can't know that you'll turn, and they foretell no crash.

A crash takes a speed of 400, where a straight bicycle's top speed is 700, so a slow bump doesn't
jolt. Nor does scraping along a wall, glancing off one or pressing on against one.

To choose when a latch goes, bounce. Hold X, J or the Bounce button while the ring round the bicycle
fills, and let go once the latch says "about to go!". You can't pedal meanwhile, and all three
latches take the jolt. A tight latch has to be worn loose first, so it takes more than one. That's
how a straight bicycle gets round an alley's corner. The warning of a tight corner is measured along
the pink dots, so it can mislead a rider who has left them.

| When this is open | |
|-|-|
| The frame | The bicycle is slower, crabs sideways and turns on a coin |
| The stem | The handlebars fold in, so it's narrower and slower to steer |
| The seat | It's slower to pedal. The bag swings into line, so it's narrower once the handlebars are in |
| All three | It folds into luggage, which slides, and can be scooted. In an alley it has no room to, and stays hinged |

There are five days, and the door gets narrower through the week. Each day has three stars: for
catching the train, for having time to spare, and for an ideal fold. That means boarding completely
folded, within two seconds of the last latch letting go, and with no crash from then on. A bounce
can open that latch, but not from a crawl. The seconds are those on the station's clock, which slows
with everything else for the last slide. The browser keeps your stars and best times. A day's best
is your quickest perfect fold, or your quickest catch until you have one.

## The rules

**A latch opens only when a jolt beats its remaining hold, and it rattles beforehand.** This is
proved for every tick of a ride, and again for whole rides on any day, by a watcher that keeps its
own count. A latch rattles once its hold is below the hardest possible jolt, and opens exactly when
a jolt is greater than its hold and it has rattled for half a second. No jolt opens it sooner,
however hard. Any other jolt wears its hold down by half of that jolt, rounded down, though never
below 1. That each rattle is seen and sounded, and that the page runs 120 ticks a second, are only
tested.

**Only curbs, cobbles, crashes, bounces and the yellow strip jolt.** It's proved that any jolt but a
crash's or a bounce's comes from the front wheel crossing a curb, meeting a cobble or rolling onto
the strip, so a lawn gives none. It's also proved that rolling onto one of those from other ground
gives its whole jolt, forward or backward, unless the bicycle crashes or bounces harder in that
tick, or is folding into luggage. That jolt is in proportion to the speed, up to a jolt of 40, and a
curb's is a 25th of it. No bump is harder than that, even from one cobble to the next. The
proportion is proved for speeds up to 1,000, where a burst reaches 960. Finding the ground under the
wheel, how hard cobbles and the strip jolt, that cobbles jolt once a tile, and that there's no crash
without a hit, are only tested.

**A bounce happens only when you let go, once for each wind-up, and with just the strength that you
wound up.** That's half the ticks wound up, rounded down, and at most 40. It's one jolt, in the tick
after letting go, and a strength of 0 is no bounce. It's no crash, and doesn't change the speed.
With a bump or a crash in the same tick it makes one jolt, the hardest of them.

Pedaling does nothing during a wind-up. Steering, braking and backing up work, and bumps and crashes
jolt without ending it. None can begin during a burst, while the front wheel is up, or in the 60
ticks after a bounce, and a held key begins one as soon as it can. It's dropped, with no jolt and no
wait, if a burst begins or the front wheel lifts, even in the tick of letting go. Pausing, leaving
the window, a canceled touch on Bounce and starting again drop it too. If several keys or fingers
hold it, it's let go with the last of them.

When a bounce comes and how strong it is are proved for whole rides on any day, by a watcher that
keeps its own count. It's proved for every tick that a wind-up changes the move only by taking away
the pedals, and that a bounce changes neither the move nor whether it's a crash. That the page tells
the ride of each key, finger and interruption is only tested. So is that rides without a wind-up go
as they did before there was a bounce, on eight that were recorded then.

During a wind-up the jolt gauge reads "Bounce", the strength and "let go to jolt", and the needles
and the ring show that strength. A bounce has its own sound and call-out, unless a crash or a harder
bump shares its tick. It's proved that the gauges are given that strength, and the rest is only
tested.

**The advice says when to bounce.** "Tight corner ahead!" replaces the advice about the dots or a
rattling frame when the dots' next turn inside an alley is within 900. That's measured along the
dots from their nearest point to the hinge, or the earlier point in a tie. A straight bicycle in an
alley is told to bounce. "Back clear of the door" replaces the advice to hit the strip when the
front axle is past the strip and the speed is under 300 forward. The advice is only tested, and the
warning of a corner against a slow version on every day's map.

**If a latch says "about to go!", a jolt of the figure shown would open it right now.** That's
proved of the rule that the gauges use. So is that a latch is about to go exactly when it has
rattled for its half second, and the coming jolt beats its hold. During a wind-up that's the bounce,
whatever lies ahead, and at other times it takes a bump that's been found in the way. Otherwise it
says "tight", "rattling" or "open". That the page draws those words, the figure and the needles is
only tested.

A bump is in the way if the front wheel, going straight on in the way that it's rolling, would reach
it within 900, before meeting anything solid. A bump is reached by the axle, and anything solid by
the tire. Only the first bump counts, with the jolt that it would give at the present speed. With
none in the way, the jolt gauge and the needles show what a curb would do. This looks along one
line, and foretells no crash. Finding the bump and its jolt is only tested, against a slow version
on every day's map.

**While the front wheel is up, the jolt gauge reads "Jolt", 0 and "front wheel is up".** It's proved
that the wheel is up just while the frame is bent further than it can be ridden, that only a crash
jolts then, and that the figure is 0. The gauge's words, and that a bicycle that an alley keeps
hinged keeps its figure, are only tested.

**A square hit on anything solid is one crash, and its speed decides the jolt.** That's 11 at 408,
18 at 553 and 25 at 700, whatever shape the bicycle is in and wherever the ride began. A hit counts
as square within 0.1 radians, and so does jamming between two things, such as the door's jambs.
Further off square the jolt is never harder, and it fades to none. The trailing half of a hinged
frame swings aside, so a hit on that doesn't count as square. A hit's speed is the one that its tick
began with. It's proved that nothing slower than 400 is a crash, that a crash leaves a speed of 180
at most, and that it spoils an ideal fold for as long as every latch stays open. That a fast hit
does crash, how hard it jolts, and that a scrape doesn't, are only tested.

A slanting hit on the very edge of being a crash may give 11 or nothing. A curb and a crash in the
same tick are one jolt, the harder of the two, which is only tested.

**Each latch is always open or shut.** Its type has no other case. It's proved that nothing is
folded while its latch is shut, that it takes all three open to fold into luggage, and that the stem
and the seat never shut again. The frame shuts only in a burst, and is rattling again as soon as a
burst has it straight. From any bend up to a full fold, each tick of a burst is proved to pull it
straighter, before the walls have their say. That an open latch lets its part fold, that luggage
doesn't form in an alley, and how each shape handles, are only tested.

A latch that flies open ends a burst, which can leave the frame bent and the rider winded. That's
only tested.

**The drawn shape is the shape that collides.** The bicycle and its rider are one list of rounded
rods, which both the picture and the walls use. Shadows, sparks, and the arrow and the ring on the
ground aren't part of it. Every move is checked for overlaps and refused if it has one. It's proved
that no ride gets round that check, that it tries every part against every solid within reach, and
that in a tick the hinge moves at most 16 and each end of every part at most 32. That's too short to
get through anything, though a part can clip a corner between two ticks. Whether a rod overlaps a
solid is only tested, against a slow version. So is that no part sticks out of reach, that nothing
solid is less than 32 thick, and that no move is refused in the open.

The picture is only tested. The outlines are read back from the page through a whole ride, with the
frame straight, bent and folded up, and the stem and the seat up, falling and down. Solids are read
back on every day. On Chromium's screen, the parts' places are measured, and so are the edges of the
wheels, the bag, the rider and a car.

The camera leads the bicycle and closes in on the door, but keeps all of the bicycle on the screen
and above the gauges. That's only tested, in windows from 568 by 320 up, at the usual text size.

**Boarding is decided by whether that shape fits the door.** It's proved that a ride counts as
boarded exactly when every part is past the inside of the train's wall, whatever the latches say,
and that a finished ride never changes. It's also proved that the rule for the train's leaving lets
it go exactly when the rider is aboard, or time is up and no part is across the platform's edge.
That the page follows that rule, that the door is the only way in, and that it lets through a
bicycle that's a little narrower than it but not one that's a little wider, are only tested.

**An ideal fold is aboard, completely folded, within two seconds, with no crash, and not bounced
from a crawl.** It's proved that a fold is ideal exactly then, where two seconds are 240 ticks, and
that those are counted one by one from the tick in which the last latch lets go. A crash in that
very tick spoils it too. It's also proved that any crash since the last latch let go makes a
complete fold "Bundled aboard", however far from the door it was. So is that a fold is from a crawl
exactly when its last latch lets go in a bounce's tick that began at less than 300 forward, even if
a bump in that tick was harder. Aboard, completely folded and with no crash, that ends "The bicycle
folded early".

**A day's best time is that of your quickest perfect fold, or of your quickest catch if you have
none, whatever order you rode them in.** A perfect fold is a ride that ends "A perfect fold". The
day's first replaces its best even with less time to spare, and after that only a quicker perfect
fold does. A missed train counts for nothing. The timetable shows that time. So does the result
card, which says "Your best perfect fold is" in place of "Your best is" once the day has one.

Which ride is the best is proved for any rides entered in an empty logbook, and for one more entered
in any logbook. What the timetable and the card show is only tested.

**A logbook that's already saved opens with the same times.** One from before perfect folds came
first can't tell which ride set a day's time. If that day has had a perfect fold, its saved time
counts as that fold's. That's proved of a day once it has been read, and reading the older text is
only tested.

**A star is never lost.** The second star goes by the day's quickest catch, however it ended, so a
day can have that star beside a best time that's too slow for it. It's proved that each star is
given for just what it asks, that a ride's time to spare is rounded to a figure that's enough for
the second star exactly when that ride wins it, and that entering a ride in the logbook keeps every
star, adds just the stars that the ride earned, and leaves the other days alone. The compiler checks
that the page saves nothing but by entering a ride or muting. That the timetable draws those stars,
and that a ride is entered under its own day and saved as it ends, beside whatever another tab has
saved, are only tested. So is that a saved logbook counts as empty if it can't be read, or has even
one damaged entry.

It's proved that the door gets narrower each day. The tests also show that every way to a train has
to turn inside an alley, that no straight bicycle fits across an alley's corner or crossroads, and
that all three stars can be won on every day. The days' time limits were set from the rides of
computer pilots, and the sounds were tested but not listened to.

## The code

Everything is in site/src.

- rules/ has no vars or views. Start with latch.stet, bike.stet and ride.stet. watcher.stet is
  only there to be proved.
- maps/ has a text file for each day, in the tiles of rules/tiles.stet.
- game.stet has the state and the loop, and the files beside it have the input, sound and saving.
- scene/ draws the town, and panels/ draws what's on top of it.

The page uses Stet's look, icons, dialogs and shortcuts. It leaves out extra/data_table, since the
timetable is five buttons with nothing to sort or select; widgets/toasts, since the advice stays up
for as long as it applies; and extra/zoomable, since the camera follows the bicycle by itself.
