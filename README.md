# The Bicycle Folds Early

A game in a web page. You have a train to catch, on a folding bicycle whose latches keep slipping.
Curbs jolt them loose, and that's not all bad, since every way to the station goes through an alley
that only a bent bicycle can turn in. The ideal run ends with the bicycle folding completely just as
it slides through the train's door.

It's written in Stet, and drawn in HTML and SVG. Stet's pages are experimental, and this one has
only been tried in Chromium.

    stet run --watch    # serves it at http://127.0.0.1:8080, with Node 22.15 or later
    stet test           # checks the code and runs its tests
    stet prove          # proves its claims
    stet release        # writes the site to site/dist

## How to play

| Key | |
|-|-|
| ↑ or W | Pedal |
| ← → or A D | Steer |
| ↓ or S | Brake, and then back up |
| Space | A burst of pedaling, which pulls the frame straight and shuts its latch, loosely |
| P or Esc, R, M | Pause, start the day again, mute |

A touch screen gets buttons. Follow the pink dots, and begin to steer a little before a tight corner.

Curbs, cobbles, crashes and the platform's yellow strip all jolt the bicycle, and harder the faster
it's going. The gauges show each latch's hold, with a needle for the jolt that's coming.

A crash takes a speed of 400, where a straight bicycle's top speed is 700, so a slow bump doesn't
jolt. Nor does scraping along a wall, glancing off one or pressing on against one.

| When this is open | |
|-|-|
| The frame | The bicycle is slower, crabs sideways and turns on a coin |
| The stem | The handlebars fold in, so it's narrower and slower to steer |
| The seat | The bag swings into line, so it's narrower and slower to pedal |
| All three | It folds into luggage, which slides, and can be scooted. In an alley it has no room to, and stays hinged |

There are five days, and the door gets narrower through the week. Each day has three stars: for
catching the train, for having time to spare, and for an ideal fold. That means boarding completely
folded, within two seconds of the last latch letting go, and with no crash from then on. The browser
keeps your stars and best times.

## The rules

**A latch opens only when a jolt beats its remaining hold, and it rattles beforehand.** This is
proved for every tick of a ride. A latch rattles once its hold is below the hardest possible jolt,
and opens exactly when a jolt is greater than its hold and it has rattled for half a second. Any
other jolt wears its hold down by half of that jolt, though never below 1. How hard each curb or
crash jolts, and that a rattle is seen and sounded, are only tested.

**A square hit on anything solid is one crash, and its speed decides the jolt.** That's 11 at 408,
18 at 553 and 25 at 700, whatever shape the bicycle is in and wherever the ride began. A hit counts
as square within 0.1 radians, and so does jamming between two things, such as the door's jambs.
Further off square the jolt is softer, and soon there's none. The trailing half of a hinged frame
swings aside, so a hit on that doesn't count as square. A hit's speed is the one that its tick began
with. It's proved that nothing slower than 400 is a crash, that a crash leaves a speed of 180 at
most, and that it spoils an ideal fold for as long as every latch stays open. That a fast hit does
crash, how hard it jolts, and that a scrape doesn't, are only tested.

**Each latch is always open or shut.** Its type has no other case. It's proved that nothing is
folded while its latch is shut, that the stem and the seat never shut again, and that the frame does
so only in a burst. That a burst does pull it straight is only tested.

**The drawn shape is the shape that collides.** The bicycle and its rider are one list of rounded
rods, which both the picture and the walls use. Shadows, sparks and the arrow on the ground aren't
part of it. Every move is checked for overlaps and refused if it has one, and it's proved that no
ride gets round that check. The check's geometry is only tested, against a slow version. So is the
picture, by reading the outlines back from the page during a ride.

**Boarding is decided by whether that shape fits the door.** It's proved that a ride counts as
boarded exactly when every part is past the inside of the train's wall, whatever the latches say,
and that a finished ride never changes. It's also proved that the rule for the train's leaving never
lets it go early without the rider, or with a part across the platform's edge. That the door is the
only way in, and lets through a bicycle that's a little narrower than it but not one that's a little
wider, is only tested.

**A star is never lost.** It's proved that entering a ride in the logbook keeps every star, adds
just those that the ride earned, and leaves the other days alone. Saving the logbook is only tested.

The tests also show that no straight bicycle fits across an alley's corner, that every way to a
train goes through an alley, and that all three stars can be won on every day. The days' time limits
were set from the rides of computer pilots, and the sounds were tested but not listened to.

## The code

Everything is in site/src.

- rules/ has no vars or views. Start with latch.stet, bike.stet and ride.stet.
- maps/ has a text file for each day, in the tiles of rules/tiles.stet.
- game.stet has the state and the loop, and the files beside it have the input, sound and saving.
- scene/ draws the town, and panels/ draws what's on top of it.

The page uses Stet's look, icons, dialogs and shortcuts. It leaves out extra/data_table, since the
timetable is five buttons with nothing to sort or select; widgets/toasts, since the advice stays up
for as long as it applies; and extra/zoomable, since the camera follows the bicycle by itself.
