# Reviews

## 2027-01-09, at bb5455d

### Bug

**On a touch screen, Pause and Mute ignore a tap while another thumb is on a riding button.** It's a
small one, and nothing saved is lost.

- Input: in Chromium with an emulated touch screen of 390 by 800, start Monday and keep a finger on
  Pedal. Tap Pause with a second finger, and then Mute.
- Right answer: the ride pauses, and the sound goes off. A thumb is on Pedal for most of a ride, and
  the riding buttons do take a second finger. README.md also says that pausing drops a wind-up, and
  on a phone that takes a tap on Pause while Bounce is held.
- What it did: nothing. The clock ran on and the sound stayed on, though Pause worked once the first
  finger was lifted. With the first finger on Bounce, Pause was ignored too, and lifting that finger
  gave "Boing! 40" and took the holds from 40, 75, 100 to 20, 55, 80.

### For the owner to decide

- **Should a hinged bicycle be able to jam so that a burst can't free it?** On Tuesday, follow the
  dots toward the hedge maze. About 400 short of its mouth, hold ↑ and ← for 0.3 seconds, ↑ alone
  for one, and ↑ and → for two. The bicycle hooks itself between the tree and the lawn's corner,
  with its hinge near (1775, 2090). Pedaling, backing up and bursting all leave it there, however
  it's steered, while the advice says "A burst pulls it straight". The only way out that I found is
  to bounce every latch open and back out as luggage, which nothing suggests. Of 30 fumbled rides on
  Tuesday, 3 jammed there.
- **Should a damaged logbook be dropped without a word?** README.md says that it counts as empty.
  With Monday's time set to -5 and a sound Friday, the timetable was blank and gave no notice, and
  the next catch replaced the logbook. The old text is kept under "logbook.unread", out of a
  player's reach.
- **Should R start the day again on a Colemak keyboard?** There it's in the place of S, so it brakes.
  The pause screen still lists R, and its "Start again" button is the way round.

### What I tried, and found sound

- The built page in Chromium: all five days ridden by the keys and reloaded, pausing and resuming
  over and over by key, button and backdrop, and Space with the focus on a button.
- Saving: a perfect fold against an older logbook's quicker time, full storage, and a tab left open
  on the previous build. In those last two the page says that it couldn't save, and the logbook
  stays as it was.
- Phone, tablet and desktop windows from 320 by 568 and 568 by 320 up. The bicycle never left the
  screen or went under a panel.
- Some 800 fumbled or random rides through the rules, with no panic. The 150 that began at a day's
  start had no overlap with a solid and no fold in an alley. In the towns, none crashed with nothing
  ahead, and every jam that I probed had a way out. The 200 that scraped along an alley never
  crashed.

I didn't try a real phone or another browser, or listen to the sounds.

## 2027-01-09, a second review, at 4cc5d53

This one looked where the first didn't. No code has changed since that one, so its findings stand.

### Bugs

Neither loses a star or a time.

**1. On an upright phone with larger text, Pedal is off the screen.**

- Input: in Chromium with an emulated touch screen of 390 by 750, set the browser's font size to 24
  in place of 16, and start Monday.
- Right answer: every riding button is on the screen, since a phone has no other way to pedal.
  README.md limits only the camera's testing to the usual text size.
- What it did: Pedal was drawn from 384 to 468 across, so just 6 pixels of its edge showed, and
  neither a swipe nor a pinch brought it in. The seat's hold and the end of the advice were cut off
  too. None of Pedal is on a screen 360 wide at size 24, or on one 320 wide at size 20. At the usual
  size only 4 pixels show in a window 260 wide, which is what a zoom of 150% leaves of 390. Sideways
  phones kept it on the screen.

**2. A burst that comes just too late turns a muted game's sound back on.** It's a small one.

- Input: start Monday, click Mute with the mouse, tap ↑ and let the clock run out. Tap Space in the
  second before the result card appears. The same happens in the second after boarding.
- Right answer: the game stays muted. Space is the burst, and it leaves Mute alone during the ride.
- What it did: it pressed Mute and saved that, so the sound was on after a reload too.

### For the owner to decide

- **Should luggage in an alley be told to burst?** On Monday, bounce every latch open in the square,
  and scoot into the alley. The advice says "A burst will pull it back into a bicycle", but after
  each of three bursts it was still luggage, with the same advice. README.md does say that walls can
  hold the frame bent. Those bursts can also jam it in a corner, though plain scooting got it
  through an alley's corners on every day.
- **Should the notice of a failed save cover the riding buttons?** With storage blocked, on a screen
  of 390 by 750, catch Monday's train and go on to Tuesday. The notice lies over the middle of all
  six buttons until it's dismissed. On a desktop it hides half the gauges.
- **Should a rollback change a best perfect fold for good?** Friday had a perfect fold of 29.0 and
  another catch of 35.0. I served the build of aad27f5, caught Monday's train, and went back to
  today's build. Friday's best was then 35.0, though no perfect fold had that time. The old text is
  kept under "logbook.replaced", out of a player's reach.
- **Should P, R and M go by their place, as the riding keys do?** With a Russian layout, the P key
  didn't pause. Nor does Shift+P, though P with Caps Lock does.
- **Should the gauges work in a high-contrast theme?** With forced colors their bars and needles
  vanish. The figures and words stay.

### What I tried, and found sound

- The proved rules on the built page, read back after every tick of 30 rides by random keys. In 454
  jolts, 202 bounces and 184 openings, the wear, the half second's rattle, each bounce's strength
  and a wind-up's "about to go!" were all as README.md says.
- 5,000 fumbled rides through the rules, and pressing on against each day's solids. None crashed
  twice in a row, or was jolted over and over by a wheel that trembled on a curb.
- 600 rides that took luggage to an alley and burst. All 124 that stuck could be moved again.
- 1,500 straight runs at the doors, off center and at a slant. Handlebars of 86 always got through
  Monday's 96, and never through the other days' 84 to 72.
- The title, the pause screen and the result card on the smallest phones, dark mode, reduced motion,
  a very wide window, the keys on the result card, and a second thumb that misses the buttons.
- With the processor slowed six times, the clock still kept time. Four minutes of the title's ride
  left the memory steady.

I didn't try a real phone, another browser or a screen reader, or listen to the sounds.
