# Reviews

## 2027-01-09, at bb5455d

### Bug

**On a touch screen, Pause and Mute ignore a tap while another thumb is on a riding button.** It's a
small one, and nothing saved is lost.

- Input: in Chromium with an emulated touch screen of 390 by 800, start Monday and keep a finger on
  Pedal. Tap Pause with a second finger, and then Mute.
- Right answer: the ride pauses, and the sound goes off. A thumb is on Pedal for most of a ride, and
  the riding buttons do take a second finger. README.md also says that pausing drops a wind-up, and
  on a phone that takes a tap on Pause while Bounce is held.
- What it did: nothing. The clock ran on and the sound stayed on, though Pause worked once the first
  finger was lifted. With the first finger on Bounce, Pause was ignored too, and lifting that finger
  gave "Boing! 40" and took the holds from 40, 75, 100 to 20, 55, 80.

### For the owner to decide

- **Should a hinged bicycle be able to jam so that a burst can't free it?** On Tuesday, follow the
  dots toward the hedge maze. About 400 short of its mouth, hold ↑ and ← for 0.3 seconds, ↑ alone
  for one, and ↑ and → for two. The bicycle hooks itself between the tree and the lawn's corner,
  with its hinge near (1775, 2090). Pedaling, backing up and bursting all leave it there, however
  it's steered, while the advice says "A burst pulls it straight". The only way out that I found is
  to bounce every latch open and back out as luggage, which nothing suggests. Of 30 fumbled rides on
  Tuesday, 3 jammed there.
- **Should a damaged logbook be dropped without a word?** README.md says that it counts as empty.
  With Monday's time set to -5 and a sound Friday, the timetable was blank and gave no notice, and
  the next catch replaced the logbook. The old text is kept under "logbook.unread", out of a
  player's reach.
- **Should R start the day again on a Colemak keyboard?** There it's in the place of S, so it brakes.
  The pause screen still lists R, and its "Start again" button is the way round.

### What I tried, and found sound

- The built page in Chromium: all five days ridden by the keys and reloaded, pausing and resuming
  over and over by key, button and backdrop, and Space with the focus on a button.
- Saving: a perfect fold against an older logbook's quicker time, full storage, and a tab left open
  on the previous build. In those last two the page says that it couldn't save, and the logbook
  stays as it was.
- Phone, tablet and desktop windows from 320 by 568 and 568 by 320 up. The bicycle never left the
  screen or went under a panel.
- Some 800 fumbled or random rides through the rules, with no panic. The 150 that began at a day's
  start had no overlap with a solid and no fold in an alley. In the towns, none crashed with nothing
  ahead, and every jam that I probed had a way out. The 200 that scraped along an alley never
  crashed.

I didn't try a real phone or another browser, or listen to the sounds.
