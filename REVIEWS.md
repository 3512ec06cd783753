# Reviews

## 2027-01-09, at 1e8d8e1, after cuttings

**No bug found.**

### Tried, on the built page in Chromium

- Three games of about 37 days, with random offers, ribbons, cuttings, releases, skips and reloads.
  Their 2,575 saves kept the rules on hooks, weight, ancestry, ribbons and the day of a molt. The
  ranking and the jars matched a separate model at 819 pauses. Each of 27 cuttings changed just what
  it should, and 352 refusals changed nothing.
- Cuttings at sizes 44 and 45, at night, from the album, with the jars full, and from older saves.
- Double clicks and taps, the keyboard, Escape in a question, and drags by mouse and finger, at
  widths from 320 to 1280 px. The two questions have room under them.
- Two windows that cut the same piece together, and one that offers a piece or starts over while
  the other is asking about releasing it.
- Saves of up to 500 molts and 11,887 pieces (2.4 MB). The largest opened in about a second, as did
  its album, and played at 57 frames a second on Fast. Saves that break a rule were refused.

### For the owner to decide

1. **Should a player be able to get a tank back?** This is README.md's first limit. A save with its
   last five characters cut off gave way to a new tank, with a notice but no question. So did a
   good save with a cutting in it, when the page from before cuttings was opened on it, as it would
   be after a rollback. If the unreadable save is large (tried at 3 MB), there's no room to keep a
   copy, and the new tank is never saved, even after "Start over". The page says that it can't
   save, and has no way out.
2. **Is a notice enough when storage is full?** With no room left, the page said "Your changes
   couldn't be saved on this device" and played on. A reload then lost a day and a cutting. Every
   long game comes to this, and the page can make room only by starting over.
3. **Should she judge a clipping where it lies?** README.md says "She judges it where she finds it",
   but she stops up to 90 short of it, in a spot that's 220 wide, and judges it there. From a save made
   by hand, she was on the open sand on day 1, in nine sugar kelps of size 40. A red dulse was
   dragged to 770, plainly on the red reef, which begins at 710. She judged it from the sand and let
   it go, so it was gone. When it was dragged to 820 instead, she gave up a kelp for it. This fits
   SPEC.md's "present surroundings", so it isn't counted as a bug. The menu isn't affected, since it
   aims at the middle of a spot.
4. **Should a cutting be refused while jars are empty?** With four ribbons on worn pieces, it was
   refused beside four empty jars. The reason is given, and README.md lists this as decided.

The other limits needn't worry a player. An edited save with a far-off molt does freeze the page at
a skip, but play can't make one. Tabs left running the pages from before seasons and before cuttings
didn't do the harm that README.md warns of: played, they saved nothing, and the ribbon and "was cut
from" were kept. Both were built again with today's toolchain, so ones that were shipped may differ.

## 2027-01-09, at d177387, where the last review didn't look

**One bug found.** The four questions above still stand, and there are no new ones.

### Bug: an outfit that earns a rosette just as a molt begins doesn't win it

- **Input.** Pause a new tank in its first hour. In the browser's local storage, set the `seed` in
  "crab" to 152, which any new crab might be given, and reload. Offer nothing, and wait or skip
  until her second molt is over. At 09:00 on day 7, as that molt begins, Mabel VIII buds onto her
  last free hook. (In a test, this game is `World(152)`, and that time is minute 9180.)
- **The right answer.** She wins "Fully Booked", whose goal in the album is "Fill all nine hooks."
  She wears all nine pieces for 55 minutes. "Her outfit" lists them, and so does the album's page
  for molt 2, whose "Before" photo has all nine.
- **What it did.** There was no notice, and the album says "Not won yet". She carried five pieces
  over, so the outfit was gone. Left alone, she doesn't win that rosette until day 23.
- **How often.** In 1,000 games with no moves (seeds 0 to 999), 33 had a rosette passed over like
  this in their first two molts. Some won it a few hours later, with the pieces that she carried
  over, and others not for days. "Evergreen" (seed 97) and "Dynasty" (seed 31) are passed over too,
  as is "Suit of Armor" (seed 40, with four tube sponges offered at the start). Seed 152 was seen on
  the built page, both by waiting and by skipping, and the rest by running the rules.

### Tried and found sound, on the built page in Chromium

- Families of 12 and 21 generations, bred by play over 96 and 200 days, at 390 and 1280 px. Every
  piece has its row at the right depth. From about the 15th generation, names are reached by
  scrolling the tree sideways.
- Storage blocked by the browser, storage cleared during play, and going Back to a tank that another
  window had played on.
- Each chapter of a long game's album left open while another window starts over. Time keeps its
  speed after starting over three times.
- Moving the scenery after aiming the menu at it, letting go of the lamp off its rail, and the
  sliders by keyboard. The focus stays on a name while her ranking reorders.
- Drags by the right and middle buttons, Escape or a second finger during a drag, a swipe that
  begins on a clipping, and a double click or tap on the first of two jars.
- A phone on its side, and forced colors with reduced motion.
