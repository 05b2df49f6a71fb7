# Reviews

## 2027-01-08, of 3e16334

"The tests' first season" is `played_for` in site/src/helpers.tests. Places are in centimeters. Each bug
was seen on the built page, in Chromium.

### Bugs, worst first

**1. A double click on a button that then goes away cuts the support behind it.**

- Input: play the tests' first season for eight days, in a window of 1920 by 1080. Take the shears, open
  the seed tin, and double-click its Close button, 150 ms apart.
- Right: the tin closes and nothing is cut. The gardener aimed at no support, and a cut can't be undone.
  The owner has already called it a fault when a double click takes a support that wasn't aimed at.
- Seen: the string from (300, 100) to (296, 178) is cut, and the snake gourd loses 6 of its 19 holds.
  That's saved, and no support is given back. The almanac's Close button cuts one too.
- The same on a phone held sideways, 844 by 390: at that season's harvest, take the shears, scroll to the
  end and double-tap "Sow year 2" at 522 pixels from the left. The year is sown, and the pole from
  (232, 10) to (238, 90) is gone. With Refit in hand, a double tap at 322 pixels refits a string, and
  uses one of the day's three. Whether it happens depends on what lies behind the button.

**2. After a refit to a thinner material, a vine's stem falls away from the support.**

- Input: sow the tests' first season unchanged. Refit the string from (288, 24) to (300, 100) as a pole.
  Water and grow three days, so that the snake gourd in pot 6 climbs it. Refit it as a string, and wait
  five seconds.
- Right: the stem stays where it was, or the refit is refused. README.md says "A refit moves no stem",
  and the ticket that a refit is no cut, so a vine that's on the support stays on it. README.md lets
  single holds go, but doesn't say that the stem then falls.
- Seen: the refit goes ahead with no warning, and 7 of the vine's 10 holds on that support let go. The
  stem and its flowers then swing out in a loop, up to 15 cm from where they were.
- In the rules alone, a cane refitted as a string did it too, by about 10 cm, to the first year's
  passionflower. Of 800 refits of a climbed pole, over a range of reaches, 348 moved a stem by more than
  2 cm, and the worst by 33 cm. I didn't see a fall cost a seed.

**3. A refit that's refused for the whole season says to try again once the vine has climbed on.**

- Input: in `Garden(1)`, place a pole from (37, 10) to (37, 46), and one from there to (37, 121). Wait four
  seconds, water, and grow two days. Refit the lower pole as a cane, and try again each morning. It needs
  the morning glory to catch that pole at its very top, which it does from 4 of 10 places in its circle.
- Right: a reason that's true. The vine has already climbed on, and waiting can't help.
- Seen: every morning from day 3 to day 10, "The vine in pot 1 would slip off something so thin. Try
  again once it has climbed on." From day 4 the vine has finished the upper pole too. In random games, 103
  of 735 such refusals were for a vine that was no longer climbing that support.

### For the owner to decide

- README.md's open question still stands. A vine that has long since moved on to other supports can block
  the refit of one that it once caught, for the rest of the season, as in bug 3. The gardener's only way
  round is to cut it, which is what Refit was meant to spare them.

### Tried, with no bug found

- 800 random seasons of placing, refitting, cutting, watering, growing and waiting. All 4,627 green rings
  kept their promise unless a cut came first, no vine left a support before its end, no pose was refused,
  and each season's save read back the same.
- A second tab that plays while the first is frozen, or is left and brought back by Back. A new balcony in
  one window while the other has the almanac open. Full storage, which gets a notice.
- Ten saves that each break a rule, all refused with the notice. A garden of 61 years, and its almanac's
  sorting and pages.
- A drag that ends off the canvas. Drags beside six drooping vines on a wall of 57 supports, at 57 frames
  a second or more. Double clicks on "Throw out" and "Start the plan again", at four screen sizes.

## 2027-01-08, a second review, of 9139115

This one looked where the first didn't. The program is the same, so the first review's bugs still stand.
Each input below was played on the built page, in Chromium, with phones emulated.

### Bugs, worst first

**1. On a large phone held sideways, a tap on a pot places a pole, and waters nothing.**

- Input: open the page for the first time on a touch screen of 915 by 412. Scroll to the end of the page,
  where the pots and the tools both show, and tap pot 1 at (35, 12) without moving the finger.
- Right: the pot is watered and 3 of 3 are left. README.md says "Click a pot to water it".
- Seen: the picture jumps down 24 pixels under the finger. The pot stays at one day's water, a pole from
  (35, 12) to (35, 28) is placed and saved, and 2 of 3 are left. Nothing says so but that count.
- The first tap of "click at each end" does it too: a tap at (44, 30) at once places a pole up to (44, 46).
- On day 9 of the tests' first season, with the day's three placed, a tap on a pot waters nothing and
  says "That's all of today's supports". That also happens by mouse, in a window of 960 by 480.
- It happened at 932 by 430 too, and up to 100 pixels short of the end. Each time, the advice under the
  tools took two lines, so the sizes will vary with the font. It didn't happen at 1024 by 600 or 1280 by
  560, where the advice took one.

**2. After the browser restarts its graphics, the wall is gone and the picture smears.**

- Input: open the tests' first season after five days, with the canvas drawn by the GPU. I used the flags
  `--use-angle=swiftshader --enable-unsafe-swiftshader --ignore-gpu-blocklist --enable-gpu-rasterization`.
  Send the DevTools command `Browser.crashGpuProcess`, which stands in for a reset of the graphics
  driver. The canvas gets `contextlost` and then `contextrestored`. Grow a day.
- Right: the picture comes back whole. The gardener can't lead a vine into the sun without seeing the shadow.
- Seen: the vines, supports and pots come back, but the sky, the wall and the shadow don't. All that moves
  leaves a trail, and the rings fill with solid white. After one night the picture is nearly black, and stays
  so in the morning. There's no notice. The garden is unharmed, and resizing the window mends the picture.

**3. A second tap can also sow the year, or wipe the plan.** This widens the first review's bug 1, and
needs no shears.

- Input: on a touch screen of 390 by 844, at the harvest of the tests' first season, keep the spares of pots
  1 to 4, and try to keep pot 5's. While "The tin is full" shows, scroll to the end, and tap the notice's ×
  twice, about 0.4 seconds apart.
- Right: the notice closes, and nothing else happens. Nothing is final until the gardener sows.
- Seen: year 2 is sown, which can't be undone, and the two spares that weren't kept are lost.
- Likewise, keep three spares, scroll to the end, open pot 6's Swap, and tap "Pot 4" twice. The second tap
  presses "Start the plan again", which undoes the swap and empties the tin. Those spares can be kept again.
- With the taps about 0.2 seconds apart or less, the second made no click, and neither happened.

### For the owner to decide

README.md says that a tip never chooses a way down while it has another, and that finding the ways is only
tested. Each support offers a tip just one way, so tendrils still go down where a gardener sees a way up. Both
cases fit the rule as its ticket worded it, so I don't count them as bugs. Should these vines go up?

- **A gentle slope.** In `Garden(1)`, place a string from (170, 71) to (240, 106), which rises at 27°. Water
  and grow four days. The passionflower in pot 4 catches it near (216, 92), and follows it 21 cm down to its
  foot, though its head is 14 cm up. Under 30°, tendrils make for the farther end, unless they're at the very
  top. Neither README.md nor the help says so.
- **Just under a nail.** In `Garden(1)`, place a string from (85, 47) to (85, 127), and one from (85, 4) to
  (85, 47), so that they make one upright line. Water and grow two days. In 3 of 7 tries, at different places
  in its circle, the sweet pea in pot 2 caught the lower string 2 cm under the nail, and followed it to the
  floor. It wasn't quite touching the upper one. With the line carried on to (85, 200), a vine that went down
  set 11 seeds, against 15 when the nail was 1 cm higher and it went up. In the rules alone, this happened 9
  times in 240 seasons on chains of tied supports.

### Tried, with no bug found

- Fifteen gardens saved by five earlier versions, with fallen stems, at a harvest and in year 2. All opened,
  and each harvest could be sown.
- An hour of standing still after five cuts, in the rules alone. The garden then read back as it was saved.
- A browser in dark mode, and one that blocks storage, which gets a notice. The saved picture, and a day with
  the sound on, which raised no error.
- A held G, a capital G, Ctrl+F, a digit that needs Shift, and a shortcut after the season's end has disabled
  the button that had the focus.
- I read the plan, the tin, the sharing of pots and the drawing of each hand against their tickets.

The issue left out the check of what README.md calls proved, so README.md is as it was.
