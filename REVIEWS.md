# Reviews

## 2027-01-08, of 3e16334

"The tests' first season" is `played_for` in site/src/helpers.tests. Places are in centimeters. Each bug
was seen on the built page, in Chromium.

### Bugs, worst first

**1. A double click on a button that then goes away cuts the support behind it.**

- Input: play the tests' first season for eight days, in a window of 1920 by 1080. Take the shears, open
  the seed tin, and double-click its Close button, 150 ms apart.
- Right: the tin closes and nothing is cut. The gardener aimed at no support, and a cut can't be undone.
  The owner has already called it a fault when a double click takes a support that wasn't aimed at.
- Seen: the string from (300, 100) to (296, 178) is cut, and the snake gourd loses 6 of its 19 holds.
  That's saved, and no support is given back. The almanac's Close button cuts one too.
- The same on a phone held sideways, 844 by 390: at that season's harvest, take the shears, scroll to the
  end and double-tap "Sow year 2" at 522 pixels from the left. The year is sown, and the pole from
  (232, 10) to (238, 90) is gone. With Refit in hand, a double tap at 322 pixels refits a string, and
  uses one of the day's three. Whether it happens depends on what lies behind the button.

**2. After a refit to a thinner material, a vine's stem falls away from the support.**

- Input: sow the tests' first season unchanged. Refit the string from (288, 24) to (300, 100) as a pole.
  Water and grow three days, so that the snake gourd in pot 6 climbs it. Refit it as a string, and wait
  five seconds.
- Right: the stem stays where it was, or the refit is refused. README.md says "A refit moves no stem",
  and the ticket that a refit is no cut, so a vine that's on the support stays on it. README.md lets
  single holds go, but doesn't say that the stem then falls.
- Seen: the refit goes ahead with no warning, and 7 of the vine's 10 holds on that support let go. The
  stem and its flowers then swing out in a loop, up to 15 cm from where they were.
- In the rules alone, a cane refitted as a string did it too, by about 10 cm, to the first year's
  passionflower. Of 800 refits of a climbed pole, over a range of reaches, 348 moved a stem by more than
  2 cm, and the worst by 33 cm. I didn't see a fall cost a seed.

**3. A refit that's refused for the whole season says to try again once the vine has climbed on.**

- Input: in `Garden(1)`, place a pole from (37, 10) to (37, 46), and one from there to (37, 121). Wait four
  seconds, water, and grow two days. Refit the lower pole as a cane, and try again each morning. It needs
  the morning glory to catch that pole at its very top, which it does from 4 of 10 places in its circle.
- Right: a reason that's true. The vine has already climbed on, and waiting can't help.
- Seen: every morning from day 3 to day 10, "The vine in pot 1 would slip off something so thin. Try
  again once it has climbed on." From day 4 the vine has finished the upper pole too. In random games, 103
  of 735 such refusals were for a vine that was no longer climbing that support.

### For the owner to decide

- README.md's open question still stands. A vine that has long since moved on to other supports can block
  the refit of one that it once caught, for the rest of the season, as in bug 3. The gardener's only way
  round is to cut it, which is what Refit was meant to spare them.

### Tried, with no bug found

- 800 random seasons of placing, refitting, cutting, watering, growing and waiting. All 4,627 green rings
  kept their promise unless a cut came first, no vine left a support before its end, no pose was refused,
  and each season's save read back the same.
- A second tab that plays while the first is frozen, or is left and brought back by Back. A new balcony in
  one window while the other has the almanac open. Full storage, which gets a notice.
- Ten saves that each break a rule, all refused with the notice. A garden of 61 years, and its almanac's
  sorting and pages.
- A drag that ends off the canvas. Drags beside six drooping vines on a wall of 57 supports, at 57 frames
  a second or more. Double clicks on "Throw out" and "Start the plan again", at four screen sizes.
