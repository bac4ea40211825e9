# Reviews

## 2027-01-09, at d297ec1

Two small bugs, both in how the page is laid out or pressed. I saw no lost find, star or plate, and
no wrong answer about the tree.

### Bugs, worst first

**1. On a phone, "Place the specimen here" is cut off, and on an expedition it's out of sight.**

- *Input:* a new notebook at 390 by 800, with a touch screen (in a page test, `add_touch_screen()`
  before `visit`). (a) Take branches 3, 3, 3, 1, 2, 2, 1, 1, 2, 3 to Rhoduna striata. (b) Mount an
  expedition at Merebina clavata, and take the first branch twice, to Galedotha ungulata.
- *Right answer:* the whole button is in sight. README.md says that at this size "a tip's buttons
  for placing and for a link are in sight too", and (a) is case 7 of the ticket on puzzle links.
- *What it did:* in (a) the button ran from 774 to 818 pixels down, so the window's edge cut through
  its words. In (b) it ran from 818 to 862, so none of it showed, and nothing said to scroll. With a
  mouse (a) fits, but on an expedition at Mater omnium the button at Rhoduna striata began at 804.

**2. A double click on "Accept the puzzle" starts the hunt on the wrong bough.**

- *Input:* a new notebook at 1400 by 860. Open `/?puzzle=6123133222`, which is Rhoduna striata, and
  double-click "Accept the puzzle".
- *Right answer:* she's at Mater omnium, as after one click. README.md says "If you accept … you
  start at the first animal", and "A double click costs no more than one press".
- *What it did:* it accepted, and put her at Daspubax striata, six branches up a bough that the
  animal isn't on. No star was charged, but a newcomer who does as the offer told her can't reach
  the animal from there. The survey does the same: a double click on Quiligys cochleata's
  "Expedition" button, with flights on and 150 ms between the clicks, began that hunt at Rhodaguna
  costata, which doesn't descend from the base.

### For the owner to decide

- **A link can wipe a specimen's hints and wrong guesses.** Take two hints, accept any link, and
  then accept one to the old specimen: it's back with none. README.md's limit on opening your own
  links allows this.
- **A link to one of an expedition's five is refused,** where the ticket would have it wait until
  afterwards. The refusal tells her that the animal is among the five.
- **On a phone, the trail of ancestors can hide one of the selected fork's marks,** as it does
  "long ears" at Halopuna binocula. That was so, at least in part, at about 1 fork in 25 of those
  that I tried. The card still gives the change.
- **One bad entry in a saved notebook empties the cabinet without a word.** I saw four good finds go
  that way, though only by editing the notebook by hand. You've already settled this as a limit.

### What I tried

I drove the built page in Chromium, and worked out the right answers separately from a list of all
50,000 species.

- Some 390 random steps across two tabs: hints, wrong guesses, finds, links, expeditions, giving up
  and reloads. They came to 137 finds and 15 plates. The specimens, stars, medals, refusals, hints
  and common ancestors were all right.
- The cards and marks at 234 forks, in each of four window sizes. Their words and counts were right.
- Family trees of 9, 200 and 1,000 finds, on a desktop and a phone. Every species and line was
  right, and the cabinet of 1,000 opened in about 2 seconds.
- Links with extra parameters, stray characters and codes at each end of the range, and Back,
  Forward, Escape and the shortcuts at an offer.
- A clipboard that refuses or hangs, a page on plain HTTP, and storage that's full or blocked.
- Double clicks and double taps on the buttons that place, hint, mount, give up or accept.

I didn't try a real phone, another browser or a killed browser.
