# Reviews

## 2027-01-09, at d297ec1

Two small bugs, both in how the page is laid out or pressed. I saw no lost find, star or plate, and
no wrong answer about the tree.

### Bugs, worst first

**1. On a phone, "Place the specimen here" is cut off, and on an expedition it's out of sight.**

- *Input:* a new notebook at 390 by 800, with a touch screen (in a page test, `add_touch_screen()`
  before `visit`). (a) Take branches 3, 3, 3, 1, 2, 2, 1, 1, 2, 3 to Rhoduna striata. (b) Mount an
  expedition at Merebina clavata, and take the first branch twice, to Galedotha ungulata.
- *Right answer:* the whole button is in sight. README.md says that at this size "a tip's buttons
  for placing and for a link are in sight too", and (a) is case 7 of the ticket on puzzle links.
- *What it did:* in (a) the button ran from 774 to 818 pixels down, so the window's edge cut through
  its words. In (b) it ran from 818 to 862, so none of it showed, and nothing said to scroll. With a
  mouse (a) fits, but on an expedition at Mater omnium the button at Rhoduna striata began at 804.

**2. A double click on "Accept the puzzle" starts the hunt on the wrong bough.**

- *Input:* a new notebook at 1400 by 860. Open `/?puzzle=6123133222`, which is Rhoduna striata, and
  double-click "Accept the puzzle".
- *Right answer:* she's at Mater omnium, as after one click. README.md says "If you accept … you
  start at the first animal", and "A double click costs no more than one press".
- *What it did:* it accepted, and put her at Daspubax striata, six branches up a bough that the
  animal isn't on. No star was charged, but a newcomer who does as the offer told her can't reach
  the animal from there. The survey does the same: a double click on Quiligys cochleata's
  "Expedition" button, with flights on and 150 ms between the clicks, began that hunt at Rhodaguna
  costata, which doesn't descend from the base.

### For the owner to decide

- **A link can wipe a specimen's hints and wrong guesses.** Take two hints, accept any link, and
  then accept one to the old specimen: it's back with none. README.md's limit on opening your own
  links allows this.
- **A link to one of an expedition's five is refused,** where the ticket would have it wait until
  afterwards. The refusal tells her that the animal is among the five.
- **On a phone, the trail of ancestors can hide one of the selected fork's marks,** as it does
  "long ears" at Halopuna binocula. That was so, at least in part, at about 1 fork in 25 of those
  that I tried. The card still gives the change.
- **One bad entry in a saved notebook empties the cabinet without a word.** I saw four good finds go
  that way, though only by editing the notebook by hand. You've already settled this as a limit.

### What I tried

I drove the built page in Chromium, and worked out the right answers separately from a list of all
50,000 species.

- Some 390 random steps across two tabs: hints, wrong guesses, finds, links, expeditions, giving up
  and reloads. They came to 137 finds and 15 plates. The specimens, stars, medals, refusals, hints
  and common ancestors were all right.
- The cards and marks at 234 forks, in each of four window sizes. Their words and counts were right.
- Family trees of 9, 200 and 1,000 finds, on a desktop and a phone. Every species and line was
  right, and the cabinet of 1,000 opened in about 2 seconds.
- Links with extra parameters, stray characters and codes at each end of the range, and Back,
  Forward, Escape and the shortcuts at an offer.
- A clipboard that refuses or hangs, a page on plain HTTP, and storage that's full or blocked.
- Double clicks and double taps on the buttons that place, hint, mount, give up or accept.

I didn't try a real phone, another browser or a killed browser.

## 2027-01-09, a second review, at ab7c1d4

Three more small bugs, none of which costs a find, a star or a plate. I saw no wrong answer about
the tree. The code is the same as for the review above, so its two bugs are still open.

### Bugs, worst first

**1. On a phone held sideways, a find's ancestry plays out of sight.**

- *Input:* a new notebook at 740 by 360, with a touch screen or a mouse. Search for Oradilla
  grallator, and press "Place the specimen here".
- *Right answer:* she sees the animal change shape, under its name and her stars. SPEC.md says that
  placing "plays its ancestry as a slow change of shape", and README.md that "The sheets open with
  their titles in sight, even in a short window".
- *What it did:* the film opened scrolled to its foot, with the name 186 pixels above the window and
  none of the animal in sight. It played all ten branches that way, showing only the captions and
  what's below them. It opened that way at 667 by 375 and 844 by 340 too. For a later find at 740 by
  360, the name, the stars and the top quarter of the picture were out of sight. At 932 by 430, the
  sideways size that sheets.tests uses, it fits.

**2. On a phone, a tap on a find's star can go to another species.**

- *Input:* a new notebook at 390 by 800, with a touch screen. Open `/?puzzle=5348243351`, accept,
  and place it at Lamacira erecta. Press "Next specimen", and tap the one star on the map, once. In
  a page test, that's `add_touch_screen()` before `visit`, `store_finds(tab, [41519])` and
  `tab.tap(css(".find"))`.
- *Right answer:* she's at Lamacira erecta, as she is after a click with a mouse. README.md says
  "White stars mark your finds on the map, and a press on one goes there".
- *What it did:* it went to Veligomys costata, an ancestor seven branches short of the find. A tap
  on Galubalis cochleata's star went to Falimella elongata, and one on Rhoderix viridis's went to
  Phalinia erecta. I saw it only near the foot of the map, for 5 of 50 stars in its lowest 50 pixels.

**3. A double click on "See both on the tree" can swap one of the two for another species.**

- *Input:* at 1400 by 860, with flights on, search for Lamomica fimbriata. Press "Compare" and "Find
  its lookalike", let the map settle, and double-click "See both on the tree", 150 ms apart.
- *Right answer:* the map shows Lamomica fimbriata and Ceridalis piscina, which meet at Mater
  omnium, as the sheet did. README.md says that this button "leaves both in sight".
- *What it did:* it dropped Ceridalis piscina, and said that "Lamomica fimbriata and Ithudensis
  pennata last shared an ancestor in Arctubyma calva". That's true, but she never chose that pair.
  It's like bug 2 of the review above, at a button that wasn't tried there.

### For the owner to decide

- **With the system's high-contrast colors, the tray doesn't show which features match.** They look
  like the rest. The count above them, and the cards' ticks and crosses, still show.

### What I tried

I drove the built page in Chromium, where the review above hadn't, and worked out the right answers
separately from a list of all 50,000 species.

- 84 comparisons at seven sizes, from 320 by 568 up, on and off an expedition and with features
  traced. The ancestors, and what was called inherited or evolved separately, were right. Both
  species and the ring were always left in sight.
- About 500 clicks and taps on the map's pictures and stars, at many zooms. Apart from bug 2, one
  missed, at the very edge of the trail. Also a pinch, and the wheel to its limit at 3440 by 1440.
- The keys: a whole climb, shortcuts under a film, Enter held on "Hint", and the film's slider.
- Double clicks on "Next specimen", on search results and on the buttons after a wrong guess.
- The sheets on phones held sideways, and the seventh founder's film and plate on small ones.
- A tab that was frozen, or left and come back to by Back, while another placed the specimen.
- Odd searches, dark mode, and 400 jumps about the tree, over which memory stayed near 20 MB.
- One picture for each of the 69 features, which no test checks against its name. None looked wrong.

I didn't try a real phone, another browser, a screen reader or a killed browser.
