# An Invented Tree of Life

This page is a game about reading a family tree. The tree has 50,000 imaginary animals, and each is
drawn from sixteen features that were inherited and altered along its branches. You're handed a
specimen without a name, and you follow its features from fork to fork, to the one tip where it
belongs. Some animals that look like it evolved their features separately, so they can mislead you.

## Running it

The page is written in Stet, whose pages are experimental, and it has only been tried in Chromium.
You need `stet`, and Node 22.15 or later. Run this in the project's folder, and then open
http://127.0.0.1:8080.

    stet run --watch

This proves the rules and runs the tests. It needs Chromium, and takes several minutes.

    stet prove --thorough && stet test --thorough --scripts

## A first hunt

Everyone's first specimen is the same. If you've played before, use a private window to follow
along.

1. Open the page. The tray shows "Specimen no. 1", which has six legs and a striped shell. You're at
   the first animal, Mater omnium, and there's a card for each branch that leads on from it.
2. Read the cards. A tick marks a change that your specimen has, and a cross marks one that it
   lacks. Alaba hexapus has six legs, but it's a false lead. Press **Alaba ungulata**, which has
   both the hooves and the lantern.
3. Press **Quiligys cochleata**, **Calimuga pinguis**, **Doropodon hexapus**, **Xanepina aurata**,
   **Galerodon dentata**, **Daspadula striata**, **Dorabosa thalassina**, **Umbrosida laevis** and
   **Oradilla grallator**, in that order. If you stray, *Its parent* takes you back for free.
4. You're at a tip, and in a wide window the tray says "Selected species has 16 of 16". Press
   **Place the specimen here**. A film shows the first animal slowly turning into yours, and you've
   earned three stars.
5. Press **Next specimen**. Your find is in the cabinet, and the tray shows "Specimen no. 2".

The book at the top right opens a guide, which also lists the keys.

## The rules

This is the only record of the page's rules. Those in **bold** must always hold.

A rule that's *proved* holds for any tree, or where the notebook is involved, for any tree of 50,000
species. The *notebook* is the record of your specimen, finds, plates and expedition. Each proved
rule names the place in site/src where it's claimed. A rule that's *only tested* has been checked on
examples, most of them in Chromium.

The proofs cover the rules, and not the page around them. It's only tested that a press uses the
right rule on the right species, that the answer is drawn truly, and that the notebook is saved,
read back and shared between tabs without loss. The two rules marked † are the exception. They cover
the whole page, and rest on Stet's experimental model of a page.

### The tree

These are proved:

- **A species differs from its parent by exactly the changes on its branch.** Every branch has at
  least one. (`Tree.changes`)
- **The common ancestor of two species is their most recent one.** (`Tree.common_ancestor`,
  `kinship.compare`)
- A fork has a card for each branch. It gives the branch's changes, the number of its species, and
  how many of those have each new feature. A share is called "all" or "none" only if it's exactly
  that. (branches.stet, `Tree.tally`)
- A branch is ruled out exactly when your specimen lacks a feature that's marked on it and that all
  of its species have. So your specimen's own branch is never ruled out. (branches.stet)
- Tracing some features counts the species that have them all. Their origins are the species whose
  parent didn't have them all. (spread.stet)
- A comparison of two species lists each of the sixteen parts once. A shared feature is called
  inherited if it came down both lines from the common ancestor without a break. Otherwise it
  evolved separately. (kinship.stet)
- *Find its lookalike* fetches a living species from another of the three great boughs, so the two
  share no ancestor but the first animal. No other such species has more of the same features. One
  is found whenever there is one. (kinship.stet)

These are only tested:

- The tree grows from a fixed seed as the page opens, so it's the same for everyone. Its 50,000
  species include the ancestors at the forks, and all have different names.
- Each species still carries a change from every branch that leads to it.
- Every picture is of the species that it stands for, and changing any feature changes the drawing.
  Apart from the number of legs, nothing checks that a feature looks like its name.
- You choose a branch by its card, on the map or with the keys. The cards' percentages are true.
- In a search, a whole name always comes first.

### The hunt

These are proved:

- **A specimen is chosen only if no other species, living or extinct, has all of its features.**
  It's living, so it's at a tip, and it's not yet in your cabinet. You get one as long as any is
  left. (specimens.stet, `Notebook.specimen`)
- A guess is right exactly when that species has all sixteen of the specimen's features. The find
  joins your cabinet with three stars, less one for each hint or wrong guess, down to one. Nothing
  is there twice. (notebook.stet)
- A wrong guess changes neither your cabinet nor your specimen, and counts once however often you
  make it. (`Notebook.place`)
- You can always place the specimen at its own tip. You can try it at any other tip too, unless
  you've collected that species or already tried it there. (`Notebook.standing`)
- A hint leads back to the fork where you left the specimen's line, or one branch on along it.
  (`specimens.hint`)
- † After an ordinary find, the next specimen is the first suitable species on from a random place
  in the whole tree. (app.stet, notebook.stet)

These are only tested:

- You can press up to three of the specimen's features at once, to trace them. That lights up
  everywhere that they're found. Pressing the specimen itself enlarges it.
- You can turn off *Mark matches* to go by eye.
- A hint at the right tip is free.
- After a wrong guess, you're shown where the two lines parted.
- After a right guess, a film plays the specimen's ancestry. It begins as the first animal, passes
  through each ancestor and ends as the species, and the map arrives at each in turn.
- A guess or a hint that another tab has overtaken costs the next specimen nothing.

### Expeditions

At any ancestor you can mount an expedition for five specimens. That ancestor is its *base*, and
your ordinary specimen is set aside until it's over.

These are proved:

- **An expedition's five specimens are different, each one of a kind, new to the cabinet, and
  descended from its base.** None is the specimen set aside. (`expedition.draw`, `Notebook.mount`)
- **No expedition, finished or given up, costs you a find, a medal, or a star on the specimen set
  aside.** That specimen comes back with its hints and wrong guesses, unless you've accepted a
  puzzle in its place. No move of any kind removes or alters a find or a plate. (notebook.stet)
- Every branch from the base that has a specimen to give gives at least one. That's proved for forks
  of up to five branches, and a test checks that none has more than three. (`expedition.draw`)
- An expedition is refused exactly when one is running or fewer than five are to be had, and then
  nothing changes. (`Notebook.mount`)
- The five are handed over in turn, each with no hints or wrong guesses, and each find joins the
  cabinet at once. The fifth ends the expedition, and earns a *plate* of those five. Giving up earns
  no plate, and so no medal. (`Notebook.place`, `Notebook.give_up`)
- A plate's medal is gold for fifteen stars, silver for twelve to fourteen, and bronze for fewer.
  Adding up the five finds' stars is only tested. (plates.stet)
- † The five are drawn from a random seed, and an expedition is given up only after you've said yes.
  That the seed varies the draw is only tested. (app.stet)

These are only tested:

- If an expedition is refused, the page says why.
- Each hunt starts at the base, and goes by eye: *Mark matches* is off until the expedition is over.
- An expedition survives a reload. A second tab can't give up one that it hasn't seen.
- Afterwards, finished or given up, you're back at the first animal.

### The cabinet

The cabinet holds your finds, their family tree, your plates and a *survey* of the *founders*.

These are proved:

- **On any family tree of finds, every two finds meet at their most recent common ancestor.** It
  holds the finds and those ancestors, once each, and nothing else. Each is joined to its nearest
  ancestor there, by a line that has the true count of branches. (family.stet)
- A founder is surveyed once you have a plate that's based exactly there, and it shows the best
  medal of those plates. The order of the medals is only tested. (plates.stet)

These are only tested:

- The founders are the seven species that are two branches from the first animal. The film of your
  first find tells you about the survey, and the plate from the seventh founder celebrates it.
- A plate shows its five on their family tree.
- On your own family tree, up to five finds stand abreast, or up to nine in a wide window. A larger
  tree has a row for each species, and opens at its foot. A press on any species goes to it on the
  map.

### Puzzle links

At a living species, *Copy a puzzle link* makes a link that offers that animal to a friend.

These are proved:

- **The specimen that a friend accepts is exactly the species that the link was made from.** A
  species' ten digits, and no other text, read back as that species. Accepting it makes it the
  ordinary specimen, with no hints or wrong guesses, and the old one is let go. Putting the digits
  into a link, and taking them out, is only tested. (puzzle.stet, `Notebook.accept_puzzle`)
- **No link costs you a find, a plate or an expedition under way.** An expedition carries on, and
  the animal is waiting afterwards. That's proved of accepting a link. That copying, opening or
  declining one changes nothing is only tested. (`Notebook.accept_puzzle`)
- An animal is refused exactly when it's extinct, in your cabinet, an exact twin, already your
  ordinary specimen or one of your expedition's five. The reason that you're given is true, and
  nothing changes, so your hints and wrong guesses stand. (`Notebook.obstacle_to`,
  `Notebook.accept_puzzle`)

These are only tested:

- The link doesn't spell the animal's name. If the browser won't copy it, it's shown to you, though
  that has only been tried with a fake clipboard.
- At a species with an exact twin, the button says so and copies nothing.
- Opening a link shows the animal, unnamed. Escape declines it, and a reload asks again only until
  you've answered.
- If you accept and aren't on an expedition, you start an ordinary hunt at the first animal.
- A garbled link says so, and changes nothing. A code with one digit changed, lost, added or swapped
  with the next names no animal.

### The map

These are only tested:

- You can drag, scroll and pinch the map. A branch joins each picture to its parent's, and no two
  pictures touch.
- The marks on a branch say just what changed there, and lie on that branch. All of the selected
  fork's branches are marked, on a map of any size, unless you zoom well out. Any other branch
  that's too short on the screen has no marks until you zoom in.
- As you arrive at a fork, its marks are on the map and clear of the trail and the map's buttons.
- White stars mark your finds. A press on a star, a picture or a pin, with a finger or a mouse, goes
  to its species and stays there.
- When you *Compare* two species, their lines are unbroken, end at the species or their pins, and
  part at the common ancestor, which has a violet ring. *See both on the tree* leaves both in sight,
  in large windows and small.

### Double presses

These are only tested, and presses.stet gives the reasons for them:

- A double click or double tap on the map, or on anything that opens or closes a sheet, counts as
  one press. For half a second, another in the same place is ignored.
- Quick presses on a button that stays where it is, such as *Its parent* or *Zoom in*, all count.
  The exceptions are *Hint*, the cards and *Place the specimen here*, so a double click never costs
  more than one press.

### Small windows

These are only tested:

- At 390 by 800 with a mouse, the specimen, its sixteen features, the map and a fork's cards are in
  sight together, though a notice about tracing or comparing pushes the cards down by its height. A
  tip's button for a link is in sight too, as is all of a friend's offer.
- On a phone, the button for placing is in sight at a tip, upright or sideways, with a finger or a
  mouse, and whatever banner or notices are showing. Upright, so is the specimen.
- Sheets open with their titles in sight, even in a short window.
- A film opens with the name, any stars and the whole animal in sight, in windows down to 340 high.
  You may have to scroll for the rest.

### The saved notebook

The notebook is kept in your browser. These are checked as the page runs, and are otherwise only
tested:

- A saved notebook is damaged if it names a species that doesn't exist, has the first animal or a
  repeat in its cabinet, or has a plate or an expedition that isn't for five. A new one is then
  started.
- The exception is a saved expedition whose remaining specimens don't exist or break the rules,
  which is just ignored.
- Other edits by hand are believed, but the ordinary specimen is always chosen afresh by the hunt's
  rule. A cabinet that was saved before there were expeditions opens as it was.
- A species' number is checked to be in the tree wherever that isn't proved, and the count of hints
  is checked not to overflow.

## Limits

- A puzzle link is no secret. Nothing stops you from decoding one, or from opening your own and
  earning three stars for an animal whose place you know.
- Links lead to the top of the page's site, as `/?puzzle=` and ten digits, so serve it there.
- A cabinet may not outlast a crash. It's in the browser's local storage, so a browser that's killed
  can lose the last minute of it.
- A damaged notebook isn't salvaged. One bad entry is enough to lose it, without a word to the
  player. The old text is kept under `notebook.unread`, but the page can't bring it back.
- Some specimens are likelier than others. Of the 28,108, two in three have a chance of 1 in 50,000
  at each ordinary draw, and the likeliest has 14 times that.
- On a phone, a touch screen's taller controls can cut off the foot of the cards on an expedition.
- On a phone, a mark on the map may cover part of a picture, or now and then of another mark.
- With the system's high-contrast colors, the tray doesn't show which features match.

## The code

The program is in site/src, and its files are of three kinds.

- The rules have no vars or views. They're in features, genome, tree, evolution, names, specimens,
  notebook, slips, expedition, plates, puzzle, family, seating, kinship, branches, spread and reel.
  art/ turns features into shapes, and in map/, layout, camera and scene work out what's in sight.
  tally_proof has the lemmas behind the counts.
- The page's state is in world, explorer, desk, tracer, pairing, links, sheets, presses and
  map/viewport.
- Most of the rest are views, each with its own style sheet.

A file's tests are beside it, in a .tests file of the same name. Three subjects span several files
and have tests of their own: expedition_on_page, saving, and narrow, for phones and tablets.
app.tests plays the first hunt above. The helpers that tests share are in testing/.

Saved cabinets and puzzle links name species by their position in the tree, so any change to
evolution.stet or to the list of features would spoil them. A test holds the tree's fingerprint to
catch that. A build from before expeditions can read today's notebook, but drops its plates and
expedition when it saves.

Of Stet's parts, it uses the look, icons, dialog, tabs, toasts, tooltips, combobox, shortcuts and
extra/gestures. It leaves out these:

- extra/zoomable magnifies one finished picture. This map zooms thousands of times over, and is
  redrawn with more detail as it goes. A family tree of 200 finds would fit its frame only with
  names too small to read.
- extra/tree_view shows an outline of rows, and here the tree is the picture. A family tree has to
  rise from its foot, by lines that carry a count, and a press on an ancestor mustn't fold it.
- extra/data_table, because the cabinet is a shelf of pictures and a comparison is three short
  lists.
- extra/gestures' `Taps` tells a double tap once it's over, and presses.stet has to know as the
  finger lands, over a sheet too.
- extra/panes, because the side panels have nothing to gain from being resized.
