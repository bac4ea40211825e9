# An Invented Tree of Life

A zoomable family tree of 50,000 imaginary animals, each drawn from sixteen features that were
inherited and altered along its branches. You're handed a specimen without a name, and have to find
the one tip where it belongs.

    stet run --watch    # serves it at http://127.0.0.1:8080, and needs Node 22.15 or later

It's written in Stet, whose pages are experimental. It has only been tried in Chromium.

## How to use it

- **Choose a branch** at each fork, by its card or on the map, which you can drag, scroll and pinch.
  A card says what changed on that branch, and how much of the branch has that feature. Turn off
  *Mark matches* to go by eye.
- **Press the specimen's features,** up to three at once, to light up everywhere that they're found.
  Press the specimen itself to enlarge it.
- **Compare** two species to see their most recent common ancestor, and which likenesses evolved
  separately. *Find its lookalike* fetches the closest double from another of the three great boughs.
  The common ancestor has a violet ring on the map.
- **Place the specimen** at a tip. If you're right, its ancestry plays as a slow change of shape, and
  it joins your cabinet with three stars, less one for each hint or wrong guess, down to one. If
  you're wrong, you're shown where the two lines parted. A hint at the right tip is free.

A double click or double tap on the map, or on anything that opens or closes a sheet, counts as one
press: for half a second, another in the same place is ignored. Quick presses on a button that
stays where it is, such as *Its parent* or *Zoom in*, all count, except on *Hint* and the cards.

The book at the top right has a guide and the keys. The cabinet is kept in your browser.

The 50,000 include the ancestors at the forks. Only the living species at the tips become specimens.
The tree grows from a fixed seed as the page opens, so it's the same for everyone.

## Expeditions

At any ancestor, its *base*, you can mount an expedition for five specimens, handed over one at a time.

- The five are drawn at random from the base's descendants, by the usual rule for specimens. Every
  branch of that fork that has one to give gives at least one. With fewer than five to be had, the
  page says so and refuses.
- The specimen in hand is set aside, and is never one of the five. It comes back afterwards with its
  hints and wrong guesses, unless you've accepted a puzzle in its place.
- Each hunt starts at the base, and goes by eye: *Mark matches* is off until the expedition is over.
  Each find joins the cabinet at once.
- Only one runs at a time, and it survives a reload. If you give it up, you keep your finds but earn
  no medal.
- The fifth find earns a *plate* of the five on their family tree, with a medal: gold for fifteen
  stars, silver for twelve to fourteen, and bronze for fewer. The cabinet keeps every plate.
- Afterwards, finished or given up, you're back at the first animal.

**The survey.** The seven species two branches from the first animal are the *founders*. The cabinet
shows each with the best medal from an expedition that was based exactly there.

**Your family tree,** in the cabinet, holds your finds and the most recent common ancestor of each
pair, and nothing else. Each is joined to its nearest ancestor there by a line that says how many
branches it spans. Up to five finds stand abreast, or up to nine in a wide window. A larger tree has
a row for each species, and opens at its foot. A press on any species goes to it on the map.

White stars mark your finds on the map, and a press on one goes there. The film of your first find
tells you about the survey, and the plate from the seventh founder celebrates it.

These must always hold:

- On any family tree of finds, every two finds meet at their most recent common ancestor.
- An expedition's five specimens are different, each one of a kind, new to the cabinet, and
  descended from its base.
- No expedition, finished or given up, costs you a find, a medal, or a star on the specimen set aside.

## Puzzle links

At a living species, *Copy a puzzle link* copies a link for a friend, or shows it to you if the
browser won't copy. The link doesn't spell the animal's name, and making it changes nothing of yours.

- Opening a link shows the animal, unnamed, and offers it in place of your ordinary specimen.
  Declining, or pressing Escape, changes nothing. A reload asks again only until you've answered.
- If you accept, it's your specimen, with no hints or wrong guesses, and you start at the first
  animal. The old one is let go. From there it's an ordinary hunt.
- An expedition carries on, and the animal that you accept is the one waiting afterwards.
- A link to the ordinary specimen that you already have just says so, and your hints and wrong
  guesses stand.
- A link that's garbled, or is for an animal in your cabinet, says why and changes nothing. So does
  one for an animal that your expedition has yet to place, since the specimen set aside is never one
  of the five.
- A species with an exact twin can't be a specimen, so it can't be a puzzle. The button says so and
  copies nothing, and a link that's made by hand for one, or for an ancestor, is refused.

These must always hold:

- The specimen that a friend accepts is exactly the species that the link was made from.
- No link costs you a find, a plate or an expedition under way.

## Limits

- **A puzzle link is no secret.** Nothing stops you from decoding one, or from opening your own and
  earning three stars for an animal whose place you know.
- **Links lead to the top of the page's site,** as `/?puzzle=` and ten digits, so serve it there.
- **A cabinet may not outlast a crash.** It's in the browser's local storage, so a browser that's
  killed can lose the last minute of it.
- **A damaged notebook isn't salvaged.** One bad entry starts a new notebook, without a word to the
  player. The old text is kept under `notebook.unread`, but the page can't bring it back.
- **Some specimens are likelier than others.** Of the 28,108, two in three have a chance of 1 in
  50,000 at each ordinary draw, and the likeliest has 14 times that.

## The rules, and what's proved

`stet prove` proves the rules below for any tree, or where the notebook is involved, for any tree of
50,000 species. The *notebook* is the record of your specimen, finds, plates and expedition.

**The proofs cover the rules, and not the page around them.** It's only tested that a press uses the
right rule on the right species, that the answer is drawn truly, and that the notebook is saved,
read back and shared between tabs without loss. The two rows marked † are the exception. They cover
the whole page, and rest on Stet's experimental model of a page.

| The tree | Where, in site/src |
|-|-|
| **A species differs from its parent by exactly the changes on its branch.** Every branch has at least one. | `Tree.changes` |
| **The common ancestor of two species is their most recent one.** | `Tree.common_ancestor`, `kinship.compare` |
| A comparison lists each of the sixteen parts once. A shared feature is called inherited if it came down both lines from the common ancestor without a break, and otherwise evolved separately. | kinship.stet |
| A species' lookalike is living, and shares no ancestor with it but the first animal. No other such species has more of its features. One is found whenever there is one. | kinship.stet |
| A fork has a card for each branch, with its changes, the number of its species, and how many of those have each new feature. A share is called "all" or "none" only if it's exactly that. | branches.stet, `Tree.tally` |
| A branch is ruled out exactly when your specimen lacks a feature that's marked on it and that all of its species have. So your specimen's own branch is never ruled out. | branches.stet |
| Tracing counts the species that have all the traced features. Its origins are those whose parent didn't have them all. | spread.stet |
| **On a family tree of finds, every two finds meet at their most recent common ancestor.** It holds the finds and those ancestors, once each, and nothing else. Each line goes to the nearest ancestor that's there, and has the true count of branches. | family.stet |

| The hunt | Where, in site/src |
|-|-|
| **A specimen is chosen only if no other species, living or extinct, has all of its features.** It's living and not yet in your cabinet. You get one as long as any is left. | specimens.stet, `Notebook.specimen` |
| † After an ordinary find, the next specimen is the first suitable species on from a random place in the whole tree. | app.stet, notebook.stet |
| A guess is right exactly when that species has all sixteen of the specimen's features. The find joins your cabinet with three stars, less one for each hint or wrong guess, down to one. Nothing is there twice. | notebook.stet |
| A wrong guess changes neither your cabinet nor your specimen, and counts once however often you make it. | notebook.stet |
| You can always place the specimen at its own tip. You can try it at any other tip too, unless you've collected that species or already tried it there. | `Notebook.standing` |
| A hint leads back to the fork where you left the specimen's line, or one branch on along it. | specimens.stet |

| Expeditions | Where, in site/src |
|-|-|
| **An expedition's five specimens are different, each one of a kind, new to the cabinet, and descended from its base.** None is the specimen set aside. | `expedition.draw`, `Notebook.mount` |
| Every branch from the base that has a specimen to give gives one. That's proved for forks of up to five branches, and a test checks that none has more than three. | `expedition.draw` |
| An expedition is refused exactly when one is running or fewer than five are to be had, and then nothing changes. | `Notebook.mount` |
| The five are handed over in turn, each with no hints or wrong guesses. The fifth find ends the expedition, and earns a plate of those five. Giving up earns none. | `Notebook.place`, `Notebook.give_up` |
| **No expedition costs you a find, a medal, or a star on the specimen set aside.** That specimen keeps its hints and wrong guesses, and no move of any kind removes or alters a find or a plate. | notebook.stet |
| † The five are drawn from a random seed, and an expedition is given up only after you've said yes. That the seed varies the draw is only tested. | app.stet |
| A total of fifteen stars earns gold, twelve to fourteen silver, and any other bronze. Adding up the five finds' stars is only tested. | plates.stet |
| A founder is surveyed once you have a plate based exactly there, and shows the highest-ranked medal of those plates. The order of the medals, which species are the founders, and which plate finishes the survey are only tested. | plates.stet |

| Puzzle links | Where, in site/src |
|-|-|
| **The specimen that a friend accepts is exactly the species that the link was made from.** It's proved that a species' ten digits, and no other text, read back as that species, and that accepting it makes it her ordinary specimen, with no hints or wrong guesses. Putting the digits into a link, and taking them out, is only tested. | puzzle.stet, `Notebook.accept_puzzle` |
| **No link costs you a find, a plate or an expedition under way.** That's proved of accepting one. That copying, opening or declining one changes nothing is only tested. | `Notebook.accept_puzzle` |
| An animal is refused exactly when it's extinct, in your cabinet, a twin, already your ordinary specimen or one of your expedition's five. The reason is true, and nothing changes. | `Notebook.obstacle_to`, `Notebook.accept_puzzle` |

## What's checked as it runs

A saved notebook is checked as it's read. If it names a species that doesn't exist, has the first
animal or a repeat in its cabinet, or has a plate or an expedition that isn't for five, a new one is
started. The exception is a saved expedition whose remaining specimens don't exist or break the
rules, which is just ignored. Other edits by hand are believed, but the ordinary specimen is always
chosen afresh by the rule above. A species' number is checked to be in the tree wherever that isn't
proved, and the count of hints is checked not to overflow.

## What's only tested

No proof covers what's drawn. Page tests, in Chromium, read it back at a sample of places:

- **The marks** on the map say just what changed, and lie on their own branch, at every fork up to
  the first specimen. All of the selected fork's branches are marked, on a map of any size, unless
  you zoom well out. Any other branch that's too short on the screen has no marks until you zoom in.
  As you arrive at a fork, its marks are on the map and clear of the trail and the map's buttons.
  That's read back for forks that point every way, and worked out for every fork on a phone's map.
  On a phone, a mark may cover part of a picture, or now and then of another mark.
- **The lines.** A branch joins each picture to its parent's. A comparison's two lines are unbroken,
  end at their species or its pin, and part at the common ancestor that's named. *See both on the
  tree* leaves both in sight, in large windows and small, and a press on a pin goes to its species.
- **The pictures** in the tray, the cards, the map, the trail, the search, the cabinet and the
  comparisons are of the species that they stand for. That includes "Your specimen" after a miss.
- **A press on a star or a picture,** with a finger or a mouse, goes to its species and stays there,
  wherever it lies on the map.
- **The film** begins as the first animal, passes through each ancestor and ends as the species,
  and the map arrives at each in turn. It opens with the name, any stars and the whole animal in
  sight, in windows down to 340 high. You may have to scroll for the rest.
- **The game.** Seven specimens in a row are placed by their features alone. Stars, hints and counts
  are read back. A guess or a hint that another tab has overtaken costs the next specimen nothing.
  A double click costs no more than one press, and no control takes anything from the cabinet.
- **Expeditions** are played to gold, silver and bronze, reloaded and given up. They start at the
  base with no matches marked. A second tab can't mount another, or give up one that it hasn't seen.
  A cabinet saved before there were expeditions opens as it was.
- **Puzzle links** are copied in one browser and accepted in another, declined, reloaded, opened
  again, opened on an expedition and overtaken by another tab. Copying or declining saves nothing.
  A code with one digit changed, lost, added or swapped with the next names no animal. The browser
  that won't copy is a fake one.
- **The family trees** are read back by following their lines, with up to 200 finds, on a phone too.
  So are the survey, the stars on the map and the common ancestor's ring.
- **At 390 by 800,** the specimen, its sixteen features, the map and a fork's cards are in sight
  together, with a mouse. A touch screen's taller controls can cut off the foot of the cards on an
  expedition, and a notice about tracing or comparing pushes them down by its height. A tip's
  button for a link is in sight too, as is all of a friend's offer.
- **The button for placing** is in sight at a tip on a phone, upright or sideways, with a finger or
  a mouse, and whatever banner or notices are showing. Upright, so is the specimen.
- **The sheets** open with their titles in sight, even in a short window. On a tour of the controls
  that open and close them, two quick presses end as one does, with a finger or a mouse.

Other tests check that the tree has 50,000 species with different names, that no two pictures on
the map touch, that each species still carries a change from every branch that leads to it, and that
changing any feature changes the drawing. Searching (where a whole name always comes first), the
camera, the keys and the percentages on the cards are also only tested. Apart from the number of
legs, nothing checks that a feature looks like its name.

    stet prove --thorough && stet test --thorough --scripts    # the page tests need Chromium

## The code

- **Rules,** with no vars or views: features, genome, tree, evolution, names, specimens, notebook,
  expedition, plates, puzzle, family, seating, kinship, branches, spread and reel. art/ turns
  features into shapes, and in map/, layout, camera and scene work out what's in sight. tally_proof
  has the lemmas behind the counts.
- **State:** world, explorer, desk, tracer, pairing, links, sheets, presses and map/viewport.
- **Views:** the rest, each with its own style sheet.

Saved cabinets and puzzle links name species by their position in the tree, so any change to
evolution.stet or to the list of features would spoil them. A test holds the tree's fingerprint to
catch that. A build from before expeditions can read today's notebook, but drops its plates and
expedition when it saves.

Of Stet's parts, it uses the look, icons, dialog, tabs, toasts, tooltips, combobox, shortcuts and
extra/gestures. It leaves out these:

- extra/zoomable magnifies one finished picture. This map zooms thousands of times over, and is
  redrawn with more detail as it goes. A family tree of 200 finds would fit its frame only with
  names too small to read.
- extra/tree_view shows an outline of rows, and here the tree is the picture. A family tree has to
  rise from its foot, by lines that carry a count, and a press on an ancestor mustn't fold it.
- extra/data_table, because the cabinet is a shelf of pictures and a comparison is three short lists.
- extra/gestures' `Taps` tells a double tap once it's over, and presses.stet has to know as the
  finger lands, over a sheet too.
- extra/panes, because the side panels have nothing to gain from being resized.
