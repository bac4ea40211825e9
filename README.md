# An Invented Tree of Life

A zoomable family tree of 50,000 imaginary animals, each drawn from sixteen features that were
inherited and altered along its branches. You're handed a specimen without a name, and have to find
the one tip where it belongs.

    stet run --watch    # serves it at http://127.0.0.1:8080, and needs Node 22.15 or later

It's written in Stet, whose pages are experimental. It has only been tried in Chromium.

## How to use it

- **Choose a branch** at each fork, by its card or on the map, which you can drag, scroll and pinch.
  A card says what changed on that branch, and how much of the branch has that feature. Turn off
  *Mark matches* to go by eye.
- **Press the specimen's features,** up to three at once, to light up everywhere that they're found.
- **Compare** two species to see their most recent common ancestor, and which likenesses evolved
  separately. *Find its lookalike* fetches the closest double from another of the three great boughs.
- **Place the specimen** at a tip. If you're right, its ancestry plays as a slow change of shape, and
  it joins your cabinet with three stars, less one for each hint or wrong guess, down to one. If
  you're wrong, you're shown where the two lines parted.

The book at the top right has a guide and the keys. The cabinet is kept in your browser.

The 50,000 include the ancestors at the forks. Only the living species at the tips become specimens.
The tree grows from a fixed seed as the page opens, so it's the same for everyone.

## The rules, and what's proved

These are proved for any tree, by `stet prove`.

| Rule | Where, in site/src |
|-|-|
| **A species differs from its parent by exactly the changes on its branch.** The list has every difference, once, and nothing else, and it's never empty. | `Tree.changes` in tree.stet |
| **A specimen is chosen only if no other species, living or extinct, has all of its features.** It's also living and not yet in the cabinet, and one is found whenever there is one. The tree does have exact twins. | specimens.stet, `Notebook.specimen` |
| **The common ancestor of two species is their most recent one.** Both descend from it, and it descends from every other ancestor that they share. | `Tree.common_ancestor`, `kinship.compare` |
| A guess is accepted just when it's the specimen's species, so an animal that looks exactly like the specimen is never refused. A right guess adds that species to the cabinet, a wrong one leaves the cabinet alone, and nothing is there twice. | notebook.stet |
| A feature is called inherited only if it came down both lines from the common ancestor without a break. It's said to have evolved separately only if both have it and it didn't. | kinship.stet |
| A hint leads back to the fork where you left the specimen's line, or one branch on along it. | specimens.stet |

## What's only tested

No proof covers what's drawn. Page tests read back the branch marks, ancestors, counts, stars and
cabinet, and check that the film begins as the first animal and ends as the specimen.

Other tests check that the tree has 50,000 species with different names, that no two pictures on
the map touch, that each species still carries a change from every branch that leads to it, and that
changing any feature changes the drawing. The counts on the cards, ruling a branch out, tracing,
finding a lookalike, searching, the camera, and that a comparison lists all sixteen parts are also
only tested.

    stet prove --thorough && stet test --thorough --scripts    # the page tests need Chromium

## The code

- **Rules,** with no vars or views: features, genome, tree, evolution, names, specimens, notebook,
  kinship, branches, spread and reel. art/ turns features into shapes, and in map/, layout, camera
  and scene work out what's in sight.
- **State:** world, explorer, desk, tracer, pairing, sheets and map/viewport.
- **Views:** the rest, each with its own style sheet.

A saved cabinet names species by their position in the tree, so any change to evolution.stet or to
the list of features would spoil it. A test holds the tree's fingerprint to catch that.

Of Stet's parts, it uses the look, icons, dialog, toasts, tooltips, combobox, shortcuts and
extra/gestures. It leaves out these:

- extra/zoomable magnifies one finished picture. This map zooms thousands of times over, and is
  redrawn with more detail as it goes.
- extra/tree_view shows an outline of rows, and here the tree is the picture.
- extra/data_table, because the cabinet is a shelf of pictures and a comparison is three short lists.
- extra/panes, because the side panels have nothing to gain from being resized.
