import test_tabs { css }
import ./testing/notebooks { SavedFind, SavedNotebook, store }
import ./testing/species { arctagix_grallator, oradilla_grallator }
import ./testing/steps { climb, find, selected_name, way_to_first }
import ./testing/windows { open_page }

with test_tabs

test "the cabinet starts empty, and a hint costs the first specimen a star" {
  tab = open_page()
  tab.click("Cabinet 0")
  expect tab.has_text(css(".total"), "Nothing yet")
  tab.click("Close")

  tab.click("Hint")
  climb(tab, way_to_first[1..])

  // There's nothing left to give away here, so this one is free.
  tab.click("Hint")
  tab.click("Place the specimen here")
  tab.click("Next specimen")
  tab.click("Cabinet 1")
  expect tab.texts(css(".total")) == ["1 specimen, 2 stars"]
  expect tab.texts(css(".tag small")) == ["No. 1 ★★☆"]
}

test "the cabinet's newest find comes first, and a click on a find plays its ancestry" {
  tab = open_page()
  cabinet = [
    SavedFind { species: oradilla_grallator },
    SavedFind { species: arctagix_grallator, misses: 4, hints: 1 },
  ]
  store(tab, SavedNotebook { cabinet })
  tab.click("Cabinet 2")
  expect tab.texts(css(".total")) == ["2 specimens, 4 stars"]
  expect tab.texts(css(".tag b")) == ["Arctagix grallator", "Oradilla grallator"]
  expect tab.texts(css(".tag small")) == ["No. 2 ★☆☆", "No. 1 ★★★"]

  tab.click("Play the ancestry of Oradilla grallator")
  expect tab.is_visible("Branch 1 of 10")
  tab.click("Done")
  expect selected_name(tab) == "Oradilla grallator"
}

test "each specimen in the cabinet plays its own ancestry, with its own stars" {
  tab = open_page()
  cabinet = [
    SavedFind { species: oradilla_grallator },
    SavedFind { species: arctagix_grallator, misses: 1 },
  ]
  store(tab, SavedNotebook { cabinet })
  tab.click("Cabinet 2")
  tab.click("Play the ancestry of Arctagix grallator")
  expect tab.texts(css(".film h2, .film .stars")) == ["Arctagix grallator", "★★☆"]
  tab.click("Done")

  // Its parent isn't in the cabinet, so it has none.
  tab.click("Its parent")
  tab.click("Ancestry")
  expect tab.count(css(".film h2")) == 1 and tab.count(css(".film .stars")) == 0
}

test "nothing that she does takes a specimen or a star from her cabinet" {
  set_time_limit(3m)
  tab = open_page()
  store(tab, SavedNotebook { cabinet: [SavedFind { species: oradilla_grallator, misses: 1 }] })
  find(tab, "Arctagix grallator")
  for control in [
    "Place the specimen here",
    "Stay here",
    "Hint",
    "Mark matches",
    "Mark matches",
    css(".features li:first-child button"),
    "Clear",
    css(".branch:nth-of-type(1)"),
    "Ancestry",
    "Done",
    "Compare",
    "Find its lookalike",
    "Go to where they parted",
    "Stop comparing",
    "Field guide",
    "Back to the tree",
    "Cabinet 1",
    "Play the ancestry of Oradilla grallator",
    "Done",
    "Its parent",
  ] {
    tab.click(control)
  }

  tab.reload()
  tab.click("Cabinet 1")
  expect tab.texts(css(".tag")) == ["Oradilla grallator No. 1 ★★☆"]
}
