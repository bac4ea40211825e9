import test_tabs { css }
import ./pages { climb, open_still, selected_name, way_to_first }

with test_tabs

test "the cabinet starts empty, and a hint costs the first specimen a star" {
  tab = open_still()
  tab.click("Cabinet 0")
  expect tab.has_text(css(".total"), "Nothing yet")
  tab.click("Close")

  tab.click("Hint")
  climb(tab, way_to_first[1..])

  // There's nothing left to give away here, so this one is free.
  tab.click("Hint")
  tab.click("Place the specimen here")
  tab.click("Next specimen")
  tab.click("Cabinet 1")
  expect tab.texts(css(".total")) == ["1 specimen, 2 stars"]
  expect tab.texts(css(".tag small")) == ["No. 1 ★★☆"]
}

test "the newest comes first, and a click on one plays its ancestry" {
  tab = open_still()
  tab.store(
    :local,
    "notebook",
    `{"cabinet":[{"species":25795,"misses":0,"hints":0},{"species":25793,"misses":4,"hints":1}]}`,
  )
  tab.click("Cabinet 2")
  expect tab.texts(css(".total")) == ["2 specimens, 4 stars"]
  expect tab.texts(css(".tag b")) == ["Arctagix grallator", "Oradilla grallator"]
  expect tab.texts(css(".tag small")) == ["No. 2 ★☆☆", "No. 1 ★★★"]

  tab.click("Play the ancestry of Oradilla grallator")
  expect tab.is_visible("Branch 1 of 10")
  tab.click("Done")
  expect selected_name(tab) == "Oradilla grallator"
}

test "each specimen in the cabinet plays its own ancestry, with its own stars" {
  tab = open_still()
  tab.store(
    :local,
    "notebook",
    `{"cabinet":[{"species":25795,"misses":0,"hints":0},{"species":25793,"misses":1,"hints":0}]}`,
  )
  tab.click("Cabinet 2")
  tab.click("Play the ancestry of Arctagix grallator")
  expect tab.texts(css(".film h2, .film .stars")) == ["Arctagix grallator", "★★☆"]
  tab.click("Done")

  // Its parent isn't in the cabinet, so it has none.
  tab.click("Its parent")
  tab.click("Ancestry")
  expect tab.count(css(".film h2")) == 1 and tab.count(css(".film .stars")) == 0
}
