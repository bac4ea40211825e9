import test_tabs { css }
import ./pages { climb, open_still, selected_name, way_to_first }

with test_tabs

// This leads to Arctagix grallator, whose parent is the first specimen's sibling.
const way_to_cousin = [2, 1, 2, 2, 1, 2, 3, 3, 2, 1, 1]

test "a wrong guess shows the common ancestor, and what only looks inherited" {
  tab = open_still()
  climb(tab, way_to_cousin)
  tab.click("Place the specimen here")
  expect tab.texts(css(".trio b")) == ["Your specimen", "Umbrosida laevis", "Arctagix grallator"]
  expect tab.texts(css(".trio small"))
    == ["1 branch later", "Most recent common ancestor", "2 branches later"]
  expect tab.count(css(".inherited li")) == 13
  expect tab.texts(css(".twice li")) == ["stilts"]
  expect tab.texts(css(".different li")) == ["frill / round ears", "no wings / feathered wings"]

  tab.click("Go to where they parted")
  expect selected_name(tab) == "Umbrosida laevis"
  expect tab.texts(css(".tray h2")) == ["Specimen no. 1"]
}

test "the same wrong guess can't be made again, even after a reload" {
  set_time_limit(120s)
  tab = open_still()
  climb(tab, way_to_cousin)
  tab.click("Place the specimen here")
  tab.reload()
  climb(tab, way_to_cousin)
  expect tab.is_visible("You've tried the specimen here, and it didn't belong.")
  expect not tab.is_visible("Place the specimen here")
}

test "the right guess brings a new specimen, in every tab" {
  set_time_limit(120s)
  (tab, other) = (open_still(), open_still())
  climb(other, way_to_first)
  climb(tab, way_to_first)
  tab.click("Place the specimen here")
  expect other.texts(css(".tray h2")) == ["Specimen no. 2"]
  expect other.texts(css(".features li")) == tab.texts(css(".features li"))
  expect other.is_visible("This one is in your cabinet.")
}

test "a notebook that names a species that doesn't exist is started again" {
  tab = open_still()
  tab.store(:local, "notebook", `{"cabinet":[{"species":50000,"misses":0,"hints":0}]}`)
  tab.reload()
  expect tab.texts(css(".tray h2")) == ["Specimen no. 1"]
}

test "a guess at a specimen that another tab has just placed isn't held against the next" {
  tab = open_still()
  tab.type("Find a species", "Oradilla grallator")
  tab.press("enter")
  tab.store(
    :local,
    "notebook",
    `{"cabinet":[{"species":25795,"misses":0,"hints":0}]}`,
    is_heard: false,
  )
  tab.click("Place the specimen here")
  expect tab.count(css("dialog")) == 0
  expect tab.texts(css(".tray h2")) == ["Specimen no. 2"]
}

test "the first animal, which has no ancestry to play, can't be put in the cabinet by hand" {
  tab = open_still()
  tab.store(:local, "notebook", `{"cabinet":[{"species":0,"misses":0,"hints":0}]}`)
  tab.reload()
  expect tab.texts(css(".count")) == ["0"]
}
