// The notebook's saved form. It's spelled out here, since people's browsers hold this very text.
import test_tabs { css }
import ./evolution { tree_of_life }
import ./testing/notebooks { SavedNotebook, saved_text, store }
import ./testing/species { oradilla_grallator }
import ./testing/steps { find, name_in_hand }
import ./testing/windows { open_page }

with test_tabs

test "a hint on an expedition is saved with the expedition, and the rest as it was" {
  two_hunts = `{"ruled_out":[48918],`
    + `"expedition":{"base":10,"specimens":[12,13,15,16,17],"ruled_out":[13],"hints":1}}`
  tab = open_page()
  tab.store(:local, "notebook", two_hunts)
  tab.click("Hint")
  expect tab.stored(:local, "notebook")
    == `{"cabinet":[],"ruled_out":[48918],"hints":0,"search_from":25795,"expedition":{"base":10,`
      + `"specimens":[12,13,15,16,17],"finds":[],"ruled_out":[13],"hints":2},"plates":[]}`
}

test "a cabinet from before expeditions opens as it was" {
  (tab, tree) = (open_page(), tree_of_life())
  tab.store(
    :local,
    "notebook",
    `{"cabinet":[{"species":25795,"misses":0,"hints":0},{"species":25793,"misses":1,"hints":0},`
      + `{"species":24305,"misses":1,"hints":2}],"ruled_out":[13],"hints":1,"search_from":11}`,
  )
  tab.reload()
  expect name_in_hand(tab, tree) == "Galedotha ungulata"
  tab.click("Cabinet 3")
  expect tab.texts(css(".tag small")) == ["No. 3 ★☆☆", "No. 2 ★★☆", "No. 1 ★★★"]
}

test "what a saved notebook leaves out is as it is in a new one" {
  (saved, count, stage) = each(
    (`{}`, "0", ""),
    (`{"cabinet":[{"species":25795,"misses":0,"hints":0}]}`, "1", ""),
    (`{"expedition":{"base":10,"specimens":[12,13,15,16,17]}}`, "0", "1 of 5"),
  )
  tab = open_page()
  tab.store(:local, "notebook", saved)
  expect tab.texts(css(".count")) == [count] and tab.texts(css(".stage")).join("") == stage
  tab.click("Hint")
  expect tab.stored(:local, "notebook.unread") is none
  expect (saved_text(tab) else "").contains(`"ruled_out":[],"hints":1`)
}

test "a saved notebook that rules out its own specimen doesn't stop her from placing it" {
  tab = open_page()
  store(tab, SavedNotebook { ruled_out: [oradilla_grallator] })
  find(tab, "Oradilla grallator")
  expect tab.texts(css(".verdict")) == []
  tab.click("Place the specimen here")
  expect tab.texts(css(".tray h2")) == ["Specimen no. 2"]
}

test "a notebook that names a species that doesn't exist is started again" {
  tab = open_page()
  tab.store(:local, "notebook", `{"cabinet":[{"species":50000,"misses":0,"hints":0}]}`)
  tab.reload()
  expect tab.texts(css(".tray h2")) == ["Specimen no. 1"]
}

test "a notebook that has a species in its cabinet twice is started again" {
  tab = open_page()
  entry = `{"species":25795,"misses":0,"hints":0}`
  tab.store(:local, "notebook", "\{\"cabinet\":[{entry},{entry}]}")
  tab.reload()
  expect tab.texts(css(".count")) == ["0"]

  tab.store(:local, "notebook", "\{\"cabinet\":[{entry}]}")
  expect tab.texts(css(".count")) == ["1"]
}

test "the first animal, which has no ancestry to play, can't be put in the cabinet by hand" {
  tab = open_page()
  tab.store(:local, "notebook", `{"cabinet":[{"species":0,"misses":0,"hints":0}]}`)
  tab.reload()
  expect tab.texts(css(".count")) == ["0"]
}

test "the text of a notebook that can't be read is kept when a new one is saved over it" {
  damaged = `{"cabinet":[{"species":50000,"misses":0,"hints":0}]}`
  tab = open_page()
  tab.store(:local, "notebook", damaged)
  tab.reload()
  tab.click("Hint")
  expect tab.texts(css(".count")) == ["0"]
  expect tab.stored(:local, "notebook.unread") == damaged
}
