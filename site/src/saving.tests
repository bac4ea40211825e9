// The notebook's saved form. It's spelled out here, since people's browsers hold this very text.
import test_tabs { css }
import ./testing/notebooks { saved_text }
import ./testing/windows { open_page }

with test_tabs

test "a hint on an expedition is saved with the expedition, and the rest as it was" {
  two_hunts = `{"ruled_out":[48918],`
    + `"expedition":{"base":10,"specimens":[12,13,15,16,17],"ruled_out":[13],"hints":1}}`
  tab = open_page()
  tab.store(:local, "notebook", two_hunts)
  tab.click("Hint")
  expect tab.stored(:local, "notebook")
    == `{"cabinet":[],"ruled_out":[48918],"hints":0,"search_from":25795,"expedition":{"base":10,`
      + `"specimens":[12,13,15,16,17],"finds":[],"ruled_out":[13],"hints":2},"plates":[]}`
}

test "the text of a notebook that can't be read is kept when a new one is saved over it" {
  damaged = `{"cabinet":[{"species":50000,"misses":0,"hints":0}]}`
  tab = open_page()
  tab.store(:local, "notebook", damaged)
  tab.reload()
  tab.click("Hint")
  expect tab.texts(css(".count")) == ["0"]
  expect tab.stored(:local, "notebook.unread") == damaged
}

test "what a saved notebook leaves out is as it is in a new one" {
  (saved, count, stage) = each(
    (`{}`, "0", ""),
    (`{"cabinet":[{"species":25795,"misses":0,"hints":0}]}`, "1", ""),
    (`{"expedition":{"base":10,"specimens":[12,13,15,16,17]}}`, "0", "1 of 5"),
  )
  tab = open_page()
  tab.store(:local, "notebook", saved)
  expect tab.texts(css(".count")) == [count] and tab.texts(css(".stage")).join("") == stage
  tab.click("Hint")
  expect tab.stored(:local, "notebook.unread") is none
  expect (saved_text(tab) else "").contains(`"ruled_out":[],"hints":1`)
}
