import test_tabs { css }
import ./testing/steps { climb, way_to_first }
import ./testing/windows { open_page }

with test_tabs

test "traced features are counted on each branch, and lit where they're inherited" {
  tab = open_page()
  tab.click("six legs")
  expect tab.texts(css(".carriers"))[0] == "19,999 of them lit"
  expect tab.count(css(".medallion.traced[data-species='1']")) == 1
  expect tab.count(css(".medallion.traced[data-species='20000']")) == 0

  tab.click("stripes")
  expect tab.texts(css(".carriers")) == ["2,783 of them lit", "456 of them lit", "535 of them lit"]
  expect tab.texts(css(".legend span")) == ["3,774 species, from 445 separate origins"]
  tab.click("Clear")
  expect tab.count(css(".legend, .carriers, .traced")) == 0
}

test "a fourth traced feature replaces the first, and a second press stops tracing one" {
  tab = open_page()
  for label in ["tusks", "frill", "stilts", "hooves", "stilts"] {
    tab.click(css(".chip", text: label))
  }

  expect tab.texts(css(".legend b")) == ["frill + hooves"]
}

test "the next specimen starts with nothing traced" {
  tab = open_page()
  tab.click("tusks")
  climb(tab, way_to_first)
  expect tab.count(css(".legend")) == 1
  tab.click("Place the specimen here")
  expect tab.count(css(".legend")) == 0
}
