import test_tabs { css }
import ./testing/steps { climb, find, selected_name }
import ./testing/windows { open_page }

with test_tabs

test "the first fork shows three branches that add up to the whole tree" {
  tab = open_page()
  expect selected_name(tab) == "Mater omnium"
  expect tab.texts(css(".rank")) == ["Ancestor of 49,999"]
  expect tab.texts(css(".branch .name")) == ["Alaba hexapus", "Alaba ungulata", "Alaba palmipes"]
  expect tab.texts(css(".branch .size"))
    == ["19,999 species this way", "15,715 species this way", "14,285 species this way"]
  expect tab.texts(css(".clue b")) == ["six legs", "hooves", "lantern", "flippers"]
  expect tab.texts(css(".clue small")) == ["in all", "in all", "in 33%", "in all"]
  expect tab.is_disabled("Its parent")
}

test "a branch's changes are the same in the panel and on the map" {
  tab = open_page()
  climb(tab, [2])
  expect tab.texts(css(".origin")) == ["peg feet → hooves", "bare head → lantern"]
  expect tab.texts(css(".marks[data-species='20000'] > div")) == ["hooves", "lantern"]
  expect tab.attribute(css(".medallion.selected"), "data-species") == "20000"
}

test "pointing at a branch's card picks it out on the map" {
  tab = open_page()
  tab.hover(css(".branch:nth-of-type(3)"))
  expect tab.attribute(css(".pointed-at"), "data-species") == "35715"
  tab.hover("Hint")
  expect tab.count(css(".pointed-at")) == 0
}

test "there's no warning at a fork where just one branch fits" {
  tab = open_page()
  climb(tab, [2])
  expect tab.texts(css(".branch:not(.ruled-out) .name")) == ["Quiligys cochleata"]
  expect not tab.has_text(css(".fork"), "fits")
}

test "at the last fork, the matches tell the specimen from its sibling" {
  tab = open_page()
  find(tab, "Umbrosida laevis")
  expect tab.texts(css(".branch:not(.ruled-out) .name")) == ["Oradilla grallator"]
  expect tab.texts(css(".branch:nth-of-type(2) [role=img]")) == ["✓", "✓"]
}
