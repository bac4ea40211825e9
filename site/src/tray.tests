import test_tabs { css }
import ./testing/steps { climb, find, selected_name, way_to_first }
import ./testing/windows { open_page }

with test_tabs

test "the first specimen has six legs and a striped shell" {
  tab = open_page()
  expect tab.texts(css(".tray h2")) == ["Specimen no. 1"]
  expect tab.texts(css(".features li")) == [
    "plump body", "six legs", "stilts", "hooves", "spiral shell", "stripes", "teal coat",
    "gold trim", "stout neck", "tusks", "two eyes", "lantern", "frill", "stub tail", "no wings",
    "smooth belly",
  ]
}

test "matches are marked on the branches and in the tray, until that's turned off" {
  tab = open_page()
  expect tab.texts(css(".clue [role=img]")) == ["✓", "✓", "✓", "✗"]
  expect tab.texts(css(".ruled-out .name")) == ["Alaba palmipes"]
  climb(tab, [2])
  expect tab.texts(css(".features .shared"))
    == ["hooves", "lantern", "stub tail", "no wings", "smooth belly"]
  expect tab.texts(css(".progress")) == ["Selected species has 5 of 16"]

  tab.click("Mark matches")
  tab.reload()
  expect tab.count(css(".clue [role=img], .ruled-out, .shared, .progress")) == 0
}

test "following the six legs leads to a dead end, and a hint leads back" {
  tab = open_page()
  expect tab.has_text(css(".advice"), "More than one fits")
  climb(tab, [1])
  expect tab.has_text(css(".advice"), "None of these fits")
  tab.click("Hint")
  expect selected_name(tab) == "Mater omnium"
  tab.click("Hint")
  expect selected_name(tab) == "Alaba ungulata"
  expect tab.is_visible("Right so far. Next: hooves and lantern.")
}

test "the way to the first specimen ends at a species with all of its features" {
  tab = open_page()
  climb(tab, way_to_first)
  expect selected_name(tab) == "Oradilla grallator"
  expect tab.texts(css(".progress")) == ["Selected species has 16 of 16"]
}

test "a hint leads back to a wrong turn that's far from the root, and that costs a star too" {
  set_time_limit(2m)
  tab = open_page()
  climb(tab, [2, 1, 1, 1])
  tab.click("Hint")
  expect selected_name(tab) == "Quiligys cochleata"

  climb(tab, way_to_first[2..])
  tab.click("Place the specimen here")
  expect tab.texts(css(".film .stars")) == ["★★☆"]
}

test "there's no warning at a fork where just one branch fits" {
  tab = open_page()
  climb(tab, [2])
  expect tab.texts(css(".branch:not(.ruled-out) .name")) == ["Quiligys cochleata"]
  expect not tab.has_text(css(".fork"), "fits")
}

test "at the last fork, the matches tell the specimen from its sibling" {
  tab = open_page()
  find(tab, "Umbrosida laevis")
  expect tab.texts(css(".branch:not(.ruled-out) .name")) == ["Oradilla grallator"]
  expect tab.texts(css(".branch:nth-of-type(2) [role=img]")) == ["✓", "✓"]
}
