import test_tabs { css }
import ./testing/steps { climb, drawing, selected_name, way_to_first }
import ./testing/windows { is_in_window, open_page, phone }

with test_tabs

test "the first specimen has six legs and a striped shell" {
  tab = open_page()
  expect tab.texts(css(".tray h2")) == ["Specimen no. 1"]
  expect tab.texts(css(".features li")) == [
    "plump body", "six legs", "stilts", "hooves", "spiral shell", "stripes", "teal coat",
    "gold trim", "stout neck", "tusks", "two eyes", "lantern", "frill", "stub tail", "no wings",
    "smooth belly",
  ]
}

test "matches are marked on the branches and in the tray, until that's turned off" {
  tab = open_page()
  expect tab.texts(css(".clue [role=img]")) == ["✓", "✓", "✓", "✗"]
  expect tab.texts(css(".ruled-out .name")) == ["Alaba palmipes"]
  climb(tab, [2])
  expect tab.texts(css(".features .shared"))
    == ["hooves", "lantern", "stub tail", "no wings", "smooth belly"]
  expect tab.texts(css(".progress")) == ["Selected species has 5 of 16"]

  tab.click("Mark matches")
  tab.reload()
  expect tab.count(css(".clue [role=img], .ruled-out, .shared, .progress")) == 0
}

test "the way to the first specimen ends at a species with all of its features" {
  tab = open_page()
  climb(tab, way_to_first)
  expect selected_name(tab) == "Oradilla grallator"
  expect tab.texts(css(".progress")) == ["Selected species has 16 of 16"]
}

test "the specimen is enlarged with all sixteen features, which can be traced from there" {
  tab = open_page(size: phone)
  tab.click("Enlarge the specimen")
  expect drawing(tab, "dialog") == drawing(tab, ".tray")
  expect tab.bounding_box(css("dialog .portrait")).width > 300.0
  expect tab.texts(css("dialog .chip")) == tab.texts(css(".features li"))
  expect tab.bounding_boxes(css("dialog .chip")).count(chip => is_in_window(chip, phone)) == 16

  tab.click(css("dialog .chip", text: "tusks"))
  tab.click("Close")
  expect tab.texts(css(".legend b")) == ["tusks"]
}
