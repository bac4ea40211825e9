import test_tabs { css }
import ./testing/steps { selected_name }
import ./testing/windows { open_page }

with test_tabs

test "a species is found by part of its name" {
  tab = open_page()
  tab.type("Find a species", "qqq")
  expect tab.is_visible("No species has that name.")
  tab.type("Find a species", "oradilla gr")
  expect tab.texts(css("[role=option]")) == ["Oradilla grallator"]
  tab.press("enter")
  expect selected_name(tab) == "Oradilla grallator"
  expect tab.value("Find a species") == ""
}

test "a whole name and Enter lead to that species, and not to one with a longer name" {
  tab = open_page()
  tab.type("Find a species", "Rhoduna striata")
  tab.press("enter")
  expect selected_name(tab) == "Rhoduna striata"
}
