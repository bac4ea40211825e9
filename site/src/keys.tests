import test_tabs { css }
import ./testing/steps { selected_name }
import ./testing/windows { open_page }

with test_tabs

test "the keys take branches and go back, but not while a name is being typed" {
  tab = open_page()
  for key in ["2", "3", "1", "2", "p"] { tab.press(key) }
  expect selected_name(tab) == "Quiligys cochleata"
  tab.press("/")
  tab.press("p")
  expect tab.value("Find a species") == "p" and selected_name(tab) == "Quiligys cochleata"
}

test "the keys open the cabinet and the guide" {
  (key, title) = each(("c", "Your cabinet"), ("?", "Field guide"))
  tab = open_page()
  tab.press(key)
  expect tab.texts(css("dialog h2")) == [title]
}

test "the keys leave the tree alone while the guide is open" {
  tab = open_page()
  tab.click("Field guide")
  tab.press("1")
  tab.click("Back to the tree")
  expect selected_name(tab) == "Mater omnium"
}
