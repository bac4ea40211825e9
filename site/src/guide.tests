import test_tabs { css }
import ./testing/windows { open_page }

with test_tabs

test "the guide tells of expeditions, the survey and puzzle links" {
  tab = open_page()
  tab.click("Field guide")
  expect tab.texts(css(".guide li b"))[3..]
    == ["Mount an expedition", "Complete the survey", "Set a friend a puzzle"]
}
