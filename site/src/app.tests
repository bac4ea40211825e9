import test_tabs { css, open_tab }

test "the page shows forty animals, beginning with the first" with test_tabs {
  tab = open_tab("/")
  expect tab.count(css(".animal")) == 40
  expect tab.texts(css("figcaption"))[0] == "Mater omnium"
}
