import test_tabs { css }
import ../evolution { tree_of_life }
import ../testing/notebooks { store_finds }
import ../testing/ruler { center_of, species_of }
import ../testing/species { galedotha_ungulata, oradilla_grallator, rhoduna_striata }
import ../testing/steps { find, scattered_tips }
import ../testing/windows { desktop, open_page, phone }

with test_tabs

test "a find is starred on its picture, and its neighbors aren't" {
  tab = open_page()
  find(tab, "Oradilla grallator")
  expect tab.count(css(".find")) == 0
  tab.click("Place the specimen here")
  tab.click("Next specimen")
  find(tab, "Umbrosida laevis")
  expect species_of(tab, ".find") == [oradilla_grallator]
  picture = tab.bounding_box(css(".medallion[data-species='25795'] > circle"))
  expect picture.overlaps(tab.bounding_box(css(".find")))
}

test "zoomed right out, a star is where its find's pin points" {
  set_time_limit(2m)
  size = each(desktop, phone)
  tab = open_page(size: size)
  store_finds(tab, [oradilla_grallator, rhoduna_striata, galedotha_ungulata])
  find(tab, "Rhoduna striata")
  tab.click("Whole tree")
  for _ in 0..2 { tab.click("Zoom out") }

  (stars, pin) = (tab.bounding_boxes(css(".find")), tab.bounding_box(css(".pin")))
  expect species_of(tab, ".find") == [oradilla_grallator, rhoduna_striata, galedotha_ungulata]
  expect stars.all(star => star.width > 12.0 and star.overlaps(tab.bounding_box(css("#map"))))
  expect (center_of(stars[1]) - point(center_of(pin).x, pin.y + pin.height + 10.0)).length() < 2.0
}

test "all of 200 finds are starred on the whole tree" {
  tab = open_page()
  store_finds(tab, scattered_tips(tree_of_life(), 200))
  expect tab.count(css(".find")) == 200
}
