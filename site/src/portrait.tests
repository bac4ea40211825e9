import test_tabs { css }
import ./art/color { Color }
import ./evolution { tree_of_life }
import ./names { name_of }
import ./testing/notebooks { store_finds }
import ./testing/species { arctagix_grallator, oradilla_grallator }
import ./testing/steps { climb, drawing, drawing_of }
import ./testing/windows { open_page }

with test_tabs

fn rgb(color: Color) -> Text { "rgb({color.red} {color.green} {color.blue})" }

test "the specimen is painted in its own colors" {
  tab = open_page()
  shapes = animal.draw(Look.of(tree_of_life().genome(oradilla_grallator)))
  expect drawing(tab, ".tray").size == shapes.size
  for i, shape in shapes {
    path = css(".tray .animal path:nth-child({i + 1})")
    expect tab.attribute(path, "stroke") == rgb(shape.stroke)
    expect (tab.attribute(path, "fill-opacity") == "0") == (shape.fill is none)
    if shape.fill is some(fill) { expect tab.attribute(path, "fill") == rgb(fill) }
  }
}

test "the pictures on the map, the cards and the trail are of the species that they stand for" {
  set_time_limit(2m)
  (tab, tree) = (open_page(), tree_of_life())
  climb(tab, [2, 1, 2])
  for i, id in [0, 20_000, 20_001, 24_118] {
    step = ".trail button:nth-child({i + 1})"
    expect tab.attribute(css(step), "aria-label") == name_of(tree, id)
    expect drawing(tab, step) == drawing_of(tree.genome(id))
  }

  for i, id in [24_119, 25_470, 26_820] {
    for picture in [".branch:nth-of-type({i + 1})", ".medallion[data-species='{id}']"] {
      expect drawing(tab, picture) == drawing_of(tree.genome(id))
    }
  }
}

test "a species is the same animal on its card, on the map, in the trail and in the heading" {
  tab = open_page()
  (parent, card) = (drawing(tab, ".fork header"), drawing(tab, ".branch:nth-of-type(2)"))
  expect card != parent
  climb(tab, [2])
  for picture in [".fork header", ".medallion.selected", ".trail [aria-current]"] {
    expect drawing(tab, picture) == card
  }
}

test "the pictures in the search, at a tip and in the cabinet are of their species" {
  set_time_limit(2m)
  tab = open_page()
  cousin = drawing_of(tree_of_life().genome(arctagix_grallator))
  tab.type("Find a species", "Arctagix grallator")
  expect drawing(tab, "[role=option]") == cousin
  tab.press("enter")
  expect drawing(tab, ".tip-picture") == cousin

  store_finds(tab, [arctagix_grallator])
  tab.click(css(".trail button:first-child"))
  tab.click("Cabinet 1")
  expect drawing(tab, "button.niche") == cousin
}
