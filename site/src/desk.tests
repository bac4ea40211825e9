// The ordinary hunt on the page: guesses, hints, and a second tab that gets there first.
import test_tabs { css }
import ./evolution { tree_of_life }
import ./names { name_of }
import ./testing/notebooks { saved_notebook, store_finds }
import ./testing/species { arctagix_grallator, oradilla_grallator, umbrosida_laevis }
import ./testing/steps {
  climb, drawing, drawing_of, find, selected_name, species_in_hand, way_to_first,
}
import ./testing/windows { open_page }

with test_tabs

// This leads to Arctagix grallator, whose parent is the first specimen's sibling.
const way_to_cousin = [2, 1, 2, 2, 1, 2, 3, 3, 2, 1, 1]

test "a wrong guess shows the common ancestor, and what only looks inherited" {
  tab = open_page()
  climb(tab, way_to_cousin)
  tab.click("Place the specimen here")
  expect tab.texts(css(".trio b")) == ["Your specimen", "Umbrosida laevis", "Arctagix grallator"]
  expect tab.texts(css(".trio small"))
    == ["1 branch later", "Most recent common ancestor", "2 branches later"]
  expect tab.count(css(".inherited li")) == 13
  expect tab.texts(css(".twice li")) == ["stilts"]
  expect tab.texts(css(".different li")) == ["frill / round ears", "no wings / feathered wings"]

  tab.click("Go to where they parted")
  expect selected_name(tab) == "Umbrosida laevis"
  expect tab.texts(css(".tray h2")) == ["Specimen no. 1"]
}

test "a wrong guess pictures the specimen, the ancestor and the guess, and keeps the name secret" {
  (tab, tree) = (open_page(), tree_of_life())
  find(tab, "Arctagix grallator")
  tab.click("Place the specimen here")
  pictures = [1, 2, 3].map(n => drawing(tab, ".trio figure:nth-child({n})"))
  expect tab.texts(css(".trio b")) == ["Your specimen", "Umbrosida laevis", "Arctagix grallator"]
  expect pictures == [oradilla_grallator, umbrosida_laevis, arctagix_grallator].map(
    id => drawing_of(tree.genome(id))
  )
  expect pictures[0] == drawing(tab, ".tray") and Set.of(pictures).size == 3
  expect not tab.has_text(css("dialog"), "Oradilla")

  // The miss costs a star, and leaves her where she was.
  tab.click("Stay here")
  expect selected_name(tab) == "Arctagix grallator"
  find(tab, "Oradilla grallator")
  tab.click("Place the specimen here")
  expect tab.texts(css(".film .stars")) == ["★★☆"]
}

test "the same wrong guess can't be made again, even after a reload" {
  set_time_limit(120s)
  tab = open_page()
  climb(tab, way_to_cousin)
  tab.click("Place the specimen here")
  tab.reload()
  climb(tab, way_to_cousin)
  expect tab.is_visible("You've tried the specimen here, and it didn't belong.")
  expect not tab.is_visible("Place the specimen here")
}

test "the right guess brings a new specimen, in every tab" {
  set_time_limit(120s)
  (tab, other) = (open_page(), open_page())
  climb(other, way_to_first)
  climb(tab, way_to_first)
  tab.click("Place the specimen here")
  expect other.texts(css(".tray h2")) == ["Specimen no. 2"]
  expect other.texts(css(".features li")) == tab.texts(css(".features li"))
  expect other.is_visible("This one is in your cabinet.")
}

test "specimen after specimen is one of a kind, and they come from all over the tree" {
  set_time_limit(3m)
  (tab, tree) = (open_page(), tree_of_life())
  var placed = List<Size>()
  for number in 1..=7 {
    expect tab.texts(css(".tray h2")) == ["Specimen no. {number}"]
    id = species_in_hand(tab, tree)
    find(tab, name_of(tree, id))
    tab.click("Place the specimen here")
    tab.click("Next specimen")
    placed.push(id)
  }

  // Near neighbors would all descend from the same great-grandchild of the first animal.
  expect Set.of(placed.map(id => tree.lineage(id)[3])).size >= 4
}

test "following the six legs leads to a dead end, and a hint leads back" {
  tab = open_page()
  expect tab.has_text(css(".advice"), "More than one fits")
  climb(tab, [1])
  expect tab.has_text(css(".advice"), "None of these fits")
  tab.click("Hint")
  expect selected_name(tab) == "Mater omnium"
  tab.click("Hint")
  expect selected_name(tab) == "Alaba ungulata"
  expect tab.is_visible("Right so far. Next: hooves and lantern.")
}

test "a hint leads back to a wrong turn that's far from the root, and that costs a star too" {
  set_time_limit(2m)
  tab = open_page()
  climb(tab, [2, 1, 1, 1])
  tab.click("Hint")
  expect selected_name(tab) == "Quiligys cochleata"

  climb(tab, way_to_first[2..])
  tab.click("Place the specimen here")
  expect tab.texts(css(".film .stars")) == ["★★☆"]
}

test "a guess at a specimen that another tab has just placed isn't held against the next" {
  tab = open_page()
  tab.type("Find a species", "Oradilla grallator")
  tab.press("enter")
  store_finds(tab, [oradilla_grallator], is_heard: false)
  tab.click("Place the specimen here")
  expect tab.count(css("dialog")) == 0
  expect tab.texts(css(".tray h2")) == ["Specimen no. 2"]
}

test "a hint about a specimen that another tab has just placed doesn't cost the next a star" {
  tab = open_page()
  store_finds(tab, [oradilla_grallator], is_heard: false)
  tab.click("Hint")
  expect saved_notebook(tab).hints == 0
  expect tab.texts(css(".tray h2")) == ["Specimen no. 2"]
  expect selected_name(tab) == "Mater omnium"

  // Now that she's seen the new specimen, a hint is about that one.
  tab.click("Hint")
  expect saved_notebook(tab).hints == 1
  expect selected_name(tab) == "Alaba ungulata"
}
