import test_tabs { BrowserTab, css }
import ./evolution { tree_of_life }
import ./testing/notebooks { six_surveyed, store }
import ./testing/species {
  ambrecosa_clavata, halacera_fulgurata, rhoduna_striata, xanecodon_cygnea,
}
import ./testing/steps {
  drawing, drawing_of, find, name_in_hand, open_drawer, place_specimen, selected_name,
}
import ./testing/windows { open_page }
import ./tree { Tree }

with test_tabs

test "a new survey pictures the seven founders, with no medals, and there are no plates" {
  (tab, tree) = (open_page(), tree_of_life())
  open_drawer(tab, "Survey")
  expect tab.texts(css(".cabinet p.surveyed")) == ["0 of 7 surveyed"]
  expect tab.texts(css(".founder small")) == List<Text>.filled(7, "Not yet surveyed")
  for i, id in [2, 10_910, 20_001, 27_858, 35_716, 40_978, 45_490] {
    expect drawing(tab, ".founder:nth-child({i + 1})") == drawing_of(tree.genome(id))
    expect tab.texts(css(".founder:nth-child({i + 1}) b")) == [name_of(tree, id)]
  }

  tab.click("Plates")
  expect tab.has_text(css(".drawer"), "No plates yet")
}

test "from the survey, she can mount one expedition at a time" {
  tab = open_page()
  open_drawer(tab, "Survey")
  tab.click("Mount an expedition at Quiligys cochleata")
  expect tab.count(css("dialog")) == 0 and selected_name(tab) == "Quiligys cochleata"
  open_drawer(tab, "Survey")
  expect tab.is_disabled("Mount an expedition at Halacera turrita")
}

// Returns the branches that the five came from.
fn survey_halacera(tab: BrowserTab, tree: Tree, hints: Int) -> List<Text> {
  open_drawer(tab, "Survey")
  tab.click("Mount an expedition at Halacera turrita")
  index = names.index_of(tree)
  branches = List.filled_by(5, i => {
    if i < hints { tab.click("Hint") }
    id = index.find(place_specimen(tab, tree).lower_ascii()) else panic("it has a name")
    name_of(tree, tree.lineage(id)[3])
  })

  Set.of(branches).keys().sorted()
}

test "twelve stars at a founder earn silver, which a later bronze there doesn't replace" {
  set_time_limit(6m)
  (tab, tree) = (open_page(), tree_of_life())
  for (hints, award) in [(3, "Silver medal 12 of 15 stars"), (4, "Bronze medal 11 of 15 stars")] {
    expect survey_halacera(tab, tree, hints)
      == ["Mormososa crassicollis", "Mormososa grallator", "Mormososa striata"]
    expect tab.texts(css(".award, .folio .surveyed")) == [award, "1 of 7 surveyed"]
    expect tab.count(css(".celebration")) == 0
    tab.click("Back to the tree")
  }

  tab.reload()
  open_drawer(tab, "Survey")
  expect tab.texts(css(".cabinet p.surveyed")) == ["1 of 7 surveyed"]
  expect tab.texts(css(".founder:has(.silver) :is(b, small)"))
    == ["Halacera turrita", "Silver medal"]
  expect tab.count(css(".founder .medal")) == 1

  tab.click("Plates")
  expect tab.texts(css(".plate-card small"))
    == ["Plate 2 · Bronze medal, 11 stars", "Plate 1 · Silver medal, 12 stars"]
  tab.click(css(".plate-card:last-child"))
  expect tab.texts(css(".award")) == ["Silver medal 12 of 15 stars"]
  tab.click("Back to the cabinet")
  expect tab.count(css(".plate-card")) == 2
}

test "the seventh founder is celebrated, and a second plate from the first isn't" {
  set_time_limit(3m)
  (base, last, count) =
    each((ambrecosa_clavata, rhoduna_striata, 7), (halacera_fulgurata, xanecodon_cygnea, 6))
  tab = open_page()
  store(tab, six_surveyed(base, last))
  _ = place_specimen(tab, tree_of_life())
  expect tab.is_visible("The survey is complete!") == (count == 7)
  tab.click("Back to the tree")
  open_drawer(tab, "Survey")
  expect tab.texts(css(".cabinet p.surveyed")) == ["{count} of 7 surveyed"]
  expect tab.is_visible("The survey is complete!") == (count == 7)
}

test "a newcomer is told of the survey after her first find, and not after her second" {
  set_time_limit(2m)
  (tab, tree) = (open_page(), tree_of_life())
  find(tab, "Oradilla grallator")
  tab.click("Place the specimen here")
  expect tab.has_text(css(".invitation"), "seven founders")
  tab.click("See the survey")
  expect tab.count(css(".founder")) == 7
  tab.click("Close")
  expect selected_name(tab) == "Mater omnium"

  find(tab, name_in_hand(tab, tree))
  tab.click("Place the specimen here")
  expect tab.is_visible("Next specimen") and tab.count(css(".invitation")) == 0
}
