import test_tabs { css }
import ./evolution { tree_of_life }
import ./testing/notebooks { SavedNotebook, SavedPlate, merebinas_five, store, three_star_finds }
import ./testing/species { merebina_clavata }
import ./testing/steps {
  drawing, drawing_of, mount_at, name_in_hand, open_drawer, place_specimen, selected_name,
  upright_tree,
}
import ./testing/windows { open_page }

with test_tabs

test "five finds by eye at Merebina clavata earn gold, and a plate of eight species" {
  set_time_limit(4m)
  (tab, tree) = (open_page(), tree_of_life())
  mount_at(tab, "Merebina clavata")
  var handed = List<Text>()
  for number in 1..=5 {
    expect tab.texts(css(".expedition .stage")) == ["{number} of 5"]
    expect selected_name(tab) == "Merebina clavata" and tab.count(css(".branch")) == 3
    expect tab.count(css(".clue [role=img], .ruled-out")) == 0
    handed.push(place_specimen(tab, tree))
  }

  expect handed.sorted() == [
    "Galedotha unguifera",
    "Galedotha ungulata",
    "Loreparia spinosa",
    "Loreparia unguifera",
    "Xanecodon cygnea",
  ]
  expect tab.texts(css(".folio h2, .award b, .award span"))
    == ["Merebina clavata", "Gold medal", "15 of 15 stars"]
  expect upright_tree(tab) == [
    "Merebina clavata",
    "Xanecodon murina, 1 branch from Merebina clavata",
    "Galedotha ungulata, 1 branch from Xanecodon murina",
    "Galedotha unguifera, 1 branch from Xanecodon murina",
    "Xanecodon anota, 1 branch from Merebina clavata",
    "Loreparia unguifera, 1 branch from Xanecodon anota",
    "Loreparia spinosa, 1 branch from Xanecodon anota",
    "Xanecodon cygnea, 1 branch from Merebina clavata",
  ]
  for id in 10..=17 {
    expect drawing(tab, ".member[data-species='{id}']") == drawing_of(tree.genome(id))
  }

  tab.click("Back to the tree")
  expect selected_name(tab) == "Mater omnium" and name_in_hand(tab, tree) == "Oradilla grallator"
  expect tab.is_checked("Mark matches") and tab.texts(css(".count")) == ["5"]
  tab.click("Cabinet 5")
  expect tab.texts(css(".surveyed")) == ["0 of 7 surveyed"]
  tab.click("Close")
  mount_at(tab, "Merebina clavata")
  expect tab.has_text(css(".toasts"), "fewer than five") and tab.count(css(".expedition")) == 0
}

test "Escape leads from a plate back to the drawer that it was opened from" {
  tab = open_page()
  plate = SavedPlate { base: merebina_clavata, finds: three_star_finds(merebinas_five) }
  store(tab, SavedNotebook { plates: [plate] })
  open_drawer(tab, "Plates")
  tab.click(css(".plate-card"))
  expect tab.texts(css("dialog h2")) == ["Merebina clavata"]
  tab.press("escape")
  expect tab.texts(css("dialog h2, [aria-selected=true]")) == ["Your cabinet", "Plates"]
}
