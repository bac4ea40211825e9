// Expeditions, as they're played on the page.
import test_tabs { BrowserTab, css }
import ./evolution { tree_of_life }
import ./testing/notebooks {
  SavedExpedition, SavedNotebook, at_merebina, merebinas_five, saved_text, six_surveyed, store,
}
import ./testing/species {
  galedotha_unguifera, halacera_fulgurata, merebina_clavata, rhoduna_striata, xanecodon_cygnea,
}
import ./testing/steps { find, mount_at, name_in_hand, open_drawer, place_specimen, selected_name }
import ./testing/windows { open_page }

with test_tabs

const matches = ".clue [role=img], .ruled-out, .shared, .progress"

fn stage(tab: BrowserTab) -> List<Text> { tab.texts(css(".expedition .link, .expedition .stage")) }

test "an expedition with fewer than five to be had is refused, and nothing changes" {
  tab = open_page()
  tab.click("Hint")
  (saved, features) = (saved_text(tab), tab.texts(css(".features li")))
  mount_at(tab, "Brachomella spinosa")
  expect tab.has_text(
    css(".toasts"),
    "fewer than five specimens to be had from Brachomella spinosa",
  )
  expect stage(tab) == [] and tab.is_checked("Mark matches")
  expect saved_text(tab) == saved and tab.texts(css(".features li")) == features
}

test "an expedition survives a reload, and giving up keeps the finds and the specimen set aside" {
  set_time_limit(3m)
  (tab, tree) = (open_page(), tree_of_life())
  tab.click("Hint")
  mount_at(tab, "Dorabosa thalassina")
  expect stage(tab) == ["Dorabosa thalassina", "1 of 5"]
  expect tab.count(css(matches)) == 0 and tab.is_disabled("Mark matches")
  expect not tab.is_checked("Mark matches") and not tab.is_visible("Mount an expedition")

  var handed = [place_specimen(tab, tree), place_specimen(tab, tree)][..].map(name => copy name)
  expect selected_name(tab) == "Dorabosa thalassina"
  handed.push(name_in_hand(tab, tree))
  tab.reload()
  expect stage(tab) == ["Dorabosa thalassina", "3 of 5"] and name_in_hand(tab, tree) == handed[2]
  expect selected_name(tab) == "Dorabosa thalassina"
  six = [
    "Peludora cervina", "Peludora hyalina", "Elubita podophthalma", "Elubita cyclops",
    "Arctagix grallator", "Arctagix erecta",
  ]
  expect six.count(name => handed.has(name)) == 3

  tab.click("Hint")
  tab.click("Give up")
  tab.click("Carry on")
  expect stage(tab) == ["Dorabosa thalassina", "3 of 5"]
  tab.click("Give up")
  tab.click("Give it up")
  expect stage(tab) == [] and tab.texts(css(".count")) == ["2"]
  expect tab.is_checked("Mark matches") and tab.count(css(matches)) > 0
  expect selected_name(tab) == "Mater omnium" and name_in_hand(tab, tree) == "Oradilla grallator"
  open_drawer(tab, "Plates")
  expect tab.has_text(css(".drawer"), "No plates yet")
  tab.click("Close")

  find(tab, "Oradilla grallator")
  tab.click("Place the specimen here")
  expect tab.texts(css(".film .stars")) == ["★★☆"]
}

test "if she had Mark matches off, it's still off after an expedition" {
  tab = open_page()
  tab.click("Mark matches")
  mount_at(tab, "Merebina clavata")
  tab.click("Give up")
  tab.click("Give it up")
  expect tab.is_enabled("Mark matches") and not tab.is_checked("Mark matches")
}

test "a wrong guess on an expedition is compared as usual, and costs that specimen a star" {
  (tab, tree) = (open_page(), tree_of_life())
  mount_at(tab, "Merebina clavata")
  find(tab, "Oradilla grallator")
  tab.click("Place the specimen here")
  expect tab.texts(css(".trio b")) == ["Your specimen", "Mater omnium", "Oradilla grallator"]
  tab.click("Stay here")
  expect tab.is_visible("You've tried the specimen here, and it didn't belong.")

  tab.click("Merebina clavata")
  expect selected_name(tab) == "Merebina clavata"
  name = name_in_hand(tab, tree)
  find(tab, name)
  tab.click("Place the specimen here")
  expect tab.texts(css(".film h2, .film .stars")) == [name, "★★☆"]
  expect selected_name(tab) == name
}

test "a find in one tab takes the other back to the base, with the second specimen" {
  set_time_limit(2m)
  (tab, other, tree) = (open_page(), open_page(), tree_of_life())
  mount_at(tab, "Merebina clavata")
  expect stage(other) == ["Merebina clavata", "1 of 5"]
  find(other, "Oradilla grallator")
  _ = place_specimen(tab, tree)
  expect stage(other) == ["Merebina clavata", "2 of 5"]
    and selected_name(other) == "Merebina clavata"
  expect name_in_hand(other, tree) == name_in_hand(tab, tree)
}

test "a late guess or hint about an expedition's first specimen costs its second nothing" {
  set_time_limit(3m)
  (species, control) = each(
    ("Merebina clavata", "Hint"),
    ("Galedotha ungulata", "Place the specimen here"),
    ("Galedotha unguifera", "Place the specimen here"),
    ("Xanecodon cygnea", "Place the specimen here"),
  )
  tab = open_page()
  store(tab, at_merebina(0))
  find(tab, species)
  store(tab, at_merebina(1), is_heard: false)
  tab.click(control)
  expect stage(tab) == ["Merebina clavata", "2 of 5"] and tab.count(css("dialog")) == 0

  find(tab, "Galedotha unguifera")
  tab.click("Place the specimen here")
  expect tab.texts(css(".film .stars")) == ["★★★"]
}

test "a tab that hasn't heard of an expedition can't mount a second over it" {
  tab = open_page()
  store(tab, at_merebina(1), is_heard: false)
  tab.click("Mount an expedition")
  expect tab.has_text(css(".toasts"), "You're already on an expedition.")
  expect stage(tab) == ["Merebina clavata", "2 of 5"]
}

test "giving up doesn't end an expedition that another tab mounted meanwhile" {
  tab = open_page()
  tab.click("Mount an expedition")
  tab.click("Give up")
  store(tab, at_merebina(1))
  tab.click("Give it up")
  expect stage(tab) == ["Merebina clavata", "2 of 5"]
}

test "on a small laptop, an expedition's banner leaves all sixteen features in sight" {
  tab = open_page(size: (1366, 650))
  mount_at(tab, "Merebina clavata")
  footer = tab.bounding_box(css(".tray footer"))
  expect tab.bounding_boxes(css(".features li")).count(it => it.y + it.height <= footer.y) == 16
}

// An ordinary hunt and an expedition, each with slips of its own.
const two_hunts = SavedNotebook {
  ruled_out: [rhoduna_striata],
  expedition: SavedExpedition {
    base: merebina_clavata,
    specimens: merebinas_five,
    ruled_out: [galedotha_unguifera],
    hints: 1,
  },
}

fn has_tried(tab: BrowserTab, name: Str) -> Bool {
  find(tab, name)
  tab.is_visible("You've tried the specimen here, and it didn't belong.")
}

test "an expedition and the specimen set aside each keep their own hints and wrong guesses" {
  set_time_limit(2m)
  tab = open_page()
  store(tab, two_hunts)
  expect has_tried(tab, "Galedotha unguifera") and not has_tried(tab, "Rhoduna striata")
  find(tab, "Galedotha ungulata")
  tab.click("Place the specimen here")
  expect tab.texts(css(".film .stars")) == ["★☆☆"]
  tab.click("Next specimen")

  tab.click("Give up")
  tab.click("Give it up")
  expect has_tried(tab, "Rhoduna striata") and not has_tried(tab, "Galedotha unguifera")
  find(tab, "Oradilla grallator")
  tab.click("Place the specimen here")
  expect tab.texts(css(".film .stars")) == ["★★☆"]
}

test "an expedition outlasts a hint that leads back past its base, and Escape at Give up" {
  tab = open_page()
  store(tab, two_hunts)
  find(tab, "Oradilla grallator")
  tab.click("Hint")
  expect selected_name(tab) == "Mater omnium" and stage(tab) == ["Merebina clavata", "1 of 5"]
  expect tab.is_visible("You turned the wrong way at this fork.")

  tab.click("Give up")
  expect tab.count(css("dialog")) == 1
  tab.press("escape")
  expect tab.count(css("dialog")) == 0 and stage(tab) == ["Merebina clavata", "1 of 5"]
}

test "nothing that she does on an expedition takes a medal, or a star from the specimen set aside" {
  set_time_limit(4m)
  (tab, tree) = (open_page(), tree_of_life())
  store(tab, six_surveyed(halacera_fulgurata, xanecodon_cygnea))
  tab.click("Hint")
  _ = place_specimen(tab, tree)
  tab.click("Back to the tree")
  open_drawer(tab, "Survey")
  tab.click("Mount an expedition at Halacera turrita")
  find(tab, "Oradilla grallator")
  for control in [
    "Place the specimen here",
    "Stay here",
    "Hint",
    "Enlarge the specimen",
    "Close",
    "Cabinet 1",
    "Plates",
    css(".plate-card:first-child"),
    css(".member[data-species='10']"),
    "Give up",
    "Give it up",
  ] {
    tab.click(control)
  }

  tab.reload()
  find(tab, "Oradilla grallator")
  tab.click("Place the specimen here")
  expect tab.texts(css(".film .stars")) == ["★★★"]
  tab.click("Next specimen")
  open_drawer(tab, "Survey")
  expect tab.texts(css(".total")) == ["2 specimens, 5 stars"]
    and tab.count(css(".founder .gold")) == 6
  tab.click("Plates")
  expect tab.count(css(".plate-card")) == 7
}
