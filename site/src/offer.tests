import test_tabs { BrowserTab, css }
import ./evolution { tree_of_life }
import ./testing/notebooks { SavedNotebook, at_merebina, saved_text, store }
import ./testing/ruler { is_inside }
import ./testing/species {
  galedotha_ungulata, halenera_murina, lamomica_fimbriata, loreparia_unguifera, oradilla_grallator,
  rhoduna_striata, umbrosida_laevis, xanecodon_cygnea,
}
import ./testing/steps {
  climb, drawing, drawing_of, find, name_in_hand, place_specimen, selected_name,
}
import ./testing/windows { is_in_window, open_page, phone }

with test_tabs

fn link_to(id: SpeciesId) -> Text { "/?puzzle={puzzle.code_of(id)}" }

fn is_asking(tab: BrowserTab) -> Bool { tab.count(css("dialog")) > 0 }

fn stars_for(tab: BrowserTab, name: Str) -> List<Text> {
  find(tab, name)
  tab.click("Place the specimen here")
  tab.texts(css(".film .stars"))
}

// Opens a link that's to change nothing, and returns what she's told.
fn refusal_of(tab: BrowserTab, link: Str) -> Text {
  saved = saved_text(tab)
  tab.visit(link)
  reason = tab.texts(css("dialog p")).join(" ")
  expect tab.texts(css("dialog footer button")) == ["Go to the tree"]
  tab.click("Go to the tree")
  expect not is_asking(tab) and tab.address() == "/" and saved_text(tab) == saved
  reason
}

test "a friend sees the animal unnamed, accepts it, and hunts for it as for any other" {
  set_time_limit(2m)
  (tab, tree) = (open_page(address: link_to(rhoduna_striata)), tree_of_life())
  expect drawing(tab, "dialog") == drawing_of(tree.genome(rhoduna_striata))
  expect not tab.screen().contains("Rhoduna") and not tab.has_text(css("dialog"), "striata")
  expect tab.has_text(css("dialog"), "At each fork, take the branch that has its features")

  tab.click("Accept the puzzle")
  expect not is_asking(tab) and selected_name(tab) == "Mater omnium"
  features = tab.texts(css(".features li"))
  expect ["flippers", "spiral shell", "three eyes", "club tail"].all(label => features.has(label))
  climb(tab, [3, 3, 3, 1, 2, 2, 1, 1, 2, 3])
  tab.click("Place the specimen here")
  expect tab.texts(css(".film h2, .film .stars")) == ["Rhoduna striata", "★★★"]
  tab.click("Next specimen")
  expect name_in_hand(tab, tree) != "Rhoduna striata"

  expect refusal_of(tab, link_to(rhoduna_striata)) == "That animal is already in your cabinet."
}

test "declining a puzzle changes nothing, and only an answer stops a reload from asking again" {
  set_time_limit(2m)
  is_by_escape = each(false, true)
  tab = open_page()
  tab.click("Hint")
  saved = saved_text(tab)
  tab.visit(link_to(rhoduna_striata))
  tab.reload()
  expect is_asking(tab)
  if is_by_escape { tab.press("escape") } else { tab.click("Decline") }
  tab.reload()
  expect not is_asking(tab) and saved_text(tab) == saved
  tab.back()
  expect not is_asking(tab) and stars_for(tab, "Oradilla grallator") == ["★★☆"]
}

test "a hint about the old specimen costs the puzzle nothing" {
  tab = open_page()
  tab.click("Hint")
  tab.visit(link_to(rhoduna_striata))
  tab.click("Accept the puzzle")
  expect stars_for(tab, "Rhoduna striata") == ["★★★"]
}

test "an accepted puzzle survives a reload, and opening it again doesn't forgive a hint" {
  set_time_limit(2m)
  tab = open_page(address: link_to(rhoduna_striata))
  tab.click("Accept the puzzle")
  tab.click("Hint")
  tab.reload()
  expect not is_asking(tab) and name_in_hand(tab, tree_of_life()) == "Rhoduna striata"
  expect refusal_of(tab, link_to(rhoduna_striata)) == "You already have that specimen."
  expect stars_for(tab, "Rhoduna striata") == ["★★☆"]
}

test "an expedition carries on, and the puzzle is in hand once it's finished or given up" {
  set_time_limit(4m)
  is_finished = each(true, false)
  (tab, tree) = (open_page(), tree_of_life())
  store(tab, at_merebina(2))
  tab.visit(link_to(lamomica_fimbriata))
  expect tab.has_text(css("dialog"), "Your expedition carries on.")
  tab.click("Accept the puzzle")
  expect tab.is_visible("3 of 5") and name_in_hand(tab, tree) == "Loreparia unguifera"
  expect selected_name(tab) == "Merebina clavata"

  if is_finished {
    for _ in 0..3 { _ = place_specimen(tab, tree) }
    expect tab.texts(css(".award")) == ["Gold medal 15 of 15 stars"]
    tab.click("Back to the tree")
  } else {
    tab.click("Give up")
    tab.click("Give it up")
  }

  expect name_in_hand(tab, tree) == "Lamomica fimbriata" and selected_name(tab) == "Mater omnium"
}

test "a link for an animal that she can't be given says why, and leaves her expedition alone" {
  set_time_limit(3m)
  tab = open_page()
  store(tab, at_merebina(2))
  for (id, words) in [
    (loreparia_unguifera, "one of your expedition's five"),
    (xanecodon_cygnea, "one of your expedition's five"),
    (galedotha_ungulata, "already in your cabinet"),
    (oradilla_grallator, "already have that specimen"),
    (umbrosida_laevis, "an extinct ancestor"),
    (halenera_murina, "an exact twin"),
  ] {
    expect refusal_of(tab, link_to(SpeciesId(id))).contains(words) and tab.is_visible("3 of 5")
  }
}

test "a garbled link says that it can't be read, and the page works as usual" {
  set_time_limit(2m)
  tab = open_page()
  for link in [
    "/?puzzle=nonsense", "/?puzzle=", "/?puzzle", "/?puzzle=%E0%A4%A", "/?puzzle=612313322",
  ] {
    expect refusal_of(tab, link) == "That link can't be read, so ask your friend to send it again."
  }

  expect stars_for(tab, "Oradilla grallator") == ["★★★"]
}

test "an offer that another tab has overtaken costs her neither an expedition nor a hint's record" {
  set_time_limit(2m)
  (saved, words, stars) = each(
    (at_merebina(2), "one of your expedition's five", "★★★"),
    (
      SavedNotebook { search_from: loreparia_unguifera, hints: 1 },
      "already have that specimen",
      "★★☆",
    ),
  )
  tab = open_page(address: link_to(loreparia_unguifera))
  store(tab, saved, is_heard: false)
  tab.click("Accept the puzzle")
  expect tab.has_text(css("dialog"), words)
  tab.click("Go to the tree")
  expect tab.is_visible("3 of 5") == (saved.expedition is not none)
  expect stars_for(tab, "Loreparia unguifera") == [stars]
}

test "accepting a puzzle keeps the finds and the expedition that this tab hasn't heard of" {
  tab = open_page(address: link_to(rhoduna_striata))
  store(tab, at_merebina(2), is_heard: false)
  tab.click("Accept the puzzle")
  expect tab.is_visible("3 of 5") and tab.texts(css(".count")) == ["2"]
}

test "a puzzle that's accepted in one tab is in hand in another, which stops offering it" {
  (tab, other) =
    (open_page(address: link_to(rhoduna_striata)), open_page(address: link_to(rhoduna_striata)))
  tab.click("Accept the puzzle")
  expect other.texts(css("dialog p")) == ["You already have that specimen."]
  other.click("Go to the tree")
  expect name_in_hand(other, tree_of_life()) == "Rhoduna striata"
}

test "on a phone, a puzzle's whole animal and both answers are in sight" {
  set_time_limit(2m)
  saved = each(SavedNotebook {}, at_merebina(2))
  tab = open_page(size: phone)
  store(tab, saved)
  tab.visit(link_to(rhoduna_striata))
  (sheet, footer) = (tab.bounding_box(css("dialog")), tab.bounding_box(css("dialog footer")))
  expect is_in_window(sheet, phone)
  expect ["Decline", "Accept the puzzle"].all(answer => is_inside(tab.bounding_box(answer), sheet))
  for part in tab.bounding_boxes(css("dialog :is(h2, .portrait, p)")) {
    expect is_inside(part, sheet) and not part.overlaps(footer)
  }
}
