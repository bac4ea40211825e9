import test_tabs { BrowserTab, css }
import ./evolution { tree_of_life }
import ./testing/ruler { is_inside }
import ./testing/steps {
  climb, drawing, drawing_of, find, name_in_hand, place_specimen, selected_name,
}
import ./testing/windows { is_in_window, open_page, phone }

with test_tabs

const rhoduna = 48_918
const lamomica = 24_305

fn link_to(id: SpeciesId) -> Text { "/?puzzle={puzzle.code_of(id)}" }

fn is_asking(tab: BrowserTab) -> Bool { tab.count(css("dialog")) > 0 }

fn stars_for(tab: BrowserTab, name: Str) -> List<Text> {
  find(tab, name)
  tab.click("Place the specimen here")
  tab.texts(css(".film .stars"))
}

// Opens a link that's to change nothing, and returns what she's told.
fn refusal_of(tab: BrowserTab, link: Str) -> Text {
  saved = tab.stored(:local, "notebook")
  tab.visit(link)
  reason = tab.texts(css("dialog p")).join(" ")
  expect tab.texts(css("dialog footer button")) == ["Go to the tree"]
  tab.click("Go to the tree")
  expect not is_asking(tab) and tab.address() == "/" and tab.stored(:local, "notebook") == saved
  reason
}

test "a friend sees the animal unnamed, accepts it, and hunts for it as for any other" {
  set_time_limit(2m)
  (tab, tree) = (open_page(address: link_to(rhoduna)), tree_of_life())
  expect drawing(tab, "dialog") == drawing_of(tree.genome(rhoduna))
  expect not tab.screen().contains("Rhoduna") and not tab.has_text(css("dialog"), "striata")
  expect tab.has_text(css("dialog"), "At each fork, take the branch that has its features")

  tab.click("Accept the puzzle")
  expect not is_asking(tab) and selected_name(tab) == "Mater omnium"
  features = tab.texts(css(".features li"))
  expect ["flippers", "spiral shell", "three eyes", "club tail"].all(label => features.has(label))
  climb(tab, [3, 3, 3, 1, 2, 2, 1, 1, 2, 3])
  tab.click("Place the specimen here")
  expect tab.texts(css(".film h2, .film .stars")) == ["Rhoduna striata", "★★★"]
  tab.click("Next specimen")
  expect name_in_hand(tab, tree) != "Rhoduna striata"

  expect refusal_of(tab, link_to(rhoduna)) == "That animal is already in your cabinet."
}

test "declining changes nothing, and only an answer stops a reload from asking again" {
  set_time_limit(2m)
  is_by_escape = each(false, true)
  tab = open_page()
  tab.click("Hint")
  saved = tab.stored(:local, "notebook")
  tab.visit(link_to(rhoduna))
  tab.reload()
  expect is_asking(tab)
  if is_by_escape { tab.press("escape") } else { tab.click("Decline") }
  tab.reload()
  expect not is_asking(tab) and tab.stored(:local, "notebook") == saved
  tab.back()
  expect not is_asking(tab) and stars_for(tab, "Oradilla grallator") == ["★★☆"]
}

test "a hint about the old specimen costs the puzzle nothing" {
  tab = open_page()
  tab.click("Hint")
  tab.visit(link_to(rhoduna))
  tab.click("Accept the puzzle")
  expect stars_for(tab, "Rhoduna striata") == ["★★★"]
}

test "an accepted puzzle survives a reload, and opening it again doesn't forgive a hint" {
  set_time_limit(2m)
  tab = open_page(address: link_to(rhoduna))
  tab.click("Accept the puzzle")
  tab.click("Hint")
  tab.reload()
  expect not is_asking(tab) and name_in_hand(tab, tree_of_life()) == "Rhoduna striata"
  expect refusal_of(tab, link_to(rhoduna)) == "You already have that specimen."
  expect stars_for(tab, "Rhoduna striata") == ["★★☆"]
}

const two_finds = `[{"species":12,"misses":0,"hints":0},{"species":13,"misses":0,"hints":0}]`

// An expedition at Merebina clavata, with Loreparia unguifera in hand.
const at_third = `{"cabinet":`
  + two_finds
  + `,"expedition":{"base":10,"specimens":[12,13,15,16,17],"finds":`
  + two_finds
  + `}}`

test "an expedition carries on, and the puzzle is in hand once it's finished or given up" {
  set_time_limit(4m)
  is_finished = each(true, false)
  (tab, tree) = (open_page(), tree_of_life())
  tab.store(:local, "notebook", at_third)
  tab.visit(link_to(lamomica))
  expect tab.has_text(css("dialog"), "Your expedition carries on.")
  tab.click("Accept the puzzle")
  expect tab.is_visible("3 of 5") and name_in_hand(tab, tree) == "Loreparia unguifera"
  expect selected_name(tab) == "Merebina clavata"

  if is_finished {
    for _ in 0..3 { _ = place_specimen(tab, tree) }
    expect tab.texts(css(".award")) == ["Gold medal 15 of 15 stars"]
    tab.click("Back to the tree")
  } else {
    tab.click("Give up")
    tab.click("Give it up")
  }

  expect name_in_hand(tab, tree) == "Lamomica fimbriata" and selected_name(tab) == "Mater omnium"
}

test "a link for an animal that she can't be given says why, and leaves her expedition alone" {
  set_time_limit(3m)
  tab = open_page()
  tab.store(:local, "notebook", at_third)
  for (id, words) in [
    (15, "one of your expedition's five"),
    (17, "one of your expedition's five"),
    (12, "already in your cabinet"),
    (25_795, "already have that specimen"),
    (25_791, "an extinct ancestor"),
    (4682, "an exact twin"),
  ] {
    expect refusal_of(tab, link_to(SpeciesId(id))).contains(words) and tab.is_visible("3 of 5")
  }
}

test "a garbled link says that it can't be read, and the page works as usual" {
  set_time_limit(2m)
  tab = open_page()
  for link in [
    "/?puzzle=nonsense", "/?puzzle=", "/?puzzle", "/?puzzle=%E0%A4%A", "/?puzzle=612313322",
  ] {
    expect refusal_of(tab, link) == "That link can't be read, so ask your friend to send it again."
  }

  expect stars_for(tab, "Oradilla grallator") == ["★★★"]
}

test "an offer that another tab has overtaken costs her neither an expedition nor a hint's record" {
  set_time_limit(2m)
  (saved, words, stars) = each(
    (at_third, "one of your expedition's five", "★★★"),
    (`{"search_from":15,"hints":1}`, "already have that specimen", "★★☆"),
  )
  tab = open_page(address: link_to(15))
  tab.store(:local, "notebook", saved, is_heard: false)
  tab.click("Accept the puzzle")
  expect tab.has_text(css("dialog"), words)
  tab.click("Go to the tree")
  expect tab.is_visible("3 of 5") == (saved == at_third)
  expect stars_for(tab, "Loreparia unguifera") == [stars]
}

test "accepting keeps the finds and the expedition that this tab hasn't heard of" {
  tab = open_page(address: link_to(rhoduna))
  tab.store(:local, "notebook", at_third, is_heard: false)
  tab.click("Accept the puzzle")
  expect tab.is_visible("3 of 5") and tab.texts(css(".count")) == ["2"]
}

test "a puzzle that's accepted in one tab is in hand in another, which stops offering it" {
  (tab, other) = (open_page(address: link_to(rhoduna)), open_page(address: link_to(rhoduna)))
  tab.click("Accept the puzzle")
  expect other.texts(css("dialog p")) == ["You already have that specimen."]
  other.click("Go to the tree")
  expect name_in_hand(other, tree_of_life()) == "Rhoduna striata"
}

test "on a phone, the whole animal and both answers are in sight, and a double press is one" {
  set_time_limit(2m)
  (saved, start) = each(("\{}", "Mater omnium"), (at_third, "Merebina clavata"))
  tab = open_page(size: phone)
  tab.store(:local, "notebook", saved)
  tab.visit(link_to(rhoduna))
  (sheet, footer) = (tab.bounding_box(css("dialog")), tab.bounding_box(css("dialog footer")))
  expect is_in_window(sheet, phone)
  expect ["Decline", "Accept the puzzle"].all(answer => is_inside(tab.bounding_box(answer), sheet))
  for part in tab.bounding_boxes(css("dialog :is(h2, .portrait, p)")) {
    expect is_inside(part, sheet) and not part.overlaps(footer)
  }

  tab.double_click("Accept the puzzle")
  expect selected_name(tab) == start and not tab.is_visible("1 of 5") and not is_asking(tab)
}
