// Double clicks and double taps, wherever they land. map/map.tests has single presses on the map.
import test_tabs { BrowserTab, css, wait }
import ./evolution { tree_of_life }
import ./point { Point, point }
import ./testing/notebooks {
  SavedNotebook, at_merebina, expedition_ending_with, merebinas_five, saved_notebook, saved_text,
  six_surveyed, store, store_finds,
}
import ./testing/ruler { center_of, is_inside }
import ./testing/species {
  halacera_fulgurata, lamacira_erecta, lamomica_fimbriata, rhoduna_striata, xanecodon_cygnea,
}
import ./testing/steps { climb, find, name_in_hand, open_drawer, selected_name, way_to_first }
import ./testing/windows { Pointer, desktop, open_page, phone, press_at }

with test_tabs

fn middle(tab: BrowserTab, control: Str) -> Point {
  tab.hover(control)
  center_of(tab.bounding_box(control))
}

// Presses twice at a point of the window, whatever is there the second time.
fn press_twice(tab: BrowserTab, pointer: Pointer, at: Point) {
  press_at(tab, at, pointer: pointer)
  wait(150ms)
  press_at(tab, at, pointer: pointer)
}

// The browser counts only `double_click` as one, and only `press_twice` lets a flight get going.
fn double_click(tab: BrowserTab, control: Str) {
  if each(true, false) {
    tab.double_click(control)
  } else {
    press_twice(tab, :mouse, middle(tab, control))
  }
}

test "a double click on Accept starts at the first animal, and a click a second later counts" {
  tab = open_page(address: "/?puzzle=6123133222")
  double_click(tab, "Accept the puzzle")
  expect selected_name(tab) == "Mater omnium"
  expect name_in_hand(tab, tree_of_life()) == "Rhoduna striata"
  wait(1s)
  tab.click(css(".medallion[data-species='1'] > circle"))
  expect selected_name(tab) == "Alaba hexapus"
}

test "on a phone, a double click on Accept leaves her at the start, on an expedition too" {
  set_time_limit(2m)
  (saved, start) = each((SavedNotebook {}, "Mater omnium"), (at_merebina(2), "Merebina clavata"))
  tab = open_page(size: phone)
  store(tab, saved)
  tab.visit("/?puzzle=6123133222")
  tab.double_click("Accept the puzzle")
  expect selected_name(tab) == start and not tab.is_visible("1 of 5")
  expect tab.count(css("dialog")) == 0
}

test "a double click on a founder's Expedition button begins the hunt at its base" {
  set_time_limit(2m)
  tab = open_page(has_flights: true)
  tab.set_frame_rate(10)
  open_drawer(tab, "Survey")
  double_click(tab, "Mount an expedition at Quiligys cochleata")
  wait(1s)
  expect selected_name(tab) == "Quiligys cochleata" and tab.texts(css(".stage")) == ["1 of 5"]
}

test "a double click on See both on the tree leaves the same two on the map" {
  set_time_limit(2m)
  tab = open_page(has_flights: true)
  tab.set_frame_rate(10)
  find(tab, "Lamomica fimbriata")
  tab.click("Compare")
  tab.click("Find its lookalike")
  wait(2s)
  double_click(tab, "See both on the tree")
  wait(1s)
  expect tab.texts(css(".pairing p"))
    == ["Lamomica fimbriata and Ceridalis piscina last shared an ancestor in Mater omnium."]
  expect tab.count(css(".pin")) == 2
}

test "a double click on Place doesn't close the film that it opens" {
  tab = open_page()
  climb(tab, way_to_first)
  tab.double_click("Place the specimen here")
  expect tab.is_visible("Next specimen")
}

test "a double click on See your plate leaves the plate open at its title, in a short window" {
  set_time_limit(2m)
  tab = open_page(size: (932, 430))
  store(tab, six_surveyed(halacera_fulgurata, xanecodon_cygnea))
  find(tab, "Xanecodon cygnea")
  tab.click("Place the specimen here")
  tab.double_click("See your plate")
  for part in [".folio h2", ".folio :focus"] {
    expect is_inside(tab.bounding_box(css(part)), tab.bounding_box(css("dialog")))
  }
}

// Each `press` opens or closes a sheet, and the other steps lead up to one.
type Step = press(Text) | click(Text) | search(Text) | open_link(Text)

fn tour() -> List<Step> {
  [
    :press("Field guide"),
    :press("Back to the tree"),
    :press("Enlarge the specimen"),
    :press("Close"),
    :press("Give up"),
    :press("Carry on"),
    :search("Lamomica fimbriata"),
    :press("Place the specimen here"),
    :press("Stay here"),
    :press("Ancestry"),
    :press("Done"),
    :click("Compare"),
    :press("Find its lookalike"),
    :press("See both on the tree"),
    :press("Side by side"),
    :press("Go to where they parted"),
    :click("Stop comparing"),
    :search("Xanecodon cygnea"),
    :press("Place the specimen here"),
    :press("See your plate"),
    :press("Back to the tree"),
    :press("Cabinet 1"),
    :click("Plates"),
    :press(css(".plate-card")),
    :press("Back to the cabinet"),
    :click("Shelves"),
    :press(css("button.niche")),
    :press("Done"),
    :press("Cabinet 1"),
    :click("Family tree"),
    :press(css(".member")),
    :press("Cabinet 1"),
    :click("Survey"),
    :press("Mount an expedition at Quiligys cochleata"),
    :press("Give up"),
    :press("Give it up"),
    :press("Cabinet 1"),
    :press("Close"),
    :open_link("/?puzzle=0"),
    :press("Go to the tree"),
    :open_link("/?puzzle=6123133222"),
    :press("Decline"),
    :open_link("/?puzzle=6123133222"),
    :press("Accept the puzzle"),
    :search("Rhoduna striata"),
    :press("Place the specimen here"),
    :press("Next specimen"),
  ]
}

// What she sees after each press of the tour. The specimens are left out, since they're random.
fn take_tour(tab: BrowserTab, press: fn(Point)) -> List<Text> {
  tab.set_frame_rate(2)
  store(tab, SavedNotebook {
    expedition: expedition_ending_with(xanecodon_cygnea, halacera_fulgurata),
  })

  tab.visit("/")
  var seen = List<Text>()
  for step in tour() {
    match step {
      :press(control) => {
        press(middle(tab, control))
        wait(600ms)
        parts = ".fork h2, .count, .stage, .notice, .toast, dialog h2, [aria-selected=true]"
        controls = tab.count(css("[aria-pressed=true], :checked, [aria-label=Play], #finder:focus"))
        seen.push("{control}: {tab.texts(css(parts)).join(" | ")}, {controls} on")
      }
      :click(control) => tab.click(control)
      :search(name) => find(tab, name)
      :open_link(address) => tab.visit(address)
    }
  }

  seen
}

test "all through a tour of the sheets, two quick presses on a control end as one does" {
  set_time_limit(10m)
  (size, pointer) = each((desktop, Pointer.mouse), (phone, Pointer.finger))
  tab = open_page(size: size, pointer: pointer)
  once = take_tour(tab, at => press_at(tab, at, pointer: pointer))
  twice = take_tour(tab, at => press_twice(tab, pointer, at))
  for i, seen in twice { expect seen == once[i] }
}

test "wherever a press outside a sheet closes it, a second one there does nothing" {
  set_time_limit(3m)
  pointer = each(Pointer.mouse, Pointer.finger)
  tab = open_page(pointer: pointer)
  page = tab.screen()
  for behind in ["Find a species", "Hint", "tusks", "Compare", css(".branch:nth-of-type(2)")] {
    at = middle(tab, behind)
    tab.click("Enlarge the specimen")
    press_twice(tab, pointer, at)
    expect tab.screen() == page and not tab.is_focused(behind)
  }
}

test "the second half of a double tap doesn't wind on the film that the first half opened" {
  tab = open_page(size: phone, pointer: :finger)
  store_finds(tab, [lamacira_erecta] + merebinas_five + [rhoduna_striata, lamomica_fimbriata])
  open_drawer(tab, "Shelves")
  tab.click("Play the ancestry of Rhoduna striata")
  slider = middle(tab, "Time")
  tab.click("Done")
  open_drawer(tab, "Shelves")
  press_twice(tab, :finger, slider + point(100.0, 0.0))
  expect tab.is_visible("Pause") and tab.has_text(css(".caption"), "Branch 1 of")
}

test "two quick presses on the map go to one species" {
  pointer = each(Pointer.mouse, Pointer.finger)
  tab = open_page(pointer: pointer)
  press_twice(tab, pointer, middle(tab, css(".medallion[data-species='20000'] > circle")))
  expect selected_name(tab) == "Alaba ungulata"
}

test "after a sheet closes, a press elsewhere counts at once, and one in the same place soon does" {
  set_time_limit(2m)
  pointer = each(Pointer.mouse, Pointer.finger)
  tab = open_page(pointer: pointer)
  (picture, card) = (
    middle(tab, css(".medallion[data-species='1'] > circle")),
    middle(tab, css(".branch:nth-of-type(1)")),
  )

  tab.click("Enlarge the specimen")
  press_at(tab, card, pointer: pointer)
  wait(150ms)
  press_at(tab, picture, pointer: pointer)
  expect selected_name(tab) == "Alaba hexapus"

  tab.click("Enlarge the specimen")
  press_twice(tab, pointer, card)
  wait(400ms)
  press_at(tab, card, pointer: pointer)
  expect selected_name(tab) == "Halacera fulgurata"
}

test "a double click on Hint takes one hint" {
  tab = open_page()
  tab.double_click("Hint")
  expect saved_notebook(tab).hints == 1
  expect selected_name(tab) == "Alaba ungulata"
}

test "a double click on a card takes one branch" {
  tab = open_page()
  tab.double_click(css(".branch:nth-of-type(1)"))
  expect selected_name(tab) == "Alaba hexapus"
}

// The hints and wrong guesses that she's been charged for, with this specimen and those before it.
fn charges(tab: BrowserTab) -> Int {
  if saved_text(tab) is none { return 0 }
  book = saved_notebook(tab)
  book.hints + book.ruled_out.size + book.cabinet.sum(entry => entry.hints + entry.misses)
}

test "no double click costs more than the one press that she meant" {
  set_time_limit(3m)
  (species, control, cost) = each(
    ("Alaba ungulata", "Hint", 1),
    ("Arctagix grallator", "Hint", 1),
    ("Oradilla grallator", "Hint", 0),
    ("Arctagix grallator", "Place the specimen here", 1),
    ("Oradilla grallator", "Place the specimen here", 0),
    // This card gives way to a tip that's the wrong one, and to its Place button.
    ("Oradilla pennata", css(".branch:nth-of-type(2)"), 0),
  )
  tab = open_page()
  find(tab, species)
  tab.double_click(control)
  expect charges(tab) == cost
}

test "a double click on a card, just where the Place button will appear, makes no guess" {
  tab = open_page()
  find(tab, "Arctagix erecta")
  place = tab.bounding_box("Place the specimen here")
  tab.click("Its parent")
  card = css(".branch:nth-of-type(2)")
  tab.point_at(card, 50.0, place.y + 3.0 - tab.bounding_box(card).y)
  tab.double_click(card)
  expect selected_name(tab) == "Arctagix erecta" and charges(tab) == 0
}

test "quick presses on a control that stays where it is all count" {
  pointer = each(Pointer.mouse, Pointer.finger)
  tab = open_page(pointer: pointer)
  find(tab, "Quiligys cochleata")
  press_twice(tab, pointer, middle(tab, "Its parent"))
  expect selected_name(tab) == "Mater omnium"
}

test "a double click on Compare or on a feature turns it on and off again" {
  (control, notice) = each(("Compare", ".pairing"), ("tusks", ".legend"))
  tab = open_page()
  tab.double_click(control)
  expect tab.count(css(notice)) == 0
  tab.click(control)
  expect tab.count(css(notice)) == 1
}

test "Enter pressed twice on Hint takes two hints" {
  tab = open_page()
  tab.press_in("Hint", "enter")
  tab.press("enter")
  expect selected_name(tab) == "Quiligys cochleata"
  expect saved_notebook(tab).hints == 2
}
