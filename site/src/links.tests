import test_tabs { css }
import ./evolution { tree_of_life }
import ./testing/notebooks { saved_text, store_finds }
import ./testing/species { lamomica_fimbriata }
import ./testing/steps { find, mount_at, name_in_hand }
import ./testing/windows { open_page }

with test_tabs

// The animal that a friend has in hand after accepting this link in her own browser.
fn animal_in(link: Str) -> Text {
  address = link.strip_prefix("https://page.test") else panic("a link leads to the page's own site")
  friend = open_page(address: address, browser: "friend")
  friend.click("Accept the puzzle")
  name_in_hand(friend, tree_of_life())
}

test "a link gives a friend that very animal, doesn't name it, and changes nothing of hers" {
  set_time_limit(2m)
  tab = open_page()
  tab.click("Hint")
  saved = saved_text(tab)
  find(tab, "Rhoduna striata")
  tab.click("Copy a puzzle link")
  expect tab.has_text(css(".toasts"), "Puzzle link copied.")
  expect saved_text(tab) == saved and tab.address() == "/"

  link = tab.copied() else panic("it was copied")
  expect not ["rhoduna", "striata"].any(word => link.lower_ascii().contains(word))
  expect animal_in(link) == "Rhoduna striata"
}

test "an ancestor offers no link, but a species in her cabinet does, on an expedition too" {
  set_time_limit(2m)
  tab = open_page()
  store_finds(tab, [lamomica_fimbriata])
  find(tab, "Umbrosida laevis")
  expect not tab.is_visible("Copy a puzzle link")
  mount_at(tab, "Merebina clavata")
  expect not tab.is_visible("Copy a puzzle link")

  find(tab, "Lamomica fimbriata")
  tab.click("Copy a puzzle link")
  expect animal_in(tab.copied() else "") == "Lamomica fimbriata"
}

test "a species with an exact twin can't be sent, and she's told why" {
  tab = open_page()
  find(tab, "Halenera murina")
  tab.click("Copy a puzzle link")
  expect tab.has_text(css(".toasts"), "has an exact twin") and tab.copied() is none
}

type ShutClipboard {}

ShutClipboard is Copier {
  fn write(self, _text: Str) -> Copier.write { :refused }
}

test "if the browser won't copy the link, she's shown it"
    with test_tabs, Copier = ShutClipboard {} {
  set_time_limit(2m)
  tab = open_page()
  find(tab, "Rhoduna striata")
  tab.click("Copy a puzzle link")
  expect tab.count(css(".toast")) == 0 and tab.is_focused("Link")
  expect animal_in(tab.value("Link")) == "Rhoduna striata"
  tab.click("Done")
  expect tab.count(css("dialog")) == 0
}
