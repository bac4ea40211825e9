import test_tabs { css }
import ./testing/notebooks { six_surveyed, store }
import ./testing/ruler { is_inside }
import ./testing/species { halacera_fulgurata, xanecodon_cygnea }
import ./testing/steps { find }
import ./testing/windows { open_page }

with test_tabs

test "every sheet opens with its title and the focus in sight, however short the window" {
  set_time_limit(4m)
  size = each((932, 430), (360, 500))
  tab = open_page(size: size)
  find(tab, "Arctagix grallator")
  for presses in [
    ["Field guide"],
    ["Cabinet 0"],
    ["Enlarge the specimen"],
    ["Ancestry"],
    ["Place the specimen here"],
    ["Compare", "Find its lookalike"],
  ] {
    for control in presses { tab.click(control) }
    sheet = tab.bounding_box(css("dialog"))
    for part in ["dialog h2", "dialog :focus"] {
      box = tab.bounding_box(css(part))
      expect sheet.y <= box.y and box.y + box.height <= sheet.y + sheet.height
    }

    tab.press("escape")
  }
}

test "in a short window, a wrong guess opens at the words that say that it's wrong" {
  tab = open_page(size: (932, 430))
  find(tab, "Arctagix grallator")
  tab.click("Place the specimen here")
  expect tab.bounding_box(css("dialog h2")).y > tab.bounding_box(css("dialog")).y
}

test "however she leaves an expedition's last film, its plate opens with its title in sight" {
  set_time_limit(3m)
  is_by_escape = each(true, false)
  tab = open_page(size: (932, 430))
  store(tab, six_surveyed(halacera_fulgurata, xanecodon_cygnea))
  find(tab, "Xanecodon cygnea")
  tab.click("Place the specimen here")
  if is_by_escape { tab.press("escape") } else { tab.click("See your plate") }
  for part in [".folio h2", ".folio :focus"] {
    expect is_inside(tab.bounding_box(css(part)), tab.bounding_box(css("dialog")))
  }
}
