import test_tabs { css }
import ./testing/steps { find }
import ./testing/windows { open_page }

with test_tabs

test "every sheet opens with its title and the focus in sight, however short the window" {
  set_time_limit(4m)
  size = each((932, 430), (360, 500))
  tab = open_page(size: size)
  find(tab, "Arctagix grallator")
  for presses in [
    ["Field guide"],
    ["Cabinet 0"],
    ["Enlarge the specimen"],
    ["Ancestry"],
    ["Place the specimen here"],
    ["Compare", "Find its lookalike"],
  ] {
    for control in presses { tab.click(control) }
    sheet = tab.bounding_box(css("dialog"))
    for part in ["dialog h2", "dialog :focus"] {
      box = tab.bounding_box(css(part))
      expect sheet.y <= box.y and box.y + box.height <= sheet.y + sheet.height
    }

    tab.press("escape")
  }
}
