import test_tabs { css }
import ./testing/steps { selected_name }
import ./testing/windows { open_page }

with test_tabs

test "the first hunt in README.md runs as shown" {
  set_time_limit(2m)
  tab = open_page()
  expect tab.texts(css(".tray h2")) == ["Specimen no. 1"] and selected_name(tab) == "Mater omnium"
  for name in [
    "Alaba ungulata", "Quiligys cochleata", "Calimuga pinguis", "Doropodon hexapus",
    "Xanepina aurata", "Galerodon dentata", "Daspadula striata", "Dorabosa thalassina",
    "Umbrosida laevis", "Oradilla grallator",
  ] {
    tab.click(css(".branch", showing: name))
  }

  expect tab.is_visible("Selected species has 16 of 16")
  tab.click("Place the specimen here")
  expect tab.texts(css(".film .stars")) == ["★★★"]
  tab.click("Next specimen")
  expect tab.is_visible("Cabinet 1") and tab.texts(css(".tray h2")) == ["Specimen no. 2"]
}

test "nothing breaks under random use" {
  set_time_limit(3m)
  tab = open_page()
  tab.set_frame_rate(4)
  tab.run_random_steps(60)
}
