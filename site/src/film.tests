import test_tabs { css, wait }
import ./pages { climb, drawing, open_still, selected_name, way_to_first }

with test_tabs

test "placing the specimen plays its ancestry, from the first animal to the specimen itself" {
  set_time_limit(120s)
  tab = open_still()
  tab.set_frame_rate(5)
  (first_animal, specimen) = (drawing(tab, ".fork header"), drawing(tab, ".tray"))
  climb(tab, way_to_first)
  tab.click("Place the specimen here")
  expect tab.texts(css(".film h2")) == ["Oradilla grallator"]
  expect tab.texts(css(".film .stars")) == ["★★★"]
  expect drawing(tab, ".stage") == first_animal
  expect tab.texts(css(".caption p"))
    == ["Branch 1 of 10", "Becoming Alaba ungulata", "peg feet → hooves", "bare head → lantern"]

  wait(20s)
  expect drawing(tab, ".stage") == specimen
  expect tab.texts(css(".change")) == ["squat stance → stilts", "long ears → frill"]

  tab.click("Next specimen")
  expect selected_name(tab) == "Mater omnium"
  expect tab.texts(css(".tray h2")) == ["Specimen no. 2"]
}

test "an ancestry can be paused, wound on and played again" {
  tab = open_still()
  tab.set_frame_rate(5)
  climb(tab, [2, 1, 2])
  tab.click("Ancestry")
  wait(3s)
  tab.click("Pause")
  wait(5s)
  expect tab.is_visible("Branch 2 of 3")
  tab.type("Time", "3")
  expect tab.is_visible("Branch 3 of 3")
  tab.click("Play")
  expect tab.is_visible("Branch 1 of 3")
  tab.press("escape")
  expect selected_name(tab) == "Calimuga pinguis"
}

test "leaving in the middle of the film doesn't lose the specimen" {
  tab = open_still()
  climb(tab, way_to_first)
  tab.click("Place the specimen here")
  tab.reload()
  expect tab.texts(css(".tray h2")) == ["Specimen no. 2"]
}

test "a double click on Place doesn't close the film that it opens" {
  tab = open_still()
  climb(tab, way_to_first)
  tab.double_click("Place the specimen here")
  expect tab.is_visible("Next specimen")
}

test "between two species, the animal passes through shapes that are neither" {
  tab = open_still()
  climb(tab, [1])
  tab.click("Ancestry")
  shapes = ["0", "0.4", "0.6", "1"].map(time => {
    tab.type("Time", time)
    drawing(tab, ".stage")
  })

  expect Set.of(shapes).size == 4
}
