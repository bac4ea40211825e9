import test_tabs { BoundingBox, BrowserTab, css, wait }
import ./evolution { tree_of_life }
import ./names { name_of }
import ./testing/notebooks {
  SavedNotebook, expedition_beginning_with, store, store_finds, three_star_finds,
}
import ./testing/ruler { center_of }
import ./testing/species { galedotha_ungulata, lamacira_erecta }
import ./testing/steps {
  climb, drawing, drawing_of, find, greatest_tip, selected_name, way_to_first,
}
import ./testing/windows { WindowSize, is_in_window, open_page }
import ./tree { root }

with test_tabs

test "placing the specimen plays its ancestry, from the first animal to the specimen itself" {
  set_time_limit(120s)
  tab = open_page()
  tab.set_frame_rate(5)
  (first_animal, specimen) = (drawing(tab, ".fork header"), drawing(tab, ".tray"))
  climb(tab, way_to_first)
  tab.click("Place the specimen here")
  expect tab.texts(css(".film h2")) == ["Oradilla grallator"]
  expect tab.texts(css(".film .stars")) == ["★★★"]
  expect drawing(tab, ".stage") == first_animal
  expect tab.texts(css(".caption p"))
    == ["Branch 1 of 10", "Becoming Alaba ungulata", "peg feet → hooves", "bare head → lantern"]

  wait(20s)
  expect drawing(tab, ".stage") == specimen
  expect tab.texts(css(".change")) == ["squat stance → stilts", "long ears → frill"]

  tab.click("Next specimen")
  expect selected_name(tab) == "Mater omnium"
  expect tab.texts(css(".tray h2")) == ["Specimen no. 2"]
}

test "an ancestry can be paused, wound on and played again" {
  tab = open_page()
  tab.set_frame_rate(5)
  climb(tab, [2, 1, 2])
  tab.click("Ancestry")
  wait(3s)
  tab.click("Pause")
  wait(5s)
  expect tab.is_visible("Branch 2 of 3")
  tab.type("Time", "3")
  expect tab.is_visible("Branch 3 of 3")
  tab.click("Play")
  expect tab.is_visible("Branch 1 of 3")
  tab.press("escape")
  expect selected_name(tab) == "Calimuga pinguis"
}

test "leaving in the middle of the film doesn't lose the specimen" {
  tab = open_page()
  climb(tab, way_to_first)
  tab.click("Place the specimen here")
  tab.reload()
  expect tab.texts(css(".tray h2")) == ["Specimen no. 2"]
}

test "between two species, the animal passes through shapes that are neither" {
  tab = open_page()
  climb(tab, [1])
  tab.click("Ancestry")
  shapes = ["0", "0.4", "0.6", "1"].map(time => {
    tab.type("Time", time)
    drawing(tab, ".stage")
  })

  expect Set.of(shapes).size == 4
}

// The line to Calimuga pinguis, by the second branch, the first and the second.
const short_line = [0, 20_000, 20_001, 24_118]

fn box_of(tab: BrowserTab, id: Size) -> BoundingBox {
  tab.bounding_box(css(".medallion[data-species='{id}'] > circle"))
}

// Climbs the short line, and returns where the map puts each species when it's visited.
fn visit_short_line(tab: BrowserTab) -> List<BoundingBox> {
  var boxes: List<BoundingBox> = [box_of(tab, root)]
  for i, branch in [2, 1, 2] {
    climb(tab, [branch])
    boxes.push(box_of(tab, short_line[i + 1]))
  }

  boxes
}

fn is_same_view(a: BoundingBox, b: BoundingBox) -> Bool {
  (center_of(a) - center_of(b)).length() < 1.0 and a.width.is_near(b.width, 1.0)
}

test "as an ancestry plays, the map leaves the first animal and arrives at the species" {
  set_time_limit(2m)
  tab = open_page()
  tab.set_frame_rate(5)
  visited = visit_short_line(tab)
  tab.set_reduced_motion(false)
  tab.click("Ancestry")
  expect is_same_view(box_of(tab, root), visited[0])
  wait(7s)
  expect tab.is_visible("Play") and is_same_view(box_of(tab, 24_118), visited[3])
}

test "at each species on the way, the film shows that animal and the map has arrived there" {
  set_time_limit(2m)
  (tab, tree) = (open_page(), tree_of_life())
  visited = visit_short_line(tab)
  tab.set_reduced_motion(false)
  tab.click("Ancestry")
  for step, id in short_line {
    tab.type("Time", "{step}")
    expect drawing(tab, ".stage") == drawing_of(tree.genome(id))
    expect is_same_view(box_of(tab, id), visited[step])
  }

  // Halfway along a branch, the map is closing in on the species at its end.
  widths = ["1", "1.5", "2"].map(time => {
    tab.type("Time", time)
    box_of(tab, 20_001).width
  })

  expect widths[0] + 5.0 < widths[1] < widths[2] - 5.0
}

test "with reduced motion, the map steps straight to the species that the animal is becoming" {
  tab = open_page()
  visited = visit_short_line(tab)
  tab.click("Ancestry")
  tab.type("Time", "1.5")
  expect tab.texts(css(".caption p")) == [
    "Branch 2 of 3",
    "Becoming Quiligys cochleata",
    "no shell → spiral shell",
    "green coat → rust coat",
  ]
  expect is_same_view(box_of(tab, 20_001), visited[2])
}

// Whether the name, any stars and the animal's picture are whole in the window, at a fair size,
// with nothing else of the film over them.
fn is_reward_in_sight(tab: BrowserTab, size: WindowSize) -> Bool {
  reward = tab.bounding_boxes(css(".film :is(h2, .stars, .portrait)"))
  rest = tab.bounding_boxes(css(".film > :not(header, .stage)"))
  picture = tab.bounding_box(css(".film .portrait"))
  min(picture.width, picture.height) >= 150.0
    and reward.all(part => is_in_window(part, size) and not rest.any(it => it.overlaps(part)))
}

test "on a phone held sideways, the first find's film opens with its name, stars and animal" {
  set_time_limit(2m)
  size = each((740, 360), (667, 375), (844, 340))
  tab = open_page(size: size, pointer: :finger)
  find(tab, "Oradilla grallator")
  tab.tap("Place the specimen here")
  expect tab.texts(css(".film :is(h2, .stars)")) == ["Oradilla grallator", "★★★"]
  expect is_reward_in_sight(tab, size)

  tab.tap("Pause")
  expect tab.is_visible("Play")
  tab.tap("Next specimen")
  expect tab.count(css(".film")) == 0
}

test "on a phone held sideways, a later find's film and an ancestry open with the animal in sight" {
  tab = open_page(size: (740, 360), pointer: :finger)
  store_finds(tab, [lamacira_erecta])
  find(tab, "Oradilla grallator")
  tab.tap("Place the specimen here")
  expect tab.texts(css(".film :is(h2, .stars)")) == ["Oradilla grallator", "★★★"]
  expect is_reward_in_sight(tab, (740, 360))

  tab.tap("Next specimen")
  find(tab, "Rhoduna striata")
  tab.tap("Ancestry")
  expect tab.texts(css(".film h2")) == ["Rhoduna striata"] and is_reward_in_sight(tab, (740, 360))
}

test "every kind of film opens with its name, stars and animal, in any window down to 340 high" {
  set_time_limit(5m)
  width = each(320, 568, 1400)
  (tab, tree) = (open_page(size: (width, 340), pointer: :finger), tree_of_life())
  longest_name = greatest_tip(tree, id => name_of(tree, id).size)
  expedition = expedition_beginning_with(longest_name)
  for i, height in [340, 341, 400, 460, 520, 521, 600] {
    tab.resize(width, height)

    // First finds, which have more to say, take turns with later ones.
    cabinet = three_star_finds(if i % 2 == 0 { [] } else { [galedotha_ungulata] })
    store(tab, SavedNotebook { cabinet, expedition })
    for control in ["Ancestry", "Place the specimen here"] {
      find(tab, name_of(tree, longest_name))
      tab.tap(control)
      expect is_reward_in_sight(tab, (width, height))
      expect tab.count(css(".film .stars")) == (if control == "Ancestry" { 0 } else { 1 })
      tab.press("escape")
    }
  }
}
