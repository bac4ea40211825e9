import test_tabs { BoundingBox, BrowserTab, css }
import ./evolution { tree_of_life }
import ./testing/notebooks { merebinas_five, store_finds }
import ./testing/species {
  arctagix_grallator, galedotha_unguifera, galedotha_ungulata, lamacira_erecta, lamomica_fimbriata,
  loreparia_spinosa, loreparia_unguifera, oradilla_grallator, rhoduna_striata, xanecodon_cygnea,
  zephibyla_fimbriata,
}
import ./testing/steps {
  drawing, drawing_of, open_drawer, scattered_tips, selected_name, upright_tree,
}
import ./testing/windows { desktop, open_page, phone }

with test_tabs

test "three finds have a family tree of five" {
  tab = open_page()
  store_finds(tab, [oradilla_grallator, arctagix_grallator, lamomica_fimbriata])
  open_drawer(tab, "Family tree")
  expect upright_tree(tab) == [
    "Calimuga pinguis",
    "Lamomica fimbriata, 9 branches from Calimuga pinguis",
    "Umbrosida laevis, 6 branches from Calimuga pinguis",
    "Arctagix grallator, 2 branches from Umbrosida laevis",
    "Oradilla grallator, 1 branch from Umbrosida laevis",
  ]
}

test "a find from another bough puts the first animal at the foot, and a press goes to the map" {
  size = each(desktop, phone)
  tab = open_page(size: size)
  store_finds(tab, [oradilla_grallator, arctagix_grallator, lamomica_fimbriata, rhoduna_striata])
  open_drawer(tab, "Family tree")
  expect upright_tree(tab) == [
    "Mater omnium",
    "Calimuga pinguis, 3 branches from Mater omnium",
    "Lamomica fimbriata, 9 branches from Calimuga pinguis",
    "Umbrosida laevis, 6 branches from Calimuga pinguis",
    "Arctagix grallator, 2 branches from Umbrosida laevis",
    "Oradilla grallator, 1 branch from Umbrosida laevis",
    "Rhoduna striata, 10 branches from Mater omnium",
  ]

  tab.click("Umbrosida laevis, 6 branches on from Calimuga pinguis")
  expect tab.count(css("dialog")) == 0 and selected_name(tab) == "Umbrosida laevis"
  expect tab.attribute(css(".medallion.selected"), "data-species") == "25791"
}

test "with no finds there's no tree, and one find stands alone" {
  tab = open_page()
  open_drawer(tab, "Family tree")
  expect tab.is_visible("Your finds will grow into a family tree here.")
  store_finds(tab, [oradilla_grallator])
  expect tab.texts(css(".seat")) == ["Oradilla grallator ★★★"]
  expect tab.count(css(".upright > svg path")) == 0
}

data Rung { name: Text, span: Int, indent: F64 }

// The rows that are drawn, from the lowest up.
fn rungs_drawn(tab: BrowserTab) -> List<Rung> {
  (names, members) = (tab.texts(css(".rung .name")), tab.bounding_boxes(css(".rung .member")))
  spans = tab.texts(css(".rung .span")).map(text => text.cut(' ').0.to_int() else -1)
  List
    .filled_by(names.size, i => Rung {
      name: names[i],
      span: spans.get(i) else 0,
      indent: members[i].x,
    })
    .reversed()
}

// Every row, read by scrolling from the foot to the top.
fn all_rungs(tab: BrowserTab) -> List<Rung> {
  frame = tab.bounding_box(css("#espalier"))
  var rungs = List<Rung>()
  loop {
    expect not tab.overflows_horizontally(css("#espalier"))
    fresh = rungs_drawn(tab).filter(rung => not rungs.any(seen => seen.name == rung.name))
    if fresh.is_empty() { break }
    rungs.extend(fresh)
    tab.scroll_by(css("#espalier"), 0.0, -frame.height)
  }

  rungs
}

test "a tree of 200 finds opens at its foot, and can be read to its top" {
  set_time_limit(5m)
  size = each(desktop, phone)
  (tab, tree) = (open_page(size: size), tree_of_life())
  finds = scattered_tips(tree, 200)
  store_finds(tab, finds)
  open_drawer(tab, "Family tree")
  frame = tab.bounding_box(css("#espalier"))
  expect frame.overlaps(tab.bounding_box(css(".member[data-species='0']")))
  expect drawing(tab, ".member[data-species='0']") == drawing_of(tree.genome(0))

  // A row's line comes up from the nearest row below it that's further left.
  rungs = all_rungs(tab)
  read = List.filled_by(rungs.size, at => {
    from = rungs[..at].last_where(lower => lower.indent < rungs[at].indent - 1.0)
    "{rungs[at].name}, {rungs[at].span} from {from?.name else "nothing"}"
  })

  family = Family.of(tree, finds.map(id => Size(id)))
  expect read == family.members.map(id => match family.lines.get(id) {
    some(line) => "{name_of(tree, id)}, {line.span} from {name_of(tree, line.ancestor)}"
    none => "{name_of(tree, id)}, 0 from nothing"
  })

  top = finds.max() else 0
  tab.click(css(".member[data-species='{top}']"))
  expect selected_name(tab) == name_of(tree, Size(top))
}

test "in the tallest tree of five, and in one of ten that has rows, nothing overlaps" {
  set_time_limit(3m)
  size = each(desktop, (360, 740))
  tab = open_page(size: size)
  five: List<Int> = [
    galedotha_ungulata,
    galedotha_unguifera,
    loreparia_unguifera,
    zephibyla_fimbriata,
    rhoduna_striata,
  ]
  more = [
    loreparia_spinosa,
    xanecodon_cygnea,
    lamomica_fimbriata,
    arctagix_grallator,
    oradilla_grallator,
  ]
  for finds in [five, five + more] {
    store_finds(tab, finds)
    open_drawer(tab, "Family tree")
    boxes = tab.bounding_boxes(css(".member .picture, .member .name"))
      .map(box => BoundingBox { ..box, x: box.x + 0.5, width: box.width - 1.0 })
    expect boxes.all(box => boxes.count(other => other.overlaps(box)) == 1)
    expect not tab.overflows_horizontally(css(".pedigree .ground"))
    tab.click("Close")
  }
}

test "nine finds stand abreast in a wide window and five on a phone, and one more brings rows" {
  set_time_limit(2m)
  (size, most) = each((desktop, 9), (phone, 5))
  (tab, tree) = (open_page(size: size), tree_of_life())
  finds = merebinas_five
    + [lamomica_fimbriata, arctagix_grallator, oradilla_grallator, rhoduna_striata, lamacira_erecta]
  store_finds(tab, finds[..most])
  open_drawer(tab, "Family tree")
  tops = tab.bounding_boxes(css(".seat .find .picture")).map(box => box.y)
  expect tops.size == most and tops.all(top => top.is_near(tops[0], 1.0))
  expect tab.count(css(".rung")) == 0
  tab.click("Close")

  store_finds(tab, finds[..most + 1])
  open_drawer(tab, "Family tree")
  expect tab.count(css(".seat")) == 0
  family = Family.of(tree, finds[..most + 1].map(id => Size(id)))
  expect all_rungs(tab).map(rung => rung.name) == family.members.map(id => name_of(tree, id))
}
