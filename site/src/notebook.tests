import json
import ./evolution { tree_of_life }
import ./testing/notebooks { SavedExpedition, SavedNotebook, merebinas_five, three_star_finds }
import ./testing/species {
  arctagix_grallator, galedotha_unguifera, galedotha_ungulata, halenera_murina, lamomica_fimbriata,
  merebina_clavata, oradilla_grallator, rhoduna_striata, xanecodon_anota, xanecodon_cygnea,
}

test "a specimen goes in the cabinet with what it cost, and the next starts afresh" {
  tree = tree_of_life()
  var notebook = Notebook.new()
  specimen = notebook.specimen(tree) else panic("there's a first specimen")

  // The same wrong guess only counts once.
  expect not notebook.place(tree, 49_999, 7) and not notebook.place(tree, 49_999, 7)
  notebook.count_hint(tree)
  notebook.count_hint(tree)
  expect notebook.place(tree, specimen, specimen)
  expect notebook.cabinet == [Entry { species: specimen, misses: 1, hints: 2 }]
  expect notebook.slips.value == Slips {}
  expect notebook.specimen(tree) is some(next) and next != specimen
}

test "each slip costs a star, down to one" {
  stars = [(0, 0), (1, 0), (0, 1), (1, 1), (5, 9)].map(
    ((misses, hints)) => Entry { species: 1, misses, hints }.stars()
  )
  expect stars == [3, 2, 2, 1, 1]
}

test "the next specimen is the first that will do from where the search begins" {
  tree = tree_of_life()
  var notebook = Notebook.new()
  var found = List<Size>()
  for next in [40_000, 40_000, 12_345, 49_999, 49_999, 0, 30_000] {
    expect notebook.place(tree, SpeciesId(notebook.specimen(tree) else 0), SpeciesId(next))
    found.push(notebook.specimen(tree) else 0)
  }

  // Species 49,999 is the last, so the second search from there goes round to the first tip.
  expect found == [40_001, 40_002, 12_345, 49_999, 12, 13, 30_002]
}

fn in_hand(notebook: Notebook, tree: Tree) -> SpeciesId {
  SpeciesId(notebook.specimen(tree) else panic("there's a specimen"))
}

test "an expedition keeps its own hints and misses, and hands back the specimen with its own" {
  tree = tree_of_life()
  var notebook = Notebook.new()
  notebook.count_hint(tree)
  expect not notebook.place(tree, galedotha_ungulata, 7)
  notebook.mount(tree, merebina_clavata, 1)

  // What was wrong for the specimen that's set aside may be right for one of the five.
  expect notebook.standing(tree, galedotha_ungulata) == :open
    and notebook.standing(tree, oradilla_grallator) == :open
  expect not notebook.place(tree, oradilla_grallator, 7)
    and not notebook.place(tree, oradilla_grallator, 7)
  expect notebook.standing(tree, oradilla_grallator) == :tried
  for number in 1..=5 {
    if number == 3 { notebook.count_hint(tree) }
    expect notebook.plates.is_empty() and notebook.place(tree, in_hand(notebook, tree), 7)
    expect notebook.cabinet.size == number
  }

  expect notebook.cabinet.map(entry => entry.stars()) == [2, 3, 2, 3, 3]
  expect notebook.plates == [Plate { base: merebina_clavata, finds: notebook.cabinet }]
  expect notebook.under_way(tree) is none and notebook.standing(tree, oradilla_grallator) == :open
  expect notebook.place(tree, oradilla_grallator, 7)
  expect notebook.cabinet[5] == Entry { species: oradilla_grallator, misses: 1, hints: 1 }
  expect notebook.mount(tree, merebina_clavata, 2) fails Refusal.too_few
}

test "the specimen that's set aside is never one of an expedition's five" {
  set_time_limit(2m)
  tree = tree_of_life()
  for seed in 0..20 {
    var notebook = Notebook.new()
    notebook.mount(tree, 25_784, seed)
    expect notebook.under_way(tree) is some(trip) and not trip.specimens.has(oradilla_grallator)
  }

  // It's one of the only five here.
  var notebook = Notebook { search_from: galedotha_ungulata }
  expect notebook.mount(tree, merebina_clavata, 1) fails Refusal.too_few
}

test "only one expedition runs at a time, and giving up one that's over leaves the next alone" {
  tree = tree_of_life()
  var notebook = Notebook.new()
  notebook.mount(tree, merebina_clavata, 1)
  first = copy (notebook.under_way(tree)?.specimens else [])
  expect notebook.mount(tree, 2, 1) fails Refusal.one_at_a_time
  notebook.give_up(tree, first)
  expect notebook == Notebook.new()

  notebook.mount(tree, 2, 1)
  notebook.give_up(tree, first)
  expect notebook.under_way(tree)?.base == 2
}

test "a saved expedition counts only if its specimens keep the rules" {
  (base, last, counts) = each(
    (merebina_clavata, xanecodon_cygnea, true),
    (merebina_clavata, galedotha_ungulata, false),  // A repeat.
    (merebina_clavata, xanecodon_anota, false),     // An ancestor.
    (merebina_clavata, arctagix_grallator, false),  // From elsewhere.
    (root, halenera_murina, false),                 // A twin.
    (root, lamomica_fimbriata, false),              // In the cabinet.
    (root, oradilla_grallator, false),              // Set aside.
    (root, species_count, false),                   // No such species.
  )
  saved = SavedNotebook {
    cabinet: three_star_finds([lamomica_fimbriata]),
    expedition: SavedExpedition { base, specimens: merebinas_five[..4] + [last] },
  }

  notebook = json.decode<Notebook>(json.encode(saved))
  expect notebook.specimen(tree_of_life())
    == (if counts { galedotha_ungulata } else { oradilla_grallator })
}

test "a puzzle takes the specimen's place, and owes nothing for its hints and misses" {
  tree = tree_of_life()
  var notebook = Notebook.new()
  notebook.count_hint(tree)
  expect not notebook.place(tree, rhoduna_striata, 7)
  expect notebook.accept_puzzle(tree, rhoduna_striata) and notebook.place(tree, rhoduna_striata, 7)
  expect notebook.cabinet == [Entry { species: rhoduna_striata, misses: 0, hints: 0 }]
}

test "a puzzle that can't be accepted has its reason, and changes nothing" {
  (id, obstacle) = each(
    (root, Obstacle.extinct),
    (xanecodon_anota, Obstacle.extinct),
    (halenera_murina, Obstacle.has_twin),
    (galedotha_ungulata, Obstacle.collected),
    (galedotha_unguifera, Obstacle.in_expedition),  // In hand.
    (xanecodon_cygnea, Obstacle.in_expedition),     // Still to come.
    (oradilla_grallator, Obstacle.already_hers),
  )
  tree = tree_of_life()
  var notebook = Notebook {
    slips: Flat(Slips { hints: 1 }),
    expedition: Expedition { base: merebina_clavata, specimens: merebinas_five },
  }

  expect notebook.place(tree, galedotha_ungulata, 7)
  before = copy notebook
  expect notebook.obstacle_to(tree, SpeciesId(id)) == obstacle
  expect not notebook.accept_puzzle(tree, SpeciesId(id)) and notebook == before
}

test "a puzzle waits for an expedition, which keeps its hints and misses" {
  tree = tree_of_life()
  var notebook = Notebook.new()
  notebook.mount(tree, merebina_clavata, 1)
  notebook.count_hint(tree)
  expect not notebook.place(tree, rhoduna_striata, 7)
  trip = notebook.under_way(tree) else panic("she's on one")
  expect notebook.accept_puzzle(tree, rhoduna_striata) and notebook.under_way(tree) == trip
  notebook.give_up(tree, trip.specimens)
  expect notebook.specimen(tree) == rhoduna_striata
}

test "a puzzle doesn't revive a saved expedition that held the old specimen" {
  tree = tree_of_life()
  var notebook = Notebook {
    expedition: Expedition { base: root, specimens: merebinas_five[..4] + [oradilla_grallator] },
  }

  expect notebook.accept_puzzle(tree, rhoduna_striata)
    and notebook.specimen(tree) == rhoduna_striata
}
