// Notebooks for a test to put in the browser's storage. These records aren't the page's own, so
// they can hold what it would refuse. saving.tests spells out the saved form itself.
import json { Json }
import test_tabs { BrowserTab }
import ../tree { root }
import ./species {
  ambrecosa_pavonina, ambrecosa_vespertina, galedotha_unguifera, galedotha_ungulata,
  halacera_fulgurata, halacera_turrita, loreparia_spinosa, loreparia_unguifera, merebina_clavata,
  quiligys_cochleata, quiligys_quadrupes, xanecodon_cygnea,
}

pub data SavedFind is Json { species: Int, misses: Int = 0, hints: Int = 0 }
pub data SavedPlate is Json { base: Int, finds: List<SavedFind> }

pub data SavedExpedition is Json {
  base: Int,
  specimens: List<Int>,
  finds: List<SavedFind> = [],
  ruled_out: List<Int> = [],
  hints: Int = 0,
}

pub data SavedNotebook is Json {
  cabinet: List<SavedFind> = [],
  ruled_out: List<Int> = [],
  hints: Int = 0,
  search_from: Int? = none,
  expedition: SavedExpedition? = none,
  plates: List<SavedPlate> = [],
}

// The page hears of this as of another tab's save, unless `is_heard` is false.
pub fn store(tab: BrowserTab, notebook: SavedNotebook, is_heard: Bool = true) {
  tab.store(:local, "notebook", json.encode(notebook), is_heard: is_heard)
}

pub fn store_finds(tab: BrowserTab, ids: [Int], is_heard: Bool = true) {
  store(tab, SavedNotebook { cabinet: three_star_finds(ids) }, is_heard: is_heard)
}

pub fn saved_text(tab: BrowserTab) -> Text? { tab.stored(:local, "notebook") }

pub fn saved_notebook(tab: BrowserTab) -> SavedNotebook {
  json.try_decode<SavedNotebook>(saved_text(tab) else "") else panic("nothing is saved")
}

pub fn three_star_finds(ids: [Int]) -> List<SavedFind> { ids.map(id => SavedFind { species: id }) }

pub const merebinas_five: List<Int> = [
  galedotha_ungulata,
  galedotha_unguifera,
  loreparia_unguifera,
  loreparia_spinosa,
  xanecodon_cygnea,
]

// An expedition for those five, in that order, with this many of them already in the cabinet.
pub fn at_merebina(placed: Size) -> SavedNotebook {
  finds = three_star_finds(merebinas_five[..placed])
  SavedNotebook {
    cabinet: finds,
    expedition: SavedExpedition { base: merebina_clavata, specimens: merebinas_five, finds },
  }
}

// An expedition from the first animal, whose first specimen is this one.
pub fn expedition_beginning_with(id: Int) -> SavedExpedition {
  SavedExpedition { base: root, specimens: [id] + merebinas_five[1..] }
}

// An expedition that has only its last specimen to go.
pub fn expedition_ending_with(id: Int, base: Int) -> SavedExpedition {
  four = merebinas_five[..4]
  SavedExpedition { base, specimens: four + [id], finds: three_star_finds(four) }
}

// Gold plates from every founder but Ambrecosa clavata, and an expedition that's about to end.
pub fn six_surveyed(base: Int, last: Int) -> SavedNotebook {
  six = [
    halacera_fulgurata, halacera_turrita, quiligys_cochleata, quiligys_quadrupes,
    ambrecosa_pavonina, ambrecosa_vespertina,
  ]
  SavedNotebook {
    plates: six.map(id => SavedPlate { base: id, finds: three_star_finds(merebinas_five) }),
    expedition: expedition_ending_with(last, base),
  }
}
