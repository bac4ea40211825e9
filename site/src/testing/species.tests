// The species that tests save in notebooks, each under its name.
import ../evolution { tree_of_life }
import ../names { name_of }

// The first specimen, its parent, and a cousin that's easily taken for it.
pub const oradilla_grallator = 25_795
pub const umbrosida_laevis = 25_791
pub const arctagix_grallator = 25_793

// A base with just five specimens to give, and one of the ancestors between.
pub const merebina_clavata = 10
pub const galedotha_ungulata = 12
pub const galedotha_unguifera = 13
pub const loreparia_unguifera = 15
pub const loreparia_spinosa = 16
pub const xanecodon_cygnea = 17
pub const xanecodon_anota = 14

// The founders.
pub const halacera_fulgurata = 2
pub const halacera_turrita = 10_910
pub const quiligys_cochleata = 20_001
pub const quiligys_quadrupes = 27_858
pub const ambrecosa_pavonina = 35_716
pub const ambrecosa_vespertina = 40_978
pub const ambrecosa_clavata = 45_490

// A living species that has an exact twin.
pub const halenera_murina = 4_682

// Other living species, from all three boughs.
pub const zephibyla_fimbriata = 4_681
pub const lamomica_fimbriata = 24_305
pub const rhoderix_viridis = 41_086
pub const lamacira_erecta = 41_519
pub const galubalis_cochleata = 41_622
pub const rhoduna_striata = 48_918

test "each of these species has the name that it goes by here" {
  tree = tree_of_life()
  for (id, name) in [
    (oradilla_grallator, "Oradilla grallator"),
    (umbrosida_laevis, "Umbrosida laevis"),
    (arctagix_grallator, "Arctagix grallator"),
    (merebina_clavata, "Merebina clavata"),
    (galedotha_ungulata, "Galedotha ungulata"),
    (galedotha_unguifera, "Galedotha unguifera"),
    (loreparia_unguifera, "Loreparia unguifera"),
    (loreparia_spinosa, "Loreparia spinosa"),
    (xanecodon_cygnea, "Xanecodon cygnea"),
    (xanecodon_anota, "Xanecodon anota"),
    (halacera_fulgurata, "Halacera fulgurata"),
    (halacera_turrita, "Halacera turrita"),
    (quiligys_cochleata, "Quiligys cochleata"),
    (quiligys_quadrupes, "Quiligys quadrupes"),
    (ambrecosa_pavonina, "Ambrecosa pavonina"),
    (ambrecosa_vespertina, "Ambrecosa vespertina"),
    (ambrecosa_clavata, "Ambrecosa clavata"),
    (halenera_murina, "Halenera murina"),
    (zephibyla_fimbriata, "Zephibyla fimbriata"),
    (lamomica_fimbriata, "Lamomica fimbriata"),
    (rhoderix_viridis, "Rhoderix viridis"),
    (lamacira_erecta, "Lamacira erecta"),
    (galubalis_cochleata, "Galubalis cochleata"),
    (rhoduna_striata, "Rhoduna striata"),
  ] {
    expect name_of(tree, Size(id)) == name
  }
}
