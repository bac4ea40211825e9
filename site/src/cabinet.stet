// All that she has gathered: her specimens and plates, newest first, her family tree and the
// survey.
import widgets/dialog
import widgets/tabs
import ./art/look { Look }
import ./awards { MedalPicture, Stars }
import ./desk
import ./explorer
import ./names { name_of }
import ./notebook { Entry }
import ./pedigree { WholePedigree }
import ./plates { Plate }
import ./portrait { Portrait }
import ./sheets { Drawer }
import ./survey { Survey }
import ./world

// Empty niches fill out the last shelf.
const niches_per_shelf = 4

pub view Cabinet(drawer: Drawer) {
  live entries = desk.notebook.cabinet
  live stars = @entries.sum(entry => entry.stars())

  <dialog.Dialog class="cabinet" aria-label="Your cabinet" on.close={sheets.close()}>
    <header>
      <h2>"Your cabinet"</h2>
      <p class="total">
        if @entries.is_empty() {
          "Nothing yet. Each specimen that you place will be kept here."
        } else {
          "{@entries.size.with_noun("specimen", "specimens")}, {@stars.with_noun("star", "stars")}"
        }
      </p>
      <p class="surveyed">{survey.progress}</p>
      <button class="small" on.click={sheets.close()}>"Close"</button>
    </header>
    <tabs.Tabs
      id="drawers"
      aria-label="Drawers"
      items={Drawer.all}
      selected={drawer}
      on.select={sheets.open(:cabinet(value))}
    >
      view label(it) { {it.title} }
    </tabs.Tabs>
    <tabs.Panel key={drawer} id="drawers" class="drawer">
      match drawer {
        :shelves => <Shelves entries={@entries}/>
        :family => <WholePedigree finds={@entries}/>
        :plates => <Plates/>
        :survey => <Survey/>
      }
    </tabs.Panel>
  </dialog.Dialog>
}

view Shelves(entries: List<Entry>) {
  <div class="shelves">
    for i, entry in reverse entries { <Niche entry={entry} number={i + 1}/> }
    for i in 0..niches_per_shelf - entries.size % niches_per_shelf { <div class="niche"></div> }
  </div>
}

view Niche(entry: Entry, number: Int) {
  live name = name_of(world.tree, entry.species)

  fn replay() {
    explorer.visit(entry.species)
    sheets.open(:film(entry.species, false))
  }

  <button class="plain niche" aria-label="Play the ancestry of {@name}" on.click={replay()}>
    <Portrait look={Look.of(world.tree.genome(entry.species))}/>
    <span class="tag">
      <b class="latin">{@name}</b>
      <small>"No. {number} " <Stars entry={entry}/></small>
    </span>
  </button>
}

view Plates() {
  if desk.notebook.plates.is_empty() {
    <p class="empty">"No plates yet. Each expedition that you finish earns one."</p>
  }
  <div class="plates">
    for at, plate in reverse desk.notebook.plates key at { <PlateCard plate={plate} at={at}/> }
  </div>
}

view PlateCard(plate: Plate, at: Size) {
  live base = name_of(world.tree, plate.base)

  <button class="plain plate-card" on.click={sheets.open(:plate(at, false))}>
    <span class="rosette"><MedalPicture medal={plate.medal()}/></span>
    <span class="title">
      <b class="latin">{@base}</b>
      <small>"Plate {at + 1} · {plate.medal().title} medal, {plate.stars()} stars"</small>
    </span>
    <span class="five">
      for i, find in plate.finds key i {
        <Portrait look={Look.of(world.tree.genome(find.species))}/>
      }
    </span>
  </button>
}
