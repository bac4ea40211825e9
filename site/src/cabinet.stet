// The specimens that have been placed, newest first.
import widgets/dialog
import ./art/look { Look }
import ./desk
import ./explorer
import ./film { Stars }
import ./names { name_of }
import ./notebook { Entry }
import ./portrait { Portrait }
import ./sheets
import ./world

// Empty niches fill out the last shelf.
const niches_per_shelf = 4

pub view Cabinet() {
  live entries = desk.notebook.cabinet
  live stars = @entries.sum(entry => entry.stars())

  <dialog.Dialog class="cabinet" aria-label="Your cabinet" on.close={sheets.close()}>
    <header>
      <h2>"Your cabinet"</h2>
      <p class="total">
        if @entries.is_empty() {
          "Nothing yet. Each specimen that you place will be kept here."
        } else {
          "{@entries.size.with_noun("specimen", "specimens")}, {@stars.with_noun("star", "stars")}"
        }
      </p>
      <button class="small" on.click={sheets.close()}>"Close"</button>
    </header>
    <div class="shelves">
      for i, entry in reverse @entries { <Niche entry={entry} number={i + 1}/> }
      for i in 0..niches_per_shelf - @entries.size % niches_per_shelf { <div class="niche"></div> }
    </div>
  </dialog.Dialog>
}

view Niche(entry: Entry, number: Int) {
  live name = name_of(world.tree, entry.species)

  fn replay() {
    explorer.visit(entry.species)
    sheets.open(:film(entry.species, false))
  }

  <button class="plain niche" aria-label="Play the ancestry of {@name}" on.click={replay()}>
    <Portrait look={Look.of(world.tree.genome(entry.species))}/>
    <span class="tag">
      <b class="latin">{@name}</b>
      <small>"No. {number} " <Stars entry={entry}/></small>
    </span>
  </button>
}
