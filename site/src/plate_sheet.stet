// The sheet that shows an expedition's plate, set like a page of an old natural history.
import widgets/dialog
import ./awards { MedalPicture }
import ./desk
import ./explorer
import ./names { name_of }
import ./pedigree { Upright }
import ./plates { Plate, completes_survey, founders }
import ./sheets
import ./survey { Celebration }
import ./world

// `at` is the plate's position in the notebook.
pub view PlateSheet(at: Size, is_just_earned: Bool) {
  live plate = desk.notebook.plates.get(at)

  fn finish() {
    if not is_just_earned {
      sheets.open(:cabinet(:plates))
      return
    }

    sheets.close()
    explorer.visit(desk.starting_point)
  }

  <dialog.Dialog class="folio" aria-label="Plate {at + 1}" on.close={finish()}>
    if @plate is some(earned) {
      if is_just_earned and completes_survey(world.tree, desk.notebook.plates, at) {
        <Celebration/>
      }
      <Leaf plate={earned} number={at + 1}/>
    }
    <footer>
      if is_just_earned and founders(world.tree).any(id => id == @plate?.base) {
        <p class="surveyed">{survey.progress}</p>
      }
      <button class="primary" autofocus on.click={finish()}>
        if is_just_earned { "Back to the tree" } else { "Back to the cabinet" }
      </button>
    </footer>
  </dialog.Dialog>
}

view Leaf(plate: Plate, number: Int) {
  <article class="leaf">
    <header>
      <p class="running"><span>"An Invented Tree of Life"</span><span>"Plate {number}"</span></p>
      <p class="eyebrow">"Five living descendants of"</p>
      <h2 class="latin">{name_of(world.tree, plate.base)}</h2>
      <svg class="flourish" viewBox="-100 -8 200 16" aria-hidden="true">
        <path d="M -100 0 L -16 -1.3 V 1.3 Z M 100 0 L 16 -1.3 V 1.3 Z M 0 -6 L 8 0 L 0 6 L -8 0 Z"/>
      </svg>
      <div class="award">
        <MedalPicture medal={plate.medal()}/>
        <p><b>"{plate.medal().title} medal"</b> <span>"{plate.stars()} of 15 stars"</span></p>
      </div>
    </header>
    <Upright finds={plate.finds}/>
    <p class="imprint">"Drawn from the specimens, with the ancestors in which their lines meet."</p>
  </article>
}
