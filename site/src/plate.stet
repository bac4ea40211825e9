// The plate that an expedition earns, set like a page of an old natural history.
import widgets/dialog
import ./desk
import ./explorer
import ./names { name_of }
import ./pedigree { Upright }
import ./plates { Medal, Plate, completes_survey, founders }
import ./sheets
import ./survey { Celebration }
import ./world

// `at` is the plate's position in the notebook.
pub view PlateSheet(at: Size, is_just_earned: Bool) {
  live plate = desk.notebook.plates.get(at)

  fn finish() {
    if not is_just_earned {
      sheets.open(:cabinet(:plates))
      return
    }

    sheets.close()
    explorer.visit(desk.starting_point)
  }

  <dialog.Dialog class="folio" aria-label="Plate {at + 1}" on.close={finish()}>
    if @plate is some(earned) {
      if is_just_earned and completes_survey(world.tree, desk.notebook.plates, at) {
        <Celebration/>
      }
      <Leaf plate={earned} number={at + 1}/>
    }
    <footer>
      if is_just_earned and founders(world.tree).any(id => id == @plate?.base) {
        <p class="surveyed">{survey.progress}</p>
      }
      <button class="primary" autofocus on.click={finish()}>
        if is_just_earned { "Back to the tree" } else { "Back to the cabinet" }
      </button>
    </footer>
  </dialog.Dialog>
}

view Leaf(plate: Plate, number: Int) {
  <article class="leaf">
    <header>
      <p class="running"><span>"An Invented Tree of Life"</span><span>"Plate {number}"</span></p>
      <p class="eyebrow">"Five living descendants of"</p>
      <h2 class="latin">{name_of(world.tree, plate.base)}</h2>
      <svg class="flourish" viewBox="-100 -8 200 16" aria-hidden="true">
        <path d="M -100 0 L -16 -1.3 V 1.3 Z M 100 0 L 16 -1.3 V 1.3 Z M 0 -6 L 8 0 L 0 6 L -8 0 Z"/>
      </svg>
      <div class="award">
        <MedalPicture medal={plate.medal()}/>
        <p><b>"{plate.medal().title} medal"</b> <span>"{plate.stars()} of 15 stars"</span></p>
      </div>
    </header>
    <Upright finds={plate.finds}/>
    <p class="imprint">"Drawn from the specimens, with the ancestors in which their lines meet."</p>
  </article>
}

// The words beside it say which medal it is.
pub view MedalPicture(medal: Medal) {
  <svg class="medal {medal.name}" viewBox="-50 -50 100 128" aria-hidden="true">
    <path
      class="ribbon"
      d="M -28 20 L -40 72 L -24 64 L -14 77 L 0 30 L 14 77 L 24 64 L 40 72 L 28 20 Z"
    />
    <circle class="milling" r="45"/>
    <circle class="face" r="43"/>
    <circle class="ring" r="38"/>
    for side in [-1, 1] {
      for leaf in 0..7 {
        <path
          transform="scale({side} 1) rotate({14 + leaf * 21})"
          d="M 4 30 Q -3 38 -8 33 Q -4 29 4 30 Q -1 22 -7 25 Q -4 30 4 30"
        />
      }
    }
    <path d="M 0 -18 L 4.6 -6.3 L 17 -5.6 L 7.4 2.4 L 10.6 14.6 L 0 7.8 L -10.6 14.6 L -7.4 2.4 L -17 -5.6 L -4.6 -6.3 Z"/>
  </svg>
}
