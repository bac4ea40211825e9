import icons { Icon }
import widgets/dialog
import widgets/shortcuts
import widgets/toasts
import widgets/tooltips
import ./cabinet { Cabinet }
import ./comparison { Comparison, Miss }
import ./desk
import ./evolution { species_count }
import ./film { Film }
import ./finder { Finder }
import ./fork { ForkPanel }
import ./guide { Guide }
import ./keys
import ./links { BrowserCopier, Copier }
import ./map/map { TreeMap }
import ./notebook { Notebook }
import ./offer { LinkSheet, PuzzleSheet }
import ./plate_sheet { PlateSheet }
import ./presses
import ./sheets
import ./tray { Enlargement, Tray }

with Copier = BrowserCopier {}

// The search for the next specimen may begin anywhere in the tree.
claim before Notebook.place(next: start) { Random.below(species_count) returned start }

// Each expedition's draw is left to chance too, and none is given up unless she has just said so.
claim before Notebook.mount(seed: luck) { Random.below(desk.seed_count) returned luck }
claim before Notebook.give_up { dialog.confirm returned true }

view Page() {
  var listener = shortcuts.Listener()

  <div
    class="desk light"
    on.mount={presses.watch()}
    on.keydown={if @listener.press(event, keys.commands) is some(shortcut) { keys.run(shortcut) }}
  >
    <header>
      <h1>"An Invented Tree of Life"</h1>
      <p class="tagline">
        "Find where your specimen belongs among {species_count.with_commas()} species."
      </p>
      <Finder/>
      <button on.click={sheets.open(:cabinet(:shelves))}>
        <Icon name={icons.archive}/>"Cabinet " <b class="count">{desk.notebook.cabinet.size}</b>
      </button>
      <button
        class="icon"
        aria-label="Field guide"
        data-tip="Field guide"
        on.click={sheets.open(:guide)}
      >
        <Icon name={icons.book_open}/>
      </button>
    </header>
    <main>
      <Tray/>
      <TreeMap/>
      <ForkPanel/>
    </main>
    match sheets.current {
      some(:miss(guess, specimen)) => <Miss guess={guess} specimen={specimen}/>
      some(:film(id, is_just_placed)) => <Film key={id} id={id} is_just_placed={is_just_placed}/>
      some(:plate(at, is_just_earned)) => <PlateSheet at={at} is_just_earned={is_just_earned}/>
      some(:cabinet(drawer)) => <Cabinet drawer={drawer}/>
      some(:comparison(first, second)) => <Comparison first={first} second={second}/>
      some(:specimen) => <Enlargement/>
      some(:guide) => <Guide/>
      some(:link(link)) => <LinkSheet link={link}/>
      none => {}
    }
    if links.opened is some(code) { <PuzzleSheet code={code}/> }
    <dialog.ConfirmDialog/>
    <toasts.ToastList/>
    <tooltips.Tooltips/>
  </div>
}
