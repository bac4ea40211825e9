import icons { Icon }
import widgets/toasts
import widgets/tooltips
import ./sheets
import ./tray { Tray }
import ./cabinet { Cabinet }
import ./desk
import ./comparison { Comparison, Miss }
import ./film { Film }
import ./finder { Finder }
import ./fork { ForkPanel }
import ./map/map { TreeMap }

view Page() {
  <div class="desk light">
    <header>
      <h1>"An Invented Tree of Life"</h1>
      <Finder/>
      <button on.click={sheets.open(:cabinet)}>
        <Icon name={icons.archive}/>"Cabinet " <b class="count">{desk.notebook.cabinet.size}</b>
      </button>
    </header>
    <main>
      <Tray/>
      <TreeMap/>
      <ForkPanel/>
    </main>
    match sheets.current {
      some(:miss(guess, specimen)) => <Miss guess={guess} specimen={specimen}/>
      some(:film(id, is_just_placed)) => <Film key={id} id={id} is_just_placed={is_just_placed}/>
      some(:cabinet) => <Cabinet/>
      some(:comparison(first, second)) => <Comparison first={first} second={second}/>
      none => {}
    }
    <toasts.ToastList/>
    <tooltips.Tooltips/>
  </div>
}
