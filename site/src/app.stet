import widgets/toasts
import widgets/tooltips
import ./tray { Tray }
import ./fork { ForkPanel }
import ./map/map { TreeMap }

view Page() {
  <div class="desk light">
    <header><h1>"An Invented Tree of Life"</h1></header>
    <main>
      <Tray/>
      <TreeMap/>
      <ForkPanel/>
    </main>
    <toasts.ToastList/>
    <tooltips.Tooltips/>
  </div>
}
