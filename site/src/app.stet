import widgets/tooltips
import ./fork { ForkPanel }
import ./map/map { TreeMap }

view Page() {
  <div class="desk light">
    <header><h1>"An Invented Tree of Life"</h1></header>
    <main>
      <TreeMap/>
      <ForkPanel/>
    </main>
    <tooltips.Tooltips/>
  </div>
}
