import ./art/look { Look }
import ./evolution
import ./names { name_of }
import ./portrait { Portrait }

live tree = evolution.tree_of_life()

view Page() {
  <main class="plates">
    for i in 0..40 {
      <figure>
        <Portrait look={Look.of(@tree.genome(i * 1249))}/>
        <figcaption>{name_of(@tree, i * 1249)}</figcaption>
      </figure>
    }
  </main>
}
