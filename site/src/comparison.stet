// Two species side by side, with their most recent common ancestor between them.
import widgets/dialog
import ./art/look { Look }
import ./explorer
import ./features { Feature }
import ./kinship { Kinship }
import ./names { name_of }
import ./portrait { Portrait }
import ./sheets
import ./world

pub view Comparison(first: Size, second: Size) {
  live found = kinship.compare(world.tree, first, second)

  <dialog.Dialog class="comparison" aria-label="Side by side" on.close={sheets.close()}>
    <h2>"Side by side"</h2>
    <Findings kinship={@found} first_name={name_of(world.tree, first)}/>
    <footer>
      <button on.click={go_to(@found.ancestor)}>"Go to where they parted"</button>
      <button class="primary" autofocus on.click={sheets.close()}>"See both on the tree"</button>
    </footer>
  </dialog.Dialog>
}

// What's shown when the specimen is put in the wrong place. It keeps the specimen's name secret.
pub view Miss(guess: Size, specimen: Size) {
  live found = kinship.compare(world.tree, specimen, guess)

  <dialog.Dialog class="comparison" aria-label="Not this one" on.close={sheets.close()}>
    <h2>"Not this one"</h2>
    <Findings kinship={@found} first_name="Your specimen"/>
    <footer>
      <button on.click={sheets.close()}>"Stay here"</button>
      <button class="primary" autofocus on.click={go_to(@found.ancestor)}>
        "Go to where they parted"
      </button>
    </footer>
  </dialog.Dialog>
}

fn go_to(id: Size) {
  sheets.close()
  explorer.visit(id)
}

view Findings(kinship: Kinship, first_name: Str) {
  <div class="trio">
    <Figure id={kinship.first} name={first_name} note={since(kinship.ancestor, kinship.first)}/>
    <Figure
      class="ancestor"
      id={kinship.ancestor}
      name={name_of(world.tree, kinship.ancestor)}
      note="Most recent common ancestor"
    />
    <Figure
      id={kinship.second}
      name={name_of(world.tree, kinship.second)}
      note={since(kinship.ancestor, kinship.second)}
    />
  </div>
  <Group class="inherited" title="Inherited from that ancestor" labels={labels(kinship.inherited)}/>
  <Group
    class="twice"
    title="Alike, but evolved separately"
    labels={labels(kinship.evolved_twice)}
  />
  <Group
    class="different"
    title="Different"
    labels={kinship.differences.map(((a, b)) => "{a.label} / {b.label}")}
  />
}

fn labels(features: [Feature]) -> List<Text> { features.map(feature => feature.label) }

fn since(ancestor: Size, id: Size) -> Text {
  steps = world.tree.lineage(id).size - world.tree.lineage(ancestor).size
  if steps == 0 { "The ancestor itself" } else { "{steps.with_noun("branch", "branches")} later" }
}

view Figure(id: Size, name: Str, note: Str, ...figure) {
  <figure ...>
    <Portrait look={Look.of(world.tree.genome(id))}/>
    <figcaption><b class="latin">{name}</b><small>{note}</small></figcaption>
  </figure>
}

view Group(title: Str, labels: List<Text>, ...section) {
  <section ...>
    <h3 class="eyebrow">"{title} · {labels.size}"</h3>
    <ul class="chips">
      for label in labels { <li class="chip">{label}</li> }
    </ul>
  </section>
}
