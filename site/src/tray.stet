// The tray that holds the mystery specimen.
import icons { Icon }
import widgets/dialog
import ./art/look { Look }
import ./desk
import ./expedition { Expedition, haul_size }
import ./explorer
import ./features { Feature, part_count }
import ./genome { Genome }
import ./names { name_of }
import ./portrait { Portrait }
import ./presses
import ./sheets
import ./tracer
import ./world

pub view Tray() {
  <section class="tray" aria-label="Mystery specimen">
    if desk.expedition is some(trip) { <Banner trip={trip}/> }
    if desk.specimen is some(id) {
      <Specimen key={id} genome={world.tree.genome(id)}/>
    } else {
      <p>"Every species that can be told from the rest is in your cabinet."</p>
    }
  </section>
}

view Banner(trip: Expedition) {
  <div class="expedition">
    <p>
      <span class="eyebrow">"Expedition at "</span>
      <button class="link latin" data-tip="Back to the base" on.click={explorer.visit(trip.base)}>
        {name_of(world.tree, trip.base)}
      </button>
    </p>
    <b class="stage" role="status">"{trip.finds.size + 1} of {haul_size}"</b>
    <button class="small" on.click={desk.give_up()}>"Give up"</button>
  </div>
}

view Specimen(genome: Genome) {
  <figure>
    <button
      class="plain enlarge"
      aria-label="Enlarge the specimen"
      on.click={sheets.open(:specimen)}
    >
      <Portrait look={Look.of(genome)}/><Icon name={icons.zoom_in}/>
    </button>
    <figcaption>
      <h2>"Specimen no. {desk.notebook.cabinet.size + 1}"</h2>
      <p>"One living species has all of its features. Follow them up the tree."</p>
    </figcaption>
  </figure>
  if desk.marks_matches {
    <p class="eyebrow progress">
      "Selected species has {genome.likeness(world.tree.genome(explorer.selected))} of {part_count}"
    </p>
  }
  <ul class="features chips" aria-label="Its features">
    for feature in genome.features key Int(feature) { <li><FeatureChip feature={feature}/></li> }
  </ul>
  <p class="note">"Press up to {tracer.most_traced} features to trace them through the tree."</p>
  <footer>
    <label class="setting">
      <input
        type="checkbox"
        role="switch"
        checked={desk.marks_matches}
        disabled={desk.expedition is not none}
        on.change={desk.set_marks_matches(checked)}
      />
      "Mark matches"
    </label>
    <button
      class="small"
      data-tip="Costs a star"
      on.click={if not presses.is_repeat(event) { desk.take_hint() }}
    >
      <Icon name={icons.lightbulb}/>"Hint"
    </button>
  </footer>
}

// The specimen in hand, as large as the window allows, with its sixteen features.
pub view Enlargement() {
  <dialog.Dialog class="enlargement" aria-label="The specimen, enlarged" on.close={sheets.close()}>
    <h2>"Specimen no. {desk.notebook.cabinet.size + 1}"</h2>
    if desk.specimen is some(id) {
      genome = world.tree.genome(id)
      <Portrait look={Look.of(genome)}/>
      <ul class="chips" aria-label="Its features">
        for feature in genome.features key Int(feature) {
          <li><FeatureChip feature={feature}/></li>
        }
      </ul>
    }
    <footer><button class="primary" autofocus on.click={sheets.close()}>"Close"</button></footer>
  </dialog.Dialog>
}

view FeatureChip(feature: Feature) {
  <button
    class="plain chip"
    class.shared={desk.marks_matches and world.tree.genome(explorer.selected).has(feature)}
    aria-pressed={tracer.traced.has(feature)}
    on.click={tracer.toggle(feature)}
  >
    {feature.label}
  </button>
}
