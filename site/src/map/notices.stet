// The notices beside the map, which say what its colors mean just now.
import ../kinship { Kinship }
import ../names { name_of }
import ../pairing
import ../tracer
import ../tree { root }
import ../world

pub view Notices() {
  <div class="notices">
    <Legend/>
    if pairing.pinned is some(id) { <Pairing pinned={id}/> }
  </div>
}

view Legend() {
  if tracer.spread is some(spread) {
    origins = spread.origins.with_noun("origin", "separate origins")
    <div class="notice legend">
      <p role="status">
        <b>{spread.features.map(feature => feature.label).join(" + ")}</b>
        <span>"{spread.carriers[root].with_commas()} species, from {origins}"</span>
      </p>
      <button class="small" on.click={tracer.clear()}>"Clear"</button>
    </div>
  }
}

view Pairing(pinned: Size) {
  <div class="notice pairing">
    if pairing.pair is some(pair) {
      <Relation pair={pair}/>
      <button class="small" on.click={pairing.show_both()}>"Side by side"</button>
    } else {
      <p role="status">
        "Pick another species to compare with "
        <i class="first">{name_of(world.tree, pinned)}</i> "."
      </p>
      <button class="small" on.click={pairing.meet_lookalike()}>"Find its lookalike"</button>
    }
    <button class="small" aria-label="Stop comparing" on.click={pairing.stop()}>"Stop"</button>
  </div>
}

view Relation(pair: Kinship) {
  <p role="status">
    <i class="first">{name_of(world.tree, pair.first)}</i>
    if pair.ancestor == pair.first {
      " is an ancestor of " <i class="second">{name_of(world.tree, pair.second)}</i>
    } else if pair.ancestor == pair.second {
      " descends from " <i class="second">{name_of(world.tree, pair.second)}</i>
    } else {
      " and " <i class="second">{name_of(world.tree, pair.second)}</i>
      " last shared an ancestor in " <i class="ancestor">{name_of(world.tree, pair.ancestor)}</i>
    }
    "."
  </p>
}
