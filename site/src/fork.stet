// The panel about the selected species, and the branches that lead on from it.
import icons { Icon }
import ./art/look { Look }
import ./branches { Branch, Clue, branches_at, share_in_words }
import ./desk
import ./explorer
import ./links
import ./names { name_of }
import ./notebook { SpeciesId }
import ./pairing
import ./portrait { Portrait }
import ./presses
import ./sheets
import ./tracer
import ./tree { root }
import ./world

pub view ForkPanel() {
  live id = explorer.selected
  live branches = branches_at(world.tree, @id)

  <section id="fork" class="fork" aria-label="Selected species" tabindex="-1">
    <Heading id={@id} descendants={@branches.sum(branch => branch.species)}/>
    <div class="actions">
      <button class="small" disabled={@id == root} on.click={explorer.go_back()}>
        <Icon name={icons.corner_left_up}/>"Its parent"
      </button>
      <button class="small" disabled={@id == root} on.click={sheets.open(:film(@id, false))}>
        <Icon name={icons.play}/>"Ancestry"
      </button>
      <button class="small" aria-pressed={pairing.pinned is not none} on.click={pairing.toggle()}>
        <Icon name={icons.git_fork}/>"Compare"
      </button>
      if @branches.is_empty() {
        <button
          class="small"
          aria-label="Copy a puzzle link"
          data-tip="For a friend to hunt for this animal"
          on.click={links.copy_link(SpeciesId(@id))}
        >
          <Icon name={icons.link}/>
          <span class="long">"Copy a puzzle link"</span><span class="short">"Puzzle link"</span>
        </button>
      } else if desk.expedition is none {
        <button
          class="small"
          aria-label="Mount an expedition"
          data-tip="Five specimens from here, by eye, for a medal"
          on.click={desk.mount_expedition(@id)}
        >
          <Icon name={icons.compass}/>
          <span class="long">"Mount an expedition"</span><span class="short">"Expedition"</span>
        </button>
      }
    </div>
    if @branches.is_empty() {
      <Tip id={@id}/>
    } else {
      <h3 class="eyebrow">"Which way from this fork?"</h3>
      <Advice branches={@branches}/>
      <div class="branches">
        // A card is keyed by its position, so that the focus stays on it from one fork to the next.
        for i, branch in @branches key i { <BranchCard branch={branch}/> }
      </div>
    }
  </section>
}

view Heading(id: Size, descendants: Int) {
  <header aria-live="polite">
    <Portrait look={Look.of(world.tree.genome(id))}/>
    <div>
      <p class="eyebrow rank">
        if descendants == 0 { "Living species" } else { "Ancestor of {descendants.with_commas()}" }
      </p>
      <h2 class="latin">{name_of(world.tree, id)}</h2>
      if id == root {
        <p class="origin">"The first animal. All the rest descend from it."</p>
      } else {
        for change in world.tree.changes(id) key Int(change.to) {
          <p class="origin">"{change.from.label} → " <b>{change.to.label}</b></p>
        }
      }
    </div>
  </header>
}

// A tip of the tree, where the specimen might belong.
view Tip(id: Size) {
  <h3 class="eyebrow">"The end of this branch"</h3>
  <div class="tip-picture"><Portrait look={Look.of(world.tree.genome(id))}/></div>
  match desk.notebook.standing(world.tree, SpeciesId(id)) {
    :open => <button
      class="primary place"
      on.click={if not presses.is_repeat(event) { desk.place() }}
    >
      "Place the specimen here"
    </button>
    :collected => <p class="verdict">"This one is in your cabinet."</p>
    :tried => <p class="verdict">"You've tried the specimen here, and it didn't belong."</p>
    :nothing_to_place => {}
  }
}

view Advice(branches: List<Branch>) {
  <p class="advice" role="status">
    if desk.sought is some(sought) {
      match branches.count(branch => not branch.rules_out(sought)) {
        0 => "None of these fits your specimen. Go back, and try another way."
        1 => ""
        else => "More than one fits, so beware of a lookalike. The next fork may tell."
      }
    }
  </p>
}

view BranchCard(branch: Branch) {
  live is_ruled_out = desk.sought is some(sought) and branch.rules_out(sought)
  live name = name_of(world.tree, branch.id)

  <button
    class="plain branch"
    class.ruled-out={@is_ruled_out}
    on.click={if not presses.is_repeat(event) { explorer.visit(branch.id) }}
    on.pointermove={explorer.point_at(branch.id)}
    on.pointerleave={explorer.point_at(none)}
  >
    <Portrait look={Look.of(world.tree.genome(branch.id))}/>
    <span class="about">
      for clue in branch.clues key Int(clue.change.to) {
        <ClueLine clue={clue} species={branch.species}/>
      }
      <small class="name latin">{@name}</small>
      <small class="size">
        if branch.species == 1 {
          "Living species"
        } else {
          "{branch.species.with_commas()} species this way"
        }
      </small>
      if tracer.spread is some(spread) {
        <small class="carriers">"{spread.carriers[branch.id].with_commas()} of them lit"</small>
      }
    </span>
  </button>
}

view ClueLine(clue: Clue, species: Int) {
  <span class="clue">
    if desk.sought is some(sought) {
      if sought.has(clue.change.to) {
        <span class="match" role="img" aria-label="The specimen has">"✓"</span>
      } else {
        <span class="mismatch" role="img" aria-label="The specimen lacks">"✗"</span>
      }
    }
    <b>{clue.change.to.label}</b>
    if species > 1 {
      <small>" in {share_in_words(clue.carriers, species)}"</small>
    }
  </span>
}
