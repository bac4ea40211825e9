// The sheets for a puzzle link that she has opened, or has made.
import browser
import widgets/dialog
import ./art/look { Look }
import ./desk
import ./links
import ./notebook { Obstacle, SpeciesId }
import ./portrait { Portrait }
import ./puzzle
import ./world
import ./sheets

table explain(obstacle: Obstacle) -> Str {
  :extinct       => "That animal is an extinct ancestor, and only a living species can be a specimen."
  :collected     => "That animal is already in your cabinet."
  :has_twin      => "That animal has an exact twin in the tree, so it can't be a specimen."
  :already_hers  => "You already have that specimen."
  :in_expedition => "That animal is one of your expedition's five, so you'll hunt for it there."
}

// This is shown for as long as the address holds a puzzle.
pub view PuzzleSheet(code: Str) {
  if puzzle.species_in(code) is some(id) {
    match desk.notebook.obstacle_to(world.tree, id) {
      some(obstacle) => <Unusable reason={explain(obstacle)}/>
      none => <Offer id={id}/>
    }
  } else {
    <Unusable reason="That link can't be read, so ask your friend to send it again."/>
  }
}

view Offer(id: SpeciesId) {
  // If another tab has just put something in the way, the sheet stays, and says what.
  fn accept() {
    if desk.accept_puzzle(id) { links.put_away() }
  }

  <dialog.AlertDialog class="offer" aria-label="A friend's puzzle" on.close={links.put_away()}>
    <h2>"A friend has set you a puzzle"</h2>
    <Portrait look={Look.of(world.tree.genome(id))}/>
    <p>
      "Where does this animal belong in the tree of life? At each fork, take the branch that has "
      "its features, and place it at the one tip that has them all."
    </p>
    <p class="terms">
      if desk.expedition is none {
        "If you accept, it takes the place of the specimen in your tray."
      } else {
        "Your expedition carries on. If you accept, this animal will be waiting afterwards, "
        "in place of the specimen that you set aside."
      }
    </p>
    <footer>
      <button on.click={links.put_away()}>"Decline"</button>
      <button class="primary" autofocus on.click={accept()}>"Accept the puzzle"</button>
    </footer>
  </dialog.AlertDialog>
}

view Unusable(reason: Str) {
  <dialog.Dialog class="offer" aria-label="A friend's puzzle" on.close={links.put_away()}>
    <h2>"A friend's puzzle"</h2>
    <p>{reason}</p>
    <footer>
      <button class="primary" autofocus on.click={links.put_away()}>"Go to the tree"</button>
    </footer>
  </dialog.Dialog>
}

// A link that the browser wouldn't copy, selected so that she can.
pub view LinkSheet(link: Str) {
  <dialog.Dialog class="offer" aria-label="Your puzzle link" on.close={sheets.close()}>
    <h2>"Your puzzle link"</h2>
    <p>"This browser wouldn't copy it. Copy it from here, and send it to a friend."</p>
    <input aria-label="Link" readonly autofocus value={link} on.mount={select_all(element)}/>
    <footer><button class="primary" on.click={sheets.close()}>"Done"</button></footer>
  </dialog.Dialog>
}

fn select_all(field: HTMLInputElement) { field.select() }
