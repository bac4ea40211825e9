// The naturalist's work, which is kept in the browser from one visit to the next.
import storage
import widgets/dialog
import widgets/toasts
import ./evolution { species_count }
import ./explorer
import ./genome { Genome }
import ./map/viewport
import ./names { name_of }
import ./notebook { Entry, Notebook, SpeciesId }
import ./sheets
import ./specimens
import ./tree { root }
import ./world

// How many different draws an expedition can have, at most.
pub const seed_count = 1 << 48

live saved = storage.slot("notebook", Notebook.new())
live match_setting = storage.slot("marks matches", true)

pub live notebook = @saved.value
pub live specimen = @notebook.specimen(world.tree)
pub live expedition = @notebook.under_way(world.tree)
pub live marks_matches = @match_setting.value and @expedition is none
pub live starting_point: Size = if @expedition is some(trip) { trip.base } else { root }

// What the branches' changes are checked against, unless she's chosen to go by eye.
pub live sought: Genome? = match @specimen {
  some(id) if @marks_matches => world.tree.genome(id)
  else => none
}

pub fn entry_for(id: Size) -> Entry? { @notebook.cabinet.first_where(entry => entry.species == id) }

pub fn set_marks_matches(is_on: Bool) { @match_setting.set(is_on) }

// Tries the specimen at the selected species.
pub fn place() {
  specimen_id = @specimen else return
  (tree, guess, next) = (world.tree, explorer.selected, Random.below(species_count))

  // Another tab may have just placed this specimen, and the guess says nothing about the next one.
  verdict = @saved.change(it => if it.specimen(tree) == specimen_id {
    some(it.place(tree, guess, next))
  } else {
    none
  })

  is_right = verdict else return
  sheets.open(if is_right { :film(guess, true) } else { :miss(guess, specimen_id) })
}

pub fn take_hint() {
  specimen_id = @specimen else return
  (tree, hint) = (world.tree, specimens.hint(world.tree, explorer.selected, specimen_id))

  // As with a guess, a hint about a specimen that another tab has placed is no use for the next.
  is_still_sought = @saved.change(it => {
    if it.specimen(tree) != specimen_id { return false }
    if hint != :arrived { it.count_hint(tree) }
    true
  })

  if not is_still_sought { return }
  match hint {
    :arrived => tell("You've found it. Place the specimen here.")
    :back_to(fork) => {
      tell("You turned the wrong way at this fork.")
      explorer.visit(fork)
    }
    :on_to(child) => {
      gains = world.tree.changes(child).map(change => change.to.label)
      tell("Right so far. Next: {gains.join(" and ")}.")
      explorer.visit(child)
    }
  }
}

pub fn mount_expedition(base: Size) {
  (tree, seed) = (world.tree, Random.below(seed_count))
  @saved.change(it => it.mount(tree, SpeciesId(base), seed)) catch refusal {
    reason: Text = match refusal {
      :one_at_a_time => "You're already on an expedition. Finish it or give it up first."
      :too_few => "There are fewer than five specimens to be had from {name_of(tree, base)}, "
        + "so you can't mount an expedition there."
    }

    toasts.show(reason, kind: :warning)
    return
  }

  sheets.close()
}

pub action give_up() {
  skip if running

  // Another tab may mount a different one while she's making up her mind.
  (tree, five) = (world.tree, copy (@expedition else return).specimens)
  is_sure = await dialog.confirm(
    "Give up this expedition?",
    detail: "You keep your finds, but earn no medal.",
    accept: "Give it up",
    decline: "Carry on",
    is_destructive: true,
  )

  if not is_sure { return }
  @saved.change(it => it.give_up(tree, five))
  explorer.visit(@starting_point)
}

// Returns false if it can't be accepted.
pub fn accept_puzzle(id: SpeciesId) -> Bool {
  tree = world.tree
  is_accepted = @saved.change(it => it.accept_puzzle(tree, id))
  if is_accepted { explorer.visit(@starting_point) }
  is_accepted
}

// Each hunt starts at the base, after a reload or another tab's find too. A film has the map until
// it's over, and goes there itself.
task start_at_base {
  restart on @specimen, viewport.is_measured

  if @expedition is some(trip) and sheets.current is not some(:film(_, _)) {
    explorer.visit(trip.base)
  }
}

fn tell(news: Str) { toasts.show(news, duration: 3s) }
