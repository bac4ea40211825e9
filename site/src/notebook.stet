// What the naturalist has collected, and how she's getting on with the specimen in hand.
import format { Flat }
import json { Json }
import ./evolution { species_count }
import ./expedition { Expedition, are_different, haul_size }
import ./plates { Plate }
import ./slips { Slip, Slips }
import ./specimens { can_be_specimen, comes_first, is_one_of_a_kind }
import ./tree { Tree, descends, root }

pub type SpeciesId = Int where 0 <= it < species_count

// The first specimen has six legs and a striped shell. It isn't from the bough that's known for six
// legs, so it makes a first lesson in lookalikes.
const first_specimen = 25_795

// A specimen in the cabinet, with the wrong guesses and the hints that it took.
pub data Entry { key species: SpeciesId, misses: Size, hints: Size } where species != root
pub Entry is Json

// Three stars, less one for each wrong guess or hint, but never fewer than one.
pub fn Entry.stars(self) -> Int {
  claim result == match @misses + @hints {
    0 => 3
    1 => 2
    else => 1
  }

  max(1, 3 - @misses - @hints)
}

pub type Notebook {
  pub readonly cabinet: List<Entry> = [],
  // These two are for the ordinary hunt, and an expedition leaves them alone.
  pub readonly slips: Flat<Slips> = Flat(Slips {}),
  // Only the place to look is saved, so even a saved specimen has to pass `specimens.choose`.
  search_from: SpeciesId = first_specimen,
  // It's only acted on through `under_way`, which checks it.
  expedition: Expedition? = none,
  pub readonly plates: List<Plate> = [],
}
  // Nothing is in the cabinet twice.
  // allow(slow-guard): a cabinet is filled by hand, a specimen at a time.
  claim every later in 0..@cabinet.size {
    every earlier in 0..later { @cabinet[earlier].species != @cabinet[later].species }
  }
  // Nothing that she does takes a find, a star or a medal out of the cabinet.
  claim every method { keeps_winnings(old self, self) }

spec fn keeps_winnings(was: Notebook, now: Notebook) -> Bool {
  was.cabinet.size <= now.cabinet.size
    and now.cabinet[..was.cabinet.size] == was.cabinet
    and was.plates.size <= now.plates.size
    and now.plates[..was.plates.size] == was.plates
}

// Whether the ordinary hunt has the same specimen, with the same hints and wrong guesses.
spec fn keeps_ordinary_hunt(tree: Tree, was: Notebook, now: Notebook) -> Bool {
  now.ordinary_specimen(tree) == was.ordinary_specimen(tree)
    and now.slips == was.slips
    and now.search_from == was.search_from
}

pub Notebook is Json

pub fn Notebook.new() -> Notebook { Notebook {} }

pub fn Notebook.collected(self) -> List<Int> {
  claim every id: Int { result.has(id) == @cabinet.any(entry => entry.species == id) }

  @cabinet.map(entry => Int(entry.species))
}

// The specimen that's in hand, or set aside for an expedition. It's none once all are collected.
pub fn Notebook.ordinary_specimen(self, tree: Tree) -> Size? {
  require tree.size() == species_count
  claim if result is some(id) { can_be_specimen(tree, id, @collected()) }
  claim if result is some(id) { comes_first(tree, @search_from, id, @collected()) }

  // However full the cabinet is, the hunt goes on while there's anything left to find.
  claim (result is none) == not any id in 0..tree.size() { can_be_specimen(tree, id, @collected()) }

  specimens.choose(tree, @search_from, @collected())
}

// What an expedition mustn't hand over.
fn Notebook.spoken_for(self, tree: Tree) -> List<Int> {
  require tree.size() == species_count
  claim every id: Int {
    result.has(id)
      == (@collected().has(id) or (@ordinary_specimen(tree) is some(aside) and aside == id))
  }

  var ids = @collected()
  if @ordinary_specimen(tree) is some(aside) { ids.push(aside) }
  ids
}

// The expedition that she's on. A saved one that breaks the rules for specimens doesn't count.
pub fn Notebook.under_way(self, tree: Tree) -> Expedition? {
  require tree.size() == species_count

  saved = try @expedition
  if saved.is_sound(tree, @spoken_for(tree)) { saved } else { none }
}

// The specimen in hand, or none once all have been collected.
pub fn Notebook.specimen(self, tree: Tree) -> Size? {
  require tree.size() == species_count
  claim if result is some(id) { can_be_specimen(tree, id, @collected()) }
  claim match @under_way(tree) {
    some(trip) => result is some(id)
      and id == trip.specimens[trip.finds.size]
      and descends(tree, id, trip.base)
      and result != @ordinary_specimen(tree)
    none => result == @ordinary_specimen(tree)
  }

  if @under_way(tree) is some(trip) { Size(trip.in_hand()) } else { @ordinary_specimen(tree) }
}

// The slips that have been made with the specimen in hand.
fn Notebook.slips_in_hand(self, tree: Tree) -> Slips {
  require tree.size() == species_count

  if @under_way(tree) is some(trip) { trip.slips.value } else { @slips.value }
}

// Holds a slip against the specimen in hand.
fn Notebook.charge(edit self, tree: Tree, slip: Slip) {
  require tree.size() == species_count

  if @under_way(tree) is not none and edit @expedition is some(trip) {
    trip.slips.value.add(slip)
  } else {
    @slips.value.add(slip)
  }
}

// Whether nothing has changed but the slips of the specimen in hand.
spec fn changes_only_slips(tree: Tree, was: Notebook, now: Notebook) -> Bool {
  match was.under_way(tree) {
    some(trip) => identical(now, Notebook { ..was, expedition: now.expedition })
      and now.under_way(tree) == some(Expedition { ..trip, slips: Flat(now.slips_in_hand(tree)) })
    none => identical(now, Notebook { ..was, slips: now.slips }) and now.under_way(tree) is none
  }
}

// What the notebook has to say about a tip. The specimen can be tried only at one that's `open`.
pub type Standing = open | collected | tried | nothing_to_place

pub fn Notebook.standing(self, tree: Tree, id: SpeciesId) -> Standing {
  require tree.size() == species_count

  // Whatever was saved, the specimen can be placed where it belongs.
  claim if @specimen(tree) == some(id) { result == :open }

  // Elsewhere, only what she already knows closes a tip, so an open one gives nothing away.
  claim (result == :collected) == @collected().has(id)
  claim if result == :tried { @slips_in_hand(tree).ruled_out.has(id) }
  claim if result == :nothing_to_place { @specimen(tree) is none }
  claim if result == :open and @specimen(tree) != some(id) {
    @specimen(tree) is not none and not @slips_in_hand(tree).ruled_out.has(id)
  }

  sought = @specimen(tree)
  if sought == some(id) { return :open }
  if @collected().has(id) { return :collected }
  if @slips_in_hand(tree).ruled_out.has(id) { return :tried }
  if sought is none { :nothing_to_place } else { :open }
}

pub fn Notebook.count_hint(edit self, tree: Tree) {
  require tree.size() == species_count
  spec before = old @slips_in_hand(tree)
  claim changes_only_slips(tree, old self, self)
  claim @slips_in_hand(tree).hints == before.hints + 1
  claim @slips_in_hand(tree).ruled_out == before.ruled_out

  @charge(tree, :hint)
}

// Tries the specimen at `guess`, and returns whether it belongs there. If so it goes in the
// cabinet, and in an ordinary hunt, the search for the next begins at `next`.
pub fn Notebook.place(edit self, tree: Tree, guess: SpeciesId, next: SpeciesId) -> Bool {
  require tree.size() == species_count
  spec before = old @slips_in_hand(tree)
  spec entry = Entry { species: guess, misses: before.ruled_out.size, hints: before.hints }

  // Only the specimen's own species is right, and that's whichever has all of its features.
  claim result == (old @specimen(tree) == some(guess))
  claim if old @specimen(tree) is some(id) { result == (tree.genome(guess) == tree.genome(id)) }

  // A find joins the cabinet with what it cost, and the next specimen owes nothing.
  claim if result { @cabinet == old @cabinet + [entry] }
  claim if result {
    match old @under_way(tree) {
      some(trip) => advances_expedition(tree, old self, self, trip, entry)
      none => starts_next_hunt(tree, old self, self, next)
    }
  }

  // A wrong guess is remembered once, and costs nothing else.
  claim if not result { changes_only_slips(tree, old self, self) }
  claim if not result { remembers_once(before, @slips_in_hand(tree), guess) }

  // It never changes the specimen, or shuts her out of its true place.
  claim if not result { @specimen(tree) == old @specimen(tree) }
  claim if not result {
    every tried in @slips_in_hand(tree).ruled_out {
      before.ruled_out.has(tried) or @specimen(tree) != some(tried)
    }
  }

  // No guess on an expedition touches the specimen that's set aside.
  claim if old @under_way(tree) is not none { keeps_ordinary_hunt(tree, old self, self) }

  if @specimen(tree) != some(guess) {
    @charge(tree, :wrong_guess(guess))
    return false
  }

  // Checking an expedition searches the whole tree, so this doesn't ask `slips_in_hand` to as well.
  trip = @under_way(tree)
  slips = trip?.slips.value else @slips.value
  find = Entry { species: guess, misses: slips.ruled_out.size, hints: slips.hints }
  @cabinet.push(find)
  match trip {
    some(going) => @advance(going, find)
    none => {
      @seek_from(next)

      // Only one that broke the rules can be here.
      @expedition = none
    }
  }

  true
}

// Whether the ordinary hunt is now for a specimen that's sought from `next`, and has no slips.
spec fn starts_next_hunt(tree: Tree, was: Notebook, now: Notebook, next: SpeciesId) -> Bool {
  now.search_from == next
    and now.slips.value == Slips {}
    and now.under_way(tree) is none
    and now.plates == was.plates
}

// Whether an expedition has gone on to its next specimen, with no slips, or has ended in a plate.
spec fn advances_expedition(
  tree: Tree,
  was: Notebook,
  now: Notebook,
  trip: Expedition,
  find: Entry,
) -> Bool {
  if trip.finds.size + 1 < haul_size {
    now.plates == was.plates
      and now.under_way(tree) is some(going)
      and going.base == trip.base
      and going.specimens == trip.specimens
      and going.finds == trip.finds + [find]
      and going.slips.value == Slips {}
  } else {
    now.under_way(tree) is none
      and now.plates.size == was.plates.size + 1
      and now.plates[was.plates.size].base == trip.base
      and now.plates[was.plates.size].finds == trip.finds + [find]
  }
}

// Whether a wrong guess has been added, unless it was there already, and no hint has.
spec fn remembers_once(was: Slips, now: Slips, guess: SpeciesId) -> Bool {
  now.hints == was.hints
    and now.ruled_out == was.ruled_out + (if was.ruled_out.has(guess) { [] } else { [guess] })
}

// Begins a new ordinary hunt.
fn Notebook.seek_from(edit self, start: SpeciesId) {
  @search_from = start
  @slips.value = Slips {}
}

// Hands over an expedition's next specimen, or its plate after the last.
fn Notebook.advance(edit self, trip: Expedition, find: Entry) {
  finds = trip.finds + [find]
  if finds.size < haul_size {
    @expedition = Expedition { base: trip.base, specimens: trip.specimens, finds }
  } else {
    @expedition = none
    @plates.push(Plate { base: trip.base, finds })
  }
}

pub type Refusal = one_at_a_time | too_few

// Sets the specimen aside, and begins an expedition.
pub fn Notebook.mount(edit self, tree: Tree, base: SpeciesId, seed: Int) {
  require tree.size() == species_count
  spec taken = old @spoken_for(tree)
  claim if fails {
    identical(self, old self)
  } else {
    identical(self, Notebook { ..old self, expedition: @expedition })
  }

  claim keeps_ordinary_hunt(tree, old self, self)

  // `draw` gives fewer than five only if there are no more to be had.
  claim fails
    == (old @under_way(tree) is not none
      or expedition.draw(tree, base, taken, seed).size < haul_size)
  claim if succeeds {
    @under_way(tree) is some(trip)
      and trip.base == base
      and trip.finds.is_empty()
      and trip.slips.value == Slips {}
      and trip.specimens == expedition.draw(tree, base, taken, seed)
  }

  // The five are different, one of a kind, new to the cabinet, descended from the base, and not
  // the one that's set aside.
  claim if succeeds and @under_way(tree) is some(trip) {
    trip.specimens.size == 5 and are_different(trip.specimens) and every id in trip.specimens {
      can_be_specimen(tree, id, @collected())
        and descends(tree, id, base)
        and not (@ordinary_specimen(tree) is some(aside) and aside == id)
    }
  }

  if @under_way(tree) is not none { fail Refusal.one_at_a_time }
  drawn = expedition.draw(tree, base, @spoken_for(tree), seed)
  if drawn.size < haul_size { fail Refusal.too_few }
  @expedition = Expedition { base, specimens: drawn }
}

// Ends the expedition for these specimens, unless another tab has ended it already.
pub fn Notebook.give_up(edit self, tree: Tree, sought: [Int]) {
  require tree.size() == species_count
  claim identical(self, Notebook { ..old self, expedition: @expedition })
  claim keeps_ordinary_hunt(tree, old self, self)
  claim if old @under_way(tree) is some(trip) and trip.specimens == sought {
    @under_way(tree) is none
  } else {
    identical(self, old self)
  }

  if @under_way(tree) is some(trip) and trip.specimens == sought { @expedition = none }
}

// Why a friend's puzzle can't be accepted.
pub type Obstacle = extinct | collected | has_twin | already_hers | in_expedition

pub fn Notebook.obstacle_to(self, tree: Tree, id: SpeciesId) -> Obstacle? {
  require tree.size() == species_count
  spec is_hers = @ordinary_specimen(tree) == some(id)
  spec is_of_the_five = @under_way(tree) is some(trip) and trip.specimens.has(id)
  claim (result is none)
    == (can_be_specimen(tree, id, @collected()) and not is_hers and not is_of_the_five)

  // The reason that she's given is true.
  claim match result {
    some(:extinct) => not tree.is_living(id)
    some(:collected) => @collected().has(id)
    some(:has_twin) => not is_one_of_a_kind(tree, id)
    some(:already_hers) => is_hers
    some(:in_expedition) => is_of_the_five
    none => true
  }

  if not tree.is_living(id) { return :extinct }
  if @collected().has(id) { return :collected }
  if specimens.has_twin(tree, id) { return :has_twin }
  if @ordinary_specimen(tree) == some(id) { return :already_hers }
  if @under_way(tree) is some(trip) and trip.specimens.has(id) { return :in_expedition }
  none
}

// Takes a friend's animal in place of the ordinary specimen, and returns whether it could.
pub fn Notebook.accept_puzzle(edit self, tree: Tree, id: SpeciesId) -> Bool {
  require tree.size() == species_count
  claim result == (old @obstacle_to(tree, id) is none)
  claim if result {
    @ordinary_specimen(tree) == some(id) and @slips.value == Slips {}
  } else {
    identical(self, old self)
  }

  // No link costs her a find, a plate or an expedition under way.
  claim @cabinet == old @cabinet and @plates == old @plates
  claim @under_way(tree) == old @under_way(tree)

  if @obstacle_to(tree, id) is not none { return false }

  // One that was ignored for holding the old specimen mustn't come to life.
  @expedition = @under_way(tree)
  @seek_from(id)
  true
}
