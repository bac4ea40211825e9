// An expedition for five specimens that descend from one ancestor, which is its base.
import format { Flat }
import json { Json }
import random { Rng }
import ./notebook { Entry, SpeciesId }
import ./slips { Slips }
import ./specimens { can_be_specimen, will_do }
import ./tree { Tree, descends }

pub const haul_size = 5

// The specimens are handed over in order. The slips are those of the one in hand.
pub data Expedition {
  base: SpeciesId,
  specimens: List<Int>,
  finds: List<Entry> = [],
  slips: Flat<Slips> = Flat(Slips {}),
} where finds.size < specimens.size == haul_size

pub Expedition is Json

pub fn Expedition.in_hand(self) -> Int { @specimens[@finds.size] }

// Whether the specimens that are still to be placed keep the rules, as a saved list may not.
pub fn Expedition.is_sound(self, tree: Tree, taken: [Int]) -> Bool {
  claim result
    == (are_different(@specimens)
      and every at in @finds.size..haul_size { is_to_be_had(tree, @base, taken, @specimens[at]) })

  for later in 0..haul_size {
    for earlier in 0..later {
      if @specimens[earlier] == @specimens[later] { return false }
    }
  }

  for at in @finds.size..haul_size {
    id = @specimens[at]
    if not 0 <= id < tree.size() { return false }
    if not tree.is_in_clade(Size(id), @base) or not will_do(tree, Size(id), taken) { return false }
  }

  true
}

// Whether a species could be a specimen, and descends from this ancestor.
pub spec fn is_to_be_had(tree: Tree, ancestor: Int, taken: [Int], id: Int) -> Bool {
  can_be_specimen(tree, id, taken) and descends(tree, id, ancestor)
}

pub spec fn are_different(ids: [Int]) -> Bool {
  every later in 0..ids.size {
    every earlier in 0..later { ids[earlier] != ids[later] }
  }
}

// Whether one of those drawn is from this branch, if it has one to give.
spec fn has_given(tree: Tree, branch: Int, taken: [Int], drawn: [Int]) -> Bool {
  (any id in drawn { descends(tree, id, branch) })
    or every id in 0..tree.size() { not is_to_be_had(tree, branch, taken, id) }
}

// Draws five specimens from a base's descendants, or all that there are, if that's fewer.
pub fn draw(tree: Tree, base: Size, taken: [Int], seed: Int) -> List<Int> {
  require base < tree.size()
  claim result.size <= haul_size
  claim every id in result { is_to_be_had(tree, base, taken, id) }
  claim are_different(result)
  claim if result.size < haul_size {
    every id in 0..tree.size() {
      if is_to_be_had(tree, base, taken, id) { result.has(id) }
    }
  }

  // Every branch that has one to give gives one. No fork of the great tree has more than three.
  claim if tree.children(base).size <= haul_size {
    every child in tree.children(base) { has_given(tree, child, taken, result) }
  }

  var rng = random.new(seed), drawn = List<Int>()
  for at, child in tree.children(base) {
    invariant if at <= haul_size {
      every done in tree.children(base)[..at] { has_given(tree, done, taken, drawn) }
    }

    if drawn.size < haul_size and draw_one(tree, child, taken, drawn, edit rng) is some(id) {
      proof descent_passes_on(tree, id, child, base)
      drawn.push(id)
    }
  }

  while drawn.size < haul_size {
    drawn.push(draw_one(tree, base, taken, drawn, edit rng) else break)
  }

  // Otherwise the first specimen would always be on the first branch.
  rng.shuffle(edit drawn)
  drawn
}

proof fn descent_passes_on(tree: Tree, id: Int, child: Int, parent: Int) {
  require descends(tree, id, child) and descends(tree, child, parent)
  claim descends(tree, id, parent)
}

// As for any specimen, the search starts at a random place and takes the first that will do.
fn draw_one(tree: Tree, ancestor: Size, taken: [Int], drawn: [Int], edit rng: Rng) -> Size? {
  require ancestor < tree.size()
  claim match result {
    some(id) => is_to_be_had(tree, ancestor, taken, id) and not drawn.has(id)
    none => every id in 0..tree.size() {
      drawn.has(id) or not is_to_be_had(tree, ancestor, taken, id)
    }
  }

  clade = tree.clade(ancestor)
  start = rng.below(clade.size)
  (clade[start..] + clade[..start]).first_where(
    id => not drawn.has(id) and will_do(tree, id, taken)
  )
}
