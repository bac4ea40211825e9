// Grows the tree. Each branch brings a hallmark, which is a new feature that its descendants keep,
// and often a second change that may not last. So every species carries a trail back to the root,
// but other lines hit on the same features by chance.
import random { Rng }
import ./features { Feature, Part }
import ./genome { Genome }
import ./tree { Tree, root }

pub const species_count = 50_000

// Saved cabinets name species by id, so a change to this seed or to the growing spoils them.
const seed = 1988

const three_way_chance = 0.45
const second_change_chance = 0.55

// Siblings whose hallmarks are for the same part are easy to tell apart, since nothing can have
// both. This sets how often a fork is that kind.
const same_part_chance = 0.6

pub fn tree_of_life() -> Tree { grow(species_count, seed) }

pub fn grow(count: Int, from_seed: Int) -> Tree {
  require count >= 3

  var tree = Tree.new(Genome.first()), rng = random.new(from_seed)
  grow_clade(edit tree, edit rng, root, count - 1, Part.all)
  tree
}

// Gives a species this many descendants. Only the parts that aren't yet hallmarks are `free`.
fn grow_clade(edit tree: Tree, edit rng: Rng, id: Size, descendants: Int, free: [Part]) {
  if descendants == 0 { return }
  parent = copy tree.genome(id)
  sizes = share_out(edit rng, descendants, is_three_way: id == root or rng.chance(three_way_chance))
  hallmarks = pick_hallmarks(edit rng, parent, free, sizes.size)
  spare = free.filter(part => not hallmarks.any(hallmark => hallmark.part == part))

  for i, hallmark in hallmarks {
    var genome = parent.gaining([hallmark])
    if rng.chance(second_change_chance)
        and pick_novelty(edit rng, parent, spare, []) is some(extra) {
      genome.gain(extra)
    }

    child = tree.sprout(id, genome)
    grow_clade(edit tree, edit rng, child, sizes[i] - 1, free.filter(part => part != hallmark.part))
  }
}

// The sizes of a fork's branches, largest first. None is 2, which would be a fork with one branch.
fn share_out(edit rng: Rng, total: Int, is_three_way: Bool) -> List<Int> {
  match total {
    2 => return [1, 1]
    3 => return [1, 1, 1]
    4 => return [3, 1]
    5 => return [3, 1, 1]
    6 => return [3, 3]
    7 => return [3, 3, 1]
    else => {}
  }

  weights =
    List.filled_by(if is_three_way and total >= 12 { 3 } else { 2 }, _ => rng.between(10, 14))
  var sizes = weights.map(weight => total * weight / weights.sum())
  sizes[0] += total - sizes.sum()
  sizes.sort_by(size => -size)
  sizes
}

// A different hallmark for each branch of a fork.
fn pick_hallmarks(edit rng: Rng, parent: Genome, free: [Part], count: Int) -> List<Feature> {
  var hallmarks = List<Feature>()
  for _ in 0..count {
    rivals: List<Part> = if rng.chance(same_part_chance) {
      hallmarks.map(it => it.part)
    } else {
      []
    }

    hallmark = pick_novelty(edit rng, parent, rivals, hallmarks)
      else pick_novelty(edit rng, parent, free, hallmarks)
      else pick_novelty(edit rng, parent, Part.all, hallmarks)
      else panic("there are more features than a fork has branches")
    hallmarks.push(hallmark)
  }

  hallmarks
}

// A feature for one of these parts that the parent doesn't have, and that isn't taken.
fn pick_novelty(edit rng: Rng, parent: Genome, parts: [Part], taken: [Feature]) -> Feature? {
  part = try rng.choice(parts)
  novelties = part.features().filter(feature => not parent.has(feature) and not taken.has(feature))
  rng.choice(novelties)
    else pick_novelty(edit rng, parent, parts.filter(other => other != part), taken)
}
