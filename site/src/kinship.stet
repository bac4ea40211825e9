// Why two species are alike: by inheritance, or by evolving the same thing twice.
import ./features { Feature, Part }
import ./tree { Tree, descends, root }

pub data Kinship {
  first: Size,
  second: Size,
  ancestor: Size,
  inherited: List<Feature> = [],
  evolved_twice: List<Feature> = [],
  differences: List<(Feature, Feature)> = [],
}

// Whether every species on the line from `ancestor` to `id` has this feature.
spec fn is_handed_down(tree: Tree, feature: Feature, ancestor: Int, id: Int) -> Bool {
  every step in ancestor..tree.size() {
    if descends(tree, id, step) { tree.species[step].genome.has(feature) }
  }
}

fn has_kept(tree: Tree, feature: Feature, ancestor: Size, id: Size) -> Bool {
  require id < tree.size()
  claim result == is_handed_down(tree, feature, ancestor, id)

  if id < ancestor { return true }
  tree.genome(id).has(feature)
    and (id == root or has_kept(tree, feature, ancestor, tree.species[id].parent))
}

spec fn times_listed(kinship: Kinship, part: Part) -> Int {
  kinship.inherited.count(it => it.part == part)
    + kinship.evolved_twice.count(it => it.part == part)
    + kinship.differences.count(it => it.0.part == part)
}

pub fn compare(tree: Tree, first: Size, second: Size) -> Kinship {
  require first < tree.size() and second < tree.size()
  claim result.first == first and result.second == second
  claim every other in 0..tree.size() {
    (descends(tree, first, other) and descends(tree, second, other))
      == descends(tree, result.ancestor, other)
  }

  // A feature is called inherited only if it came down both lines without a break.
  claim every feature in result.inherited {
    is_handed_down(tree, feature, result.ancestor, first)
      and is_handed_down(tree, feature, result.ancestor, second)
  }

  claim every feature in result.evolved_twice {
    tree.genome(first).has(feature)
      and tree.genome(second).has(feature)
      and not (is_handed_down(tree, feature, result.ancestor, first)
        and is_handed_down(tree, feature, result.ancestor, second))
  }

  claim every (one, other) in result.differences {
    tree.genome(first).has(one)
      and tree.genome(second).has(other)
      and one.part == other.part
      and one != other
  }

  // Each part is listed, and only once.
  claim every part: Part { times_listed(result, part) == 1 }

  ancestor = tree.common_ancestor(first, second)
  var kinship = Kinship { first, second, ancestor }
  for at, part in Part.all {
    invariant every each: Part {
      times_listed(kinship, each) == (if Int(each) < at { 1 } else { 0 })
    }

    (feature, other) = (tree.genome(first).feature(part), tree.genome(second).feature(part))
    if feature != other {
      kinship.differences.push((feature, other))
    } else if has_kept(tree, feature, ancestor, first)
        and has_kept(tree, feature, ancestor, second) {
      kinship.inherited.push(feature)
    } else {
      kinship.evolved_twice.push(feature)
    }
  }

  kinship
}

// Whether a species is living, and shares no ancestor with `id` but the root.
spec fn is_stranger(tree: Tree, id: Int, other: Int) -> Bool {
  0 <= other < tree.size()
    and tree.species[other].children.is_empty()
    and every shared in 1..tree.size() {
      not (descends(tree, id, shared) and descends(tree, other, shared))
    }
}

// The living species that looks most like this one, of those whose line left its own at the root.
pub fn lookalike(tree: Tree, id: Size) -> Size? {
  require id < tree.size()
  claim if result is some(found) { is_stranger(tree, id, found) }
  claim every other in 0..tree.size() {
    if is_stranger(tree, id, other) {
      result is some(found)
        and tree.genome(id).likeness(tree.genome(found))
          >= tree.genome(id).likeness(tree.genome(other))
    }
  }

  var best: Size? = none, best_likeness = -1
  for other in 0..tree.size() {
    invariant match best {
      some(found) => is_stranger(tree, id, found)
        and best_likeness == tree.genome(id).likeness(tree.genome(found))
      none => best_likeness == -1
    }

    if not tree.is_living(other) { continue }
    likeness = tree.genome(id).likeness(tree.genome(other))
    if likeness > best_likeness and tree.common_ancestor(id, other) == root {
      best = other
      best_likeness = likeness
    }
  }

  best
}
