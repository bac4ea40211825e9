// Choosing a mystery specimen, and pointing the way to it.
import ./tree { Tree, descends }

// Whether no other species, living or extinct, has all the same features.
pub spec fn is_one_of_a_kind(tree: Tree, id: Int) -> Bool {
  every other in 0..tree.size() {
    other == id or tree.species[other].genome != tree.species[id].genome
  }
}

pub spec fn can_be_specimen(tree: Tree, id: Int, collected: [Int]) -> Bool {
  0 <= id < tree.size()
    and tree.species[id].children.is_empty()
    and not collected.has(id)
    and is_one_of_a_kind(tree, id)
}

// How many species a search from `start` passes before it comes to `id`.
pub spec fn distance_from(tree: Tree, start: Int, id: Int) -> Int {
  if id >= start { id - start } else { tree.size() - start + id }
}

// Whether a search from `start` comes to `id` before any other species that could be a specimen.
pub spec fn comes_first(tree: Tree, start: Int, id: Int, collected: [Int]) -> Bool {
  every other in 0..tree.size() {
    if can_be_specimen(tree, other, collected) {
      distance_from(tree, start, id) <= distance_from(tree, start, other)
    }
  }
}

// The first species that will do, looking on from `start` and then round from the root.
pub fn choose(tree: Tree, start: Size, collected: [Int]) -> Size? {
  require start <= tree.size()
  claim match result {
    some(id) => can_be_specimen(tree, id, collected) and comes_first(tree, start, id, collected)
    none => every id in 0..tree.size() { not can_be_specimen(tree, id, collected) }
  }

  for id in start..tree.size() {
    if will_do(tree, id, collected) { return id }
  }

  for id in 0..start {
    if will_do(tree, id, collected) { return id }
  }

  none
}

pub fn will_do(tree: Tree, id: Size, collected: [Int]) -> Bool {
  require id < tree.size()
  claim result == can_be_specimen(tree, id, collected)

  tree.is_living(id) and not collected.has(id) and not has_twin(tree, id)
}

// Whether another species, living or extinct, has all the same features.
pub fn has_twin(tree: Tree, id: Size) -> Bool {
  require id < tree.size()
  claim result == not is_one_of_a_kind(tree, id)

  genome = tree.genome(id)
  for other in 0..tree.size() {
    if other != id and tree.genome(other) == genome { return true }
  }

  false
}

pub type Hint = arrived | back_to(Size) | on_to(Size)

// Where to go from the species `at` to get nearer to the specimen.
pub fn hint(tree: Tree, at: Size, specimen: Size) -> Hint {
  require at < tree.size() and specimen < tree.size()

  // A hint never leads off the specimen's line.
  claim match result {
    :arrived => at == specimen
    :back_to(fork) =>
      fork != at and fork == tree.common_ancestor(at, specimen) and descends(tree, specimen, fork)
    :on_to(child) => tree.children(at).has(child) and descends(tree, specimen, child)
  }

  if at == specimen { return :arrived }
  fork = tree.common_ancestor(at, specimen)
  if fork != at { return :back_to(fork) }

  var child = specimen
  while tree.parent(child) != at {
    invariant at < child < tree.size() and descends(tree, child, at)
    invariant every other in 0..tree.size() {
      if descends(tree, child, other) { descends(tree, specimen, other) }
    }

    child = tree.parent(child)
  }

  :on_to(child)
}
