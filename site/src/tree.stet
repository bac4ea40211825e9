// The family tree. A species is known by its position in the tree's list, and comes after its
// parent.
import ./genome { Change, Genome, are_exact_changes }
import ./tally_proof {
  gathered, gathered_at_first, gathered_at_last, gathered_by_step, marked_in_clade,
}

pub const root = 0

pub type Species {
  pub readonly genome: Genome,
  pub readonly parent: Size,  // The root is its own parent.
  pub readonly children: List<Size> = [],
}

pub type Tree { pub readonly species: List<Species> }
  claim @species.size > 0
  // Nothing is its own ancestor, and every branch changes something.
  claim every id in 1..@species.size {
    @species[id].parent < id and @species[id].genome != @species[@species[id].parent].genome
  }
  // The branches that lead out of a species are just those that lead back to it.
  claim every id in 1..@species.size { @species[@species[id].parent].children.has(id) }
  claim every id in 0..@species.size {
    every child in @species[id].children {
      id < child < @species.size and @species[child].parent == id
    }
  }

pub fn Tree.new(first: Genome) -> Tree {
  Tree { species: [Species { genome: first, parent: root }] }
}

pub fn Tree.size(self) -> Size { @species.size }
pub fn Tree.genome(self, id: Size) -> read Genome { @species[id].genome }
pub fn Tree.parent(self, id: Size) -> Size { @species[id].parent }
pub fn Tree.children(self, id: Size) -> [Size] { @species[id].children }

// The species at the tips are alive today, and those at the forks are their extinct ancestors.
pub fn Tree.is_living(self, id: Size) -> Bool { @children(id).is_empty() }

// Adds a child of `parent`, and returns its id.
pub fn Tree.sprout(edit self, parent: Size, genome: Genome) -> Size {
  require parent < @size() and genome != @genome(parent)
  claim result == old @size() and @size() == result + 1
  claim @parent(result) == parent and @genome(result) == genome and @is_living(result)
  claim every other in 0..result {
    @parent(other) == old @parent(other) and @genome(other) == old @genome(other)
  }

  id = @species.size
  @species.push(Species { genome, parent })
  @species[parent].children.push(id)
  id
}

// The changes that are marked on the branch to a species. They're worked out from the two animals
// and never stored, so they can't fall out of step with them.
pub fn Tree.changes(self, id: Size) -> List<Change> {
  require root < id < @size()
  claim are_exact_changes(result, @genome(@parent(id)), @genome(id))
  claim not result.is_empty()

  @genome(@parent(id)).changes_to(@genome(id))
}

// Whether following parents from `id` ever reaches `ancestor`. A species descends from itself.
pub spec fn descends(tree: Tree, id: Int, ancestor: Int) -> Bool {
  decreases id
  claim if result { ancestor <= id }

  id == ancestor or (root < id < tree.size() and descends(tree, tree.species[id].parent, ancestor))
}

pub fn Tree.common_ancestor(self, first: Size, second: Size) -> Size {
  require first < @size() and second < @size()
  claim result < @size()
  claim descends(self, first, result) and descends(self, second, result)

  // It's the most recent, since any other ancestor that they share is an ancestor of it too.
  claim every other in 0..@size() {
    (descends(self, first, other) and descends(self, second, other))
      == descends(self, result, other)
  }

  claim terminates

  // An ancestor comes earlier in the list, so the later of the two can't be the answer.
  var a = first, b = second
  while a != b {
    invariant every other in 0..@size() {
      (descends(self, first, other) and descends(self, second, other))
        == (descends(self, a, other) and descends(self, b, other))
    }

    decreases a + b

    if a > b { a = @parent(a) } else { b = @parent(b) }
  }

  a
}

// The line of descent from the root to a species, with both ends.
pub fn Tree.lineage(self, id: Size) -> List<Size> {
  require id < @size()
  claim result.size > 0 and result[0] == root and result[result.size - 1] == id
  claim every step in result { step <= id }
  claim every other in 0..@size() { result.has(other) == descends(self, id, other) }
  claim every at in 1..result.size { result[at] != root and @parent(result[at]) == result[at - 1] }

  if id == root { return [root] }
  parent = @species[id].parent
  var line = @lineage(parent)
  line.push(id)
  line
}

pub fn Tree.is_in_clade(self, id: Size, ancestor: Size) -> Bool {
  require id < @size()
  claim result == descends(self, id, ancestor)

  var at = id
  while at > ancestor {
    invariant at < @size() and descends(self, at, ancestor) == descends(self, id, ancestor)

    at = @parent(at)
  }

  at == ancestor
}

// A species and all of its descendants.
pub fn Tree.clade(self, ancestor: Size) -> List<Size> {
  require ancestor < @size()
  claim result.has(ancestor) and every id in result { id < @size() }
  claim every id in 0..@size() { result.has(id) == descends(self, id, ancestor) }

  var clade = List<Size>()
  for id in ancestor..@size() {
    if @is_in_clade(id, ancestor) { clade.push(id) }
  }

  clade
}

// How many of a species and its descendants pass a test.
pub spec fn count_in_clade(tree: Tree, ancestor: Int, is_counted: fn(Genome) -> Bool) -> Int {
  range_list(0, tree.size())
    .count(id => descends(tree, id, ancestor) and is_counted(tree.species[id].genome))
}

// For each species, how many of it and its descendants pass a test.
pub fn Tree.tally(self, is_counted: fn(Genome) -> Bool) -> List<Int> {
  claim result.size == @size()
  claim every id in 0..@size() { result[id] == count_in_clade(self, id, is_counted) }

  @count_marked(@species.map(species => if is_counted(species.genome) { 1 } else { 0 }))
}

// This is apart from `tally` because `stet prove` refused these steps in a function that takes a
// closure.
fn Tree.count_marked(self, take counts: List<Int>) -> List<Int> {
  require counts.size == @size()
  proved require every count in counts { count is 0 | 1 }
  spec marks = old counts
  claim result.size == @size()
  claim every at in 0..@size() { result[at] == marked_in_clade(self, at, @size(), marks) }

  prove every at in 0..@size() { counts[at] == gathered(self, at, @size(), @size(), marks) } by {
    gathered_at_first(self, at, @size(), marks)
  }

  for id in reverse 1..@size() {
    // The species from `id` on have passed their counts to their parents.
    invariant every at in 0..@size() { counts[at] == gathered(self, at, id, @size(), marks) }

    counts[@parent(id)] += counts[id]
    prove every at in 0..@size() { counts[at] == gathered(self, at, id, @size(), marks) } by {
      gathered_by_step(self, at, id, @size(), marks)
    }
  }

  prove every at in 0..@size() { counts[at] == marked_in_clade(self, at, @size(), marks) } by {
    gathered_at_last(self, at, @size(), marks)
  }

  counts
}
