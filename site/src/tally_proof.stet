// The proof of `Tree.count_marked`, whose loop has each species pass its count on to its parent.
import ./tree { Tree, descends }

// How many of the species before `end` are marked with a 1, and descend from `ancestor`.
pub spec fn marked_in_clade(tree: Tree, ancestor: Int, end: Int, marks: [Int]) -> Int {
  range_list(0, end).count(id => descends(tree, id, ancestor) and marks.get(id) == 1)
}

// Whether `id` has been counted at `ancestor`, once the species from `done` on have passed theirs.
spec fn has_reached(tree: Tree, id: Int, ancestor: Int, done: Int) -> Bool {
  decreases id
  claim if result { ancestor <= id }

  id == ancestor
    or (max(1, done) <= id < tree.size()
      and has_reached(tree, tree.species[id].parent, ancestor, done))
}

// How many of the species before `end` have been counted there.
pub spec fn gathered(tree: Tree, ancestor: Int, done: Int, end: Int, marks: [Int]) -> Int {
  if end <= 0 { return 0 }
  gathered(tree, ancestor, done, end - 1, marks)
    + Int(has_reached(tree, end - 1, ancestor, done) and marks.get(end - 1) == 1)
}

pub proof fn gathered_at_first(tree: Tree, at: Int, end: Int, marks: [Int]) {
  require 0 <= at < tree.size() and 0 <= end <= tree.size()
  claim gathered(tree, at, tree.size(), end, marks) == Int(at < end and marks.get(at) == 1)

  if end > 0 { gathered_at_first(tree, at, end - 1, marks) }
}

proof fn reached_by_step(tree: Tree, id: Int, at: Int, step: Int) {
  require 0 < step < tree.size() and 0 <= id < tree.size()
  claim Int(has_reached(tree, id, at, step))
    == Int(has_reached(tree, id, at, step + 1))
      + Int(at == tree.species[step].parent and has_reached(tree, id, step, step + 1))
  decreases id

  if id > 0 { reached_by_step(tree, tree.species[id].parent, at, step) }
}

pub proof fn gathered_by_step(tree: Tree, at: Int, step: Int, end: Int, marks: [Int]) {
  require 0 < step < tree.size() and 0 <= end <= tree.size()
  claim gathered(tree, at, step, end, marks)
    == gathered(tree, at, step + 1, end, marks)
      + (if at == tree.species[step].parent {
        gathered(tree, step, step + 1, end, marks)
      } else {
        0
      })

  if end > 0 {
    gathered_by_step(tree, at, step, end - 1, marks)
    reached_by_step(tree, end - 1, at, step)
  }
}

proof fn reached_at_last(tree: Tree, id: Int, at: Int) {
  claim has_reached(tree, id, at, 1) == descends(tree, id, at)
  decreases id

  if 0 < id < tree.size() { reached_at_last(tree, tree.species[id].parent, at) }
}

pub proof fn gathered_at_last(tree: Tree, at: Int, end: Int, marks: [Int]) {
  require 0 <= end <= tree.size()
  claim gathered(tree, at, 1, end, marks) == marked_in_clade(tree, at, end, marks)

  if end > 0 {
    gathered_at_last(tree, at, end - 1, marks)
    reached_at_last(tree, end - 1, at)
  }
}
