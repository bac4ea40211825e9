// The family tree of some finds: the great tree with everything left out but them, and the species
// where their lines part.
import ./tree { Tree, descends, root }

// What joins a species to its nearest ancestor in the family. It spans this many branches.
pub data Line { ancestor: Size, span: Int }

// Each member comes after its ancestors, so the first is the foot. All the others have a line.
pub data Family { members: List<Size>, lines: Map<Size, Line> }

pub fn Family.of(tree: Tree, finds: [Size]) -> Family {
  require every find in finds { find < tree.size() }

  // It holds the finds and the most recent common ancestor of each pair, once each, and no others.
  claim every find in finds { result.members.has(find) }
  claim every id: Size { result.members.has(id) == is_meeting_place(tree, finds, id) }
  claim every at in 1..result.members.size { result.members[at - 1] < result.members[at] }

  claim every id in result.members { is_nearest(tree, result.members, id, result.lines.get(id)) }
  claim every id, _ in result.lines { result.members.has(id) }

  // Follow the lines down from any two finds, and they meet at their most recent common ancestor.
  claim every a in finds {
    every b in finds {
      every other in result.members {
        (leads_to(result.lines, a, other) and leads_to(result.lines, b, other))
          == leads_to(result.lines, tree.common_ancestor(a, b), other)
      }
    }
  }

  members = meeting_places(tree, finds)
  lines = lines_between(tree, members)
  prove every find in finds {
    tree.common_ancestor(find, find) == find and members.has(find)
  }

  prove every a in finds {
    every b in finds { members.has(tree.common_ancestor(a, b)) }
  }

  prove every id in members {
    every other in members { leads_to(lines, id, other) == descends(tree, id, other) }
  } by {
    lines_follow_descent(tree, members, lines, id, other)
  }

  Family { members, lines }
}

// A find counts too, as the common ancestor of itself and itself.
spec fn is_meeting_place(tree: Tree, finds: [Size], id: Int) -> Bool {
  any a in finds {
    any b in finds { tree.common_ancestor(a, b) == id }
  }
}

fn meeting_places(tree: Tree, finds: [Size]) -> List<Size> {
  require every find in finds { find < tree.size() }
  claim every id: Size { result.has(id) == is_meeting_place(tree, finds, id) }
  claim every id in result { id < tree.size() }
  claim every at in 1..result.size { result[at - 1] < result[at] }

  var is_place = List.filled(tree.size(), false)
  for i, a in finds {
    invariant every id in 0..tree.size() {
      is_place[id] == any first in finds[..i] {
        any b in finds { tree.common_ancestor(first, b) == id }
      }
    }

    spec before = is_place
    for j, b in finds {
      invariant every id in 0..tree.size() {
        is_place[id]
          == (before[id] or any second in finds[..j] { tree.common_ancestor(a, second) == id })
      }

      is_place[tree.common_ancestor(a, b)] = true
    }
  }

  var places = List<Size>()
  for id in 0..tree.size() {
    if is_place[id] { places.push(id) }
  }

  places
}

// How many branches lie between the root and a species.
spec fn depth(tree: Tree, id: Int) -> Int {
  decreases id

  if root < id < tree.size() { depth(tree, tree.species[id].parent) + 1 } else { 0 }
}

// Whether a species' line goes to the nearest of its ancestors among the members, and has the right
// span. It has no line only if there's none.
spec fn is_nearest(tree: Tree, members: [Size], id: Int, line: Line?) -> Bool {
  match line {
    some(Line { ancestor, span }) => members.has(ancestor)
      and ancestor < id
      and descends(tree, id, ancestor)
      and span == depth(tree, id) - depth(tree, ancestor)
      and every other in members {
        other == id or descends(tree, id, other) == descends(tree, ancestor, other)
      }
    none => every other in members { other == id or not descends(tree, id, other) }
  }
}

fn lines_between(tree: Tree, members: [Size]) -> Map<Size, Line> {
  require every id in members { id < tree.size() }
  claim every id in members { is_nearest(tree, members, id, result.get(id)) }
  claim every id, _ in result { members.has(id) }

  var lines = Map<Size, Line>()
  for at, id in members {
    invariant every done in members[..at] { is_nearest(tree, members, done, lines.get(done)) }
    invariant every done, _ in lines { members[..at].has(done) }

    if line_from(tree, members, id) is some(line) { lines[id] = line }
  }

  lines
}

fn line_from(tree: Tree, members: [Size], id: Size) -> Line? {
  require id < tree.size()
  claim is_nearest(tree, members, id, result)

  if id == root { return none }
  parent = tree.parent(id)
  if members.has(parent) { return Line { ancestor: parent, span: 1 } }
  onward = try line_from(tree, members, parent)
  Line { ..onward, span: onward.span + 1 }
}

// Whether following lines from `id` ever reaches `goal`.
spec fn leads_to(lines: Map<Size, Line>, id: Size, goal: Size) -> Bool {
  decreases id

  id == goal
    or (lines.get(id) is some(line) and line.ancestor < id and leads_to(lines, line.ancestor, goal))
}

proof fn lines_follow_descent(
  tree: Tree,
  members: [Size],
  lines: Map<Size, Line>,
  id: Size,
  goal: Size,
) {
  require members.has(id) and members.has(goal)
  require every member in members { is_nearest(tree, members, member, lines.get(member)) }
  decreases id
  claim leads_to(lines, id, goal) == descends(tree, id, goal)

  if lines.get(id) is some(line) {
    lines_follow_descent(tree, members, lines, line.ancestor, goal)
  }
}
