// Where each member of a family goes in a picture of it.
import ./family { Family, Line }

pub data Seat {
  key id: Size,
  line: Line?,
  // The tips have a column each, and an ancestor is midway between its outermost lines.
  column: F64 = 0.0,
  // The most lines that lie between it and a tip.
  height: Int = 0,
  // This has an item for each line from the foot to here, which says whether the ancestor that the
  // line leaves has another to come.
  rails: List<Bool>,
}

// Each seat is followed by those of its descendants, so the first is the foot's.
pub fn seats_of(family: Family) -> List<Seat> {
  var offspring = Map<Size, List<Size>>()
  for id, line in family.lines { offspring.get_or_insert(line.ancestor, []).push(id) }

  var seats = List<Seat>(), tips = 0
  if family.members.first() is some(foot) {
    seat(family, offspring, foot, [], edit seats, edit tips)
  }

  seats
}

fn seat(
  family: Family,
  offspring: Map<Size, List<Size>>,
  id: Size,
  rails: [Bool],
  edit seats: List<Seat>,
  edit tips: Int,
) {
  at = seats.size
  seats.push(Seat { id, line: family.lines.get(id), column: F64(tips), rails })
  children = offspring.get(id) else {
    tips += 1
    return
  }

  var columns = List<F64>()
  for i, child in children {
    child_at = seats.size
    seat(family, offspring, child, rails + [i + 1 < children.size], edit seats, edit tips)
    columns.push(seats[child_at].column)
    seats[at].height = max(seats[at].height, seats[child_at].height + 1)
  }

  seats[at].column = (columns[0] + columns[columns.size - 1]) / 2.0
}
