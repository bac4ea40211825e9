// A family tree of finds, as a picture.
import ./art/look { Look }
import ./explorer
import ./family { Family, Line }
import ./film { Stars }
import ./names { name_of }
import ./notebook { Entry }
import ./portrait { Portrait }
import ./seating { Seat, seats_of }
import ./sheets
import ./world

pub view Pedigree(finds: List<Entry>) {
  live seats = seats_of(Family.of(world.tree, finds.map(find => Size(find.species))))

  <Upright seats={@seats} finds={finds}/>
}

// The finds stand abreast, and the boughs rise to them from the foot, a tier at a time.
view Upright(seats: List<Seat>, finds: List<Entry>) {
  columns = seats.count(seat => seat.height == 0)
  tiers = seats.first()?.height else 0

  <div class="upright" style.--columns={columns} style.--tiers={tiers}>
    <svg viewBox="-0.5 -1 {columns} {tiers + 1}" preserveAspectRatio="none" aria-hidden="true">
      for seat in seats {
        if seats.first_where(other => other.id == seat.line?.ancestor) is some(fork) {
          // A bough leaves its ancestor's picture sideways, and ends at the words under the next.
          (from, to) = (F64(fork.height) - 0.68, F64(seat.height) - 0.1)
          <path
            data-species={seat.id}
            d="M {fork.column} {from} Q {seat.column} {from} {seat.column} {from - 0.3} V {to}"
          />
        }
      }
    </svg>
    for seat in seats {
      <div class="seat" style.--column={seat.column} style.--tier={tiers - seat.height}>
        <Member seat={seat} finds={finds}/>
        <small class="span">
          if seat.line is some(line) { {in_branches(line)} }
        </small>
      </div>
    }
  </div>
}

fn in_branches(line: Line) -> Text { line.span.with_noun("branch", "branches") }

view Member(seat: Seat, finds: List<Entry>) {
  live name = name_of(world.tree, seat.id)
  live entry = finds.first_where(find => find.species == seat.id)

  fn go_there() {
    sheets.close()
    explorer.visit(seat.id)
  }

  <button
    class="plain member"
    class.find={@entry is not none}
    data-species={seat.id}
    aria-label={match seat.line {
      some(line) => "{@name}, {in_branches(line)} on from {name_of(world.tree, line.ancestor)}"
      none => @name
    }}
    on.click={go_there()}
  >
    <span class="picture"><Portrait look={Look.of(world.tree.genome(seat.id))}/></span>
    <span class="label">
      <span class="name latin">{@name}</span>
      if @entry is some(entry) { <Stars entry={entry}/> }
    </span>
  </button>
}
