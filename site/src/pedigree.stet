// A family tree of finds, as a picture.
import ./art/look { Look }
import ./awards { Stars }
import ./expedition { haul_size }
import ./explorer
import ./family { Family, Line }
import ./names { name_of }
import ./notebook { Entry }
import ./portrait { Portrait }
import ./seating { Seat, seats_of }
import ./sheets
import ./world

// The narrowest column that holds a name, in pixels.
const column_width = 96

fn seats_for(finds: [Entry]) -> List<Seat> {
  seats_of(Family.of(world.tree, finds.map(find => Size(find.species))))
}

// The tree of all her finds, in whichever shape suits their number.
pub view WholePedigree(finds: List<Entry>) {
  var most_abreast = (Window.size().0 / column_width - 1).clamp(haul_size, 9)

  <div class="pedigree">
    if finds.is_empty() {
      <p class="empty">"Your finds will grow into a family tree here."</p>
    } else {
      <p class="key">
        "Your finds, and the ancestors in which their lines meet. Each line says how many branches "
        "it spans. Press a species to go to it."
      </p>
      if finds.size <= @most_abreast {
        <div class="ground"><Upright finds={finds}/></div>
      } else {
        <Espalier finds={finds}/>
      }
    }
  </div>
}

// The finds stand abreast, and the boughs rise to them from the foot, a tier at a time.
pub view Upright(finds: List<Entry>) {
  live seats = seats_for(finds)
  live columns = @seats.count(seat => seat.height == 0)
  live tiers = @seats.first()?.height else 0

  <div class="upright" style.--columns={@columns} style.--tiers={@tiers}>
    <svg viewBox="-0.5 -1 {@columns} {@tiers + 1}" preserveAspectRatio="none" aria-hidden="true">
      for seat in @seats {
        if @seats.first_where(other => other.id == seat.line?.ancestor) is some(fork) {
          // A bough leaves its ancestor's picture sideways, and ends at the words under the next.
          (from, to) = (F64(fork.height) - 0.72, F64(seat.height) - 0.1)
          <path
            data-species={seat.id}
            d="M {fork.column} {from} Q {seat.column} {from} {seat.column} {from - 0.3} V {to}"
          />
        }
      }
    </svg>
    for seat in @seats {
      <div class="seat" style.--column={seat.column} style.--tier={@tiers - seat.height}>
        <Member seat={seat} finds={finds}/>
        <small class="span">
          if seat.line is some(line) { {in_branches(line)} }
        </small>
      </div>
    }
  </div>
}

// Each species has a row of its own, so a tree of any size is only tall. It opens at its foot, and
// only the rows near the window are drawn.
view Espalier(finds: List<Entry>) {
  live seats = seats_for(finds).reversed()
  live depth = @seats.last()?.height else 0

  <div id="espalier" class="ground espalier" style.--depth={max(@depth, 1)} follow={0}>
    for seat in @seats row_height 62 {
      <div class="rung" class.forks={seat.height > 0}>
        for i, goes_on in seat.rails key i {
          <span class="rail" class.goes-on={goes_on}>
            if i + 1 == seat.rails.size and seat.line is some(line) {
              <small class="span">
                {line.span}
                <span>
                  if line.span == 1 { " branch" } else { " branches" }
                </span>
              </small>
            }
          </span>
        }
        <Member seat={seat} finds={finds}/>
      </div>
    }
  </div>
}

fn in_branches(line: Line) -> Text { line.span.with_noun("branch", "branches") }

view Member(seat: Seat, finds: List<Entry>) {
  live name = name_of(world.tree, seat.id)
  live entry = finds.first_where(find => find.species == seat.id)

  fn go_there() {
    sheets.close()
    explorer.visit(seat.id)
  }

  <button
    class="plain member"
    class.find={@entry is not none}
    data-species={seat.id}
    aria-label={match seat.line {
      some(line) => "{@name}, {in_branches(line)} on from {name_of(world.tree, line.ancestor)}"
      none => @name
    }}
    on.click={go_there()}
  >
    <span class="picture"><Portrait look={Look.of(world.tree.genome(seat.id))}/></span>
    <span class="label">
      <span class="name latin">{@name}</span>
      if @entry is some(entry) { <Stars entry={entry}/> }
    </span>
  </button>
}
