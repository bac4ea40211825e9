// Plays a species' ancestry as one animal that slowly changes shape, while the map follows its
// line.
import icons { Icon }
import widgets/dialog
import ./art/look { Look }
import ./awards { Stars }
import ./desk
import ./explorer
import ./map/viewport
import ./names { name_of }
import ./portrait { Portrait }
import ./reel { seconds_per_branch, still_at }
import ./sheets
import ./world

pub view Film(id: Size, is_just_placed: Bool) {
  var position = 0.0
  var is_playing = true

  live line = world.tree.lineage(id)
  live last = @line.size - 1
  live still = still_at(@position, @last)
  live parent = @line[@still.step - 1]
  live child = @line[@still.step]
  live look = Look {
    from: world.tree.genome(@parent),
    to: world.tree.genome(@child),
    progress: @still.progress,
  }

  // The plate that this find has just completed.
  live plate =
    desk.notebook.plates.find_where(it => is_just_placed and it.finds.last()?.species == id)

  task play {
    run while @is_playing

    var last_frame = await Window.next_frame()
    while @position < F64(@last) {
      now = await Window.next_frame()

      // A hidden tab gets no frames, so a long gap counts as a short one.
      seconds = min(now - last_frame, 250.0) / 1000.0
      @position = min(@position + seconds / seconds_per_branch, F64(@last))
      last_frame = now
    }

    @is_playing = false
  }

  task follow_on_map {
    restart on @still

    viewport.track(explorer.view_of(@parent), explorer.view_of(@child), @still.progress)
  }

  fn toggle() {
    if @position == F64(@last) { @position = 0.0 }
    @is_playing = not @is_playing
  }

  fn finish() {
    if @plate is some(at) {
      sheets.open(:plate(at, true))
      return
    }

    sheets.close()
    explorer.visit(if is_just_placed { desk.starting_point } else { id })
  }

  <dialog.Sheet side={:left} class="film" aria-label="Ancestry" on.close={finish()}>
    <header>
      <p class="eyebrow">
        if is_just_placed { "Added to your cabinet" } else { "The ancestry of" }
      </p>
      <h2 class="latin">{name_of(world.tree, id)}</h2>
      if desk.entry_for(id) is some(entry) { <Stars entry={entry}/> }
    </header>
    <div class="stage"><Portrait look={@look}/></div>
    <Caption id={@child} step={@still.step} last={@last}/>
    <div class="controls">
      <button
        class="icon"
        aria-label={if @is_playing { "Pause" } else { "Play" }}
        autofocus
        on.click={toggle()}
      >
        <Icon name={if @is_playing { icons.pause } else { icons.play }}/>
      </button>
      <input
        type="range"
        aria-label="Time"
        min="0"
        max={@last}
        step="any"
        value={edit @position}
        on.input={@is_playing = false}
      />
    </div>
    if is_just_placed and desk.notebook.cabinet.size == 1 {
      <aside class="invitation">
        <b>"Your first find! Now for the survey. "</b>
        "At any ancestor you can mount an expedition: five specimens, placed by eye, for a medal. "
        "Can you win one at each of the seven founders? "
        <button
          class="link"
          on.click={
            finish()
            sheets.open(:cabinet(:survey))
          }
        >
          "See the survey"
        </button>
      </aside>
    }
    <button class="primary" on.click={finish()}>
      if @plate is not none {
        "See your plate"
      } else if is_just_placed {
        "Next specimen"
      } else {
        "Done"
      }
    </button>
  </dialog.Sheet>
}

view Caption(id: Size, step: Int, last: Int) {
  <div class="caption">
    <p class="eyebrow">"Branch {step} of {last}"</p>
    <p class="becoming">"Becoming " <i>{name_of(world.tree, id)}</i></p>
    for change in world.tree.changes(id) key Int(change.to) {
      <p class="change">"{change.from.label} → " <b>{change.to.label}</b></p>
    }
  </div>
}
