// The survey of the seven founders.
import icons { Icon }
import ./art/look { Look }
import ./awards { MedalPicture }
import ./desk
import ./names { name_of }
import ./plates { best_medal, count_surveyed, founders }
import ./portrait { Portrait }
import ./world

live all_founders = founders(world.tree)
live surveyed = count_surveyed(world.tree, desk.notebook.plates)

pub live progress = "{@surveyed} of {@all_founders.size} surveyed"

pub view Survey() {
  if @surveyed == @all_founders.size { <Celebration/> }
  <p class="brief">
    "These are the seven founders, two branches from the first animal. Finish an expedition at each "
    "to complete the survey."
    if desk.expedition is not none { <b>" You're on one now, and only one runs at a time."</b> }
  </p>
  <ul class="founders">
    for id in @all_founders { <Founder id={id}/> }
  </ul>
}

view Founder(id: Size) {
  live name = name_of(world.tree, id)
  live best = best_medal(desk.notebook.plates, id)

  <li class="founder" class.surveyed={@best is not none}>
    <Portrait look={Look.of(world.tree.genome(id))}/>
    if @best is some(medal) { <span class="rosette"><MedalPicture medal={medal}/></span> }
    <b class="latin">{@name}</b>
    <small>
      if @best is some(medal) { "{medal.title} medal" } else { "Not yet surveyed" }
    </small>
    <button
      class="small primary"
      aria-label="Mount an expedition at {@name}"
      disabled={desk.expedition is not none}
      on.click={desk.mount_expedition(id)}
    >
      <Icon name={icons.compass}/>"Expedition"
    </button>
  </li>
}

// The seven take a bow, each with its medal.
pub view Celebration() {
  <section class="celebration" role="status">
    <h3>"The survey is complete!"</h3>
    <div class="parade">
      for i, id in @all_founders key id {
        <span style.--turn={i}>
          <Portrait look={Look.of(world.tree.genome(id))}/>
          if best_medal(desk.notebook.plates, id) is some(medal) {
            <span class="rosette"><MedalPicture medal={medal}/></span>
          }
        </span>
      }
    </div>
    <p>"You've led an expedition from every one of the seven founders."</p>
  </section>
}
