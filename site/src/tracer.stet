// The specimen's features that are lit up on the map.
import ./desk
import ./features { Feature }
import ./spread { Spread }
import ./world

// With many more, the map would simply point at the answer.
pub const most_traced = 3

pub var traced: List<Feature> = []
pub live spread: Spread? = if @traced.is_empty() { none } else { Spread.of(world.tree, @traced) }

// One more than the limit takes the place of the oldest.
pub fn toggle(feature: Feature) {
  if @traced.has(feature) {
    @traced.retain(other => other != feature)
    return
  }

  if @traced.size == most_traced { _ = @traced.remove(0) }
  @traced.push(feature)
}

pub fn clear() { @traced = [] }

task forget_the_last_specimen {
  restart on desk.specimen

  clear()
}
