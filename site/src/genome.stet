// An animal's full set of features, and how one set differs from another.
import ./features { Feature, Part, part_count }

pub type Genome { pub readonly features: [Feature; part_count] }
  // Each part has a feature of its own kind, so a tail is never a beak.
  claim every at in 0..part_count { Int(@features[at].part) == at }

// One part's feature giving way to another.
pub data Change { from: Feature, to: Feature }

// The animal that all the others descend from.
pub fn Genome.first() -> Genome {
  Genome {
    features: [
      :slender_body, :two_legs, :squat, :peg_feet, :no_shell, :unmarked, :green_coat, :ivory_trim,
      :no_neck, :blunt_snout, :one_eye, :bare_head, :no_ears, :stub_tail, :no_wings, :smooth_belly,
    ],
  }
}

pub fn Genome.feature(self, part: Part) -> Feature {
  claim result.part == part and @features.has(result)

  @features[Int(part)]
}

pub fn Genome.has(self, feature: Feature) -> Bool {
  claim result == @features.has(feature)

  @feature(feature.part) == feature
}

pub fn Genome.gain(edit self, feature: Feature) {
  claim @has(feature)
  claim every part: Part { part == feature.part or @feature(part) == old @feature(part) }

  @features[Int(feature.part)] = feature
}

pub fn Genome.gaining(self, features: [Feature]) -> Genome {
  var changed = self
  for feature in features { changed.gain(feature) }
  changed
}

// Whether `changes` has every difference between the two, once each, and nothing else.
pub spec fn are_exact_changes(changes: [Change], before: Genome, after: Genome) -> Bool {
  (every change in changes {
    before.has(change.from)
      and after.has(change.to)
      and change.from.part == change.to.part
      and change.from != change.to
  })
    and (every at in 0..part_count {
      before.features[at] == after.features[at]
        or changes.has(Change { from: before.features[at], to: after.features[at] })
    })
    and (every later in 0..changes.size {
      every earlier in 0..later { Int(changes[earlier].to.part) < Int(changes[later].to.part) }
    })
}

pub fn Genome.changes_to(self, after: Genome) -> List<Change> {
  claim are_exact_changes(result, self, after)
  claim result.is_empty() == (self == after)

  var changes = List<Change>()
  for at in 0..part_count {
    (from, to) = (@features[at], after.features[at])
    if from != to { changes.push(Change { from, to }) }
  }

  changes
}

// How many features the two have in common.
pub fn Genome.likeness(self, other: Genome) -> Int {
  claim result == Part.all.count(part => @feature(part) == other.feature(part))

  @features.count(feature => other.has(feature))
}
