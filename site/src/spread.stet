// Where in the tree some features are found together.
import ./features { Feature }
import ./genome { Genome }
import ./tree { Tree, count_in_clade, root }

pub type Spread {
  pub readonly features: List<Feature>,
  // For each species, how many of it and its descendants have all the features.
  pub readonly carriers: List<Int>,
  // How many times they came together in a species whose parent didn't have them all.
  pub readonly origins: Int,
}

// Whether a species has all the features, and has no parent that did.
spec fn is_origin(tree: Tree, id: Int, features: [Feature]) -> Bool {
  0 <= id < tree.size()
    and has_all(tree.species[id].genome, features)
    and (id == root or not has_all(tree.species[tree.species[id].parent].genome, features))
}

pub fn Spread.of(tree: Tree, features: [Feature]) -> Spread {
  claim result.features == features and result.carriers.size == tree.size()
  claim every id in 0..tree.size() {
    result.carriers[id] == count_in_clade(tree, id, genome => has_all(genome, features))
  }

  claim result.origins == range_list(0, tree.size()).count(id => is_origin(tree, id, features))

  var origins = 0
  for id in 0..tree.size() {
    is_inherited = id != root and has_all(tree.genome(tree.parent(id)), features)
    if has_all(tree.genome(id), features) and not is_inherited { origins += 1 }
  }

  Spread { features, carriers: tree.tally(genome => has_all(genome, features)), origins }
}

pub fn Spread.includes(self, genome: Genome) -> Bool {
  claim result == every feature in @features { genome.has(feature) }

  has_all(genome, @features)
}

fn has_all(genome: Genome, features: [Feature]) -> Bool {
  claim result == every feature in features { genome.features.has(feature) }

  features.all(it => genome.has(it))
}
