// Where in the tree some features are found together.
import ./features { Feature }
import ./genome { Genome }
import ./tree { Tree, root }

pub type Spread {
  pub readonly features: List<Feature>,
  // For each species, how many of it and its descendants have all the features.
  pub readonly carriers: List<Int>,
  // How many times they came together in a species whose parent didn't have them all.
  pub readonly origins: Int,
}

pub fn Spread.of(tree: Tree, features: [Feature]) -> Spread {
  var origins = 0
  for id in 0..tree.size() {
    is_inherited = id != root and has_all(tree.genome(tree.parent(id)), features)
    if has_all(tree.genome(id), features) and not is_inherited { origins += 1 }
  }

  Spread { features, carriers: tree.tally(genome => has_all(genome, features)), origins }
}

pub fn Spread.includes(self, genome: Genome) -> Bool { has_all(genome, @features) }

fn has_all(genome: Genome, features: [Feature]) -> Bool { features.all(it => genome.has(it)) }
