// What a finished expedition leaves in the cabinet, and the survey that those add up to.
import json { Json }
import ./expedition { haul_size }
import ./notebook { Entry, SpeciesId }
import ./tree { Tree, root }

pub table Medal | title: Str {
  bronze        | "Bronze"
  silver        | "Silver"
  gold          | "Gold"
}

pub data Plate { base: SpeciesId, finds: List<Entry> } where finds.size == haul_size
pub Plate is Json

pub fn Plate.stars(self) -> Int { @finds.sum(find => find.stars()) }

pub fn Plate.medal(self) -> Medal {
  claim (result == :gold) == (@stars() == 15)
  claim (result == :silver) == (12 <= @stars() <= 14)

  if @stars() == 15 { :gold } else if @stars() >= 12 { :silver } else { :bronze }
}

// The best medal from an expedition that was based exactly here.
pub fn best_medal(plates: [Plate], base: Size) -> Medal? {
  claim if result is some(best) {
    any plate in plates { plate.base == base and plate.medal() == best }
  }

  claim every plate in plates {
    if plate.base == base { result is some(best) and Int(best) >= Int(plate.medal()) }
  }

  plates.filter(plate => plate.base == base).map(plate => plate.medal()).max_by(medal => Int(medal))
}

// The species that are two branches from the first animal.
pub fn founders(tree: Tree) -> List<Size> {
  tree.children(root).flat_map(child => tree.children(child))
}

pub fn count_surveyed(tree: Tree, plates: [Plate]) -> Int {
  claim result == founders(tree).count(id => plates.any(plate => plate.base == id))

  founders(tree).count(id => best_medal(plates, id) is not none)
}

// Whether the plate at this position is the one that finished the survey.
pub fn completes_survey(tree: Tree, plates: [Plate], at: Size) -> Bool {
  require at < plates.size

  count_surveyed(tree, plates[..at]) < count_surveyed(tree, plates[..at + 1]) == founders(tree).size
}
