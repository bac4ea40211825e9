// The wrong guesses and the hints that a hunt has taken so far. The ordinary hunt has its own, and
// so does an expedition.
import json { Json }
import ./notebook { SpeciesId }

pub type Slip = wrong_guess(SpeciesId) | hint

// A record holds these as `Flat<Slips>`, so that they're saved as two fields of its own.
pub data Slips { ruled_out: List<SpeciesId> = [], hints: Size = 0 }
pub Slips is Json

pub fn Slips.add(edit self, slip: Slip) {
  match slip {
    :wrong_guess(guess) => if not @ruled_out.has(guess) { @ruled_out.push(guess) }
    :hint => @hints += 1
  }
}
