// How a puzzle link names its species. The code is ten digits, so it can't spell a name.
import ./evolution { species_count }
import ./notebook { SpeciesId }

const first_code = 1_000_000_000

// Codes are a large prime apart, so that a garbled one isn't taken for another animal's.
const spacing = 104_729

pub fn code_of(id: SpeciesId) -> Text { "{first_code + Int(id) * spacing}" }

pub fn species_in(code: Str) -> SpeciesId? {
  // Nothing but a species' own code is read as that species.
  claim if result is some(id) { code == code_of(id) }

  number = try code.to_int()
  if number < first_code { return none }
  id = try SpeciesId.of((number - first_code) / spacing)
  if code == code_of(id) { id } else { none }
}

pub proof fn reads_back(id: SpeciesId) { claim species_in(code_of(id)) == id }
