// Links that have been sent have to go on working.
expect code_of(0) == "1000000000" and code_of(25_795) == "3701484555"

test "every species' code is ten digits, and reads back" {
  for id in 0..species_count {
    code = code_of(id)
    expect code.size == 10 and code.bytes.all(byte => byte.is_digit()) and species_in(code) == id
  }
}

test "what isn't a code names no species" {
  code = each(
    "",
    "nonsense",
    "25795",
    "+3701484555",
    "03701484555",
    "3701484555 ",
    "999895271",   // One before the first species.
    "6236450000",  // One after the last.
    "-9223372036854775808",
    "9223372036854775807",
    "99999999999999999999999",
  )
  expect species_in(code) is none
}

test "a code with a digit changed, lost, added or swapped names no other species" (id: SpeciesId) {
  code = code_of(id)
  var slips = List<Text>()
  for at in 0..code.size {
    (front, here, back) = (code[..at], code[at..at + 1], code[at + 1..])
    slips += ["{front}", "{front}{back}"]
    if not back.is_empty() { slips.push("{front}{back[..1]}{here}{back[1..]}") }
    for digit in 0..=9 {
      slips += ["{front}{digit}{back}", "{front}{digit}{here}{back}", "{code}{digit}"]
    }
  }

  expect slips.all(slip => slip == code or species_in(slip) is none)
}
