fn candidates_named(names: [Str]) -> List<SpelledCandidate> {
  List.filled_by(names.size, place => SpelledCandidate {
    vote: Vote { list: 0, place },
    name: Spelled.of(names[place]),
  })
}

fn place_meant(names: [Str], typed: Str) -> Size? {
  meant(candidates_named(names), Spelled.of(typed))?.place
}

// With nothing typed, not even the only candidate is entered.
expect place_meant(["Nora"], each("", "  ", "\u{200b}")) is none

// A part is found without its accents, and having them doesn't choose between two.
expect place_meant(["Nora", "René Roth"], each("ene r", "ÈNER")) == 1
expect place_meant(["Renée Roth", "Irene Roth"], "René") is none

// An older version may have let two such names in.
expect place_meant(["Al Bo", "AlBo"], "Al Bo") is none

test "a whole name is suggested first, however many others have it as a part" {
  names = List.filled_by(60, number => "Anna {number}") + ["Anná", "Anna"]
  found = suggestions(candidates_named(names.map(name => name[..])), Spelled.of("anna"))
  expect found.size == 50 and found[..3].map(vote => Int(vote.place)) == [61, 60, 0]
}
