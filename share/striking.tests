import ../src/samples { ballot_for, committee }

fn technicians(names: [Str]) -> Ballot { ballot_for(1, names, committee()) }

expect read(technicians(["Tess", "Tess", "Tess", "Tom", "Nora"]), 3) == Reading {
  ballot: technicians(["Tess", "Tess", "Tom"]),
  fates: [:counts, :counts, :third_mention, :counts, :beyond_seats],
}

// A third mention is struck as that, even if the first two are beyond the seats.
expect read(technicians(["Tom", "Nora", "Nora", "Nora"]), 1).fates
  == [:counts, :beyond_seats, :beyond_seats, :third_mention]

expect Written.spoiled.counted(3) is none
expect Written.marked(technicians([])).counted(3) == technicians([])

test "striking does what an officer would do by hand" (picks: List<u8>, seats: u8) {
  written = picks.map(pick => Vote { list: pick % 2, place: pick % 3 })
  var left = copy written
  for at in reverse 0..written.size {
    if written[..at].count(it => it == written[at]) >= 2 { _ = left.remove(at) }
  }

  while left.size > seats % 14 { _ = left.pop() }

  reading = read(Ballot { list: none, votes: written }, seats % 14)
  expect reading.ballot == Ballot { list: none, votes: left }
  expect reading.fates.size == written.size
  lines = List.filled_by(written.size, at => at).filter(at => reading.fates[at] is :counts)
  expect lines.map(at => written[at]) == left
}
