fn seats_won(seats: Size, lists: [(Size, Size)]) -> List<Size> {
  award(lists.map(((votes, candidates)) => Contender { votes, candidates }), seats).won
}

test "seats go by highest averages" {
  // Largest remainders would give 3, 3, 1 and 1.
  expect seats_won(8, [(100_000, 8), (80_000, 8), (30_000, 8), (20_000, 8)]) == [4, 3, 1, 0]
}

test "a list with too few candidates passes its seats on, even to a list with no votes" {
  expect seats_won(5, [(900, 1), (70, 5), (21, 5)]) == [1, 3, 1]
  expect seats_won(5, [(900, 1), (50, 2), (0, 5)]) == [1, 2, 2]
}

test "seats stay empty only when every candidate has one" {
  expect seats_won(5, [(9, 1), (0, 2)]) == [1, 2]
  expect seats_won(5, []).is_empty()
}

test "the lot settles a tie, but not averages that differ by a fraction" {
  lucky = Contender { votes: 5, candidates: 2, lot: 9 }
  (tied, ahead) = (Contender { votes: 10, candidates: 2 }, Contender { votes: 11, candidates: 2 })
  expect award([tied, lucky], 2).order == [0, 1]
  expect award([lucky, tied], 2).order == [1, 0]
  expect award([lucky, ahead], 2).order == [1, 1]
}

type Few = Int where 0 <= it <= 6

// This is how it's done on paper: write down every quotient, and pick the highest. They're in
// sixtieths, which keeps them whole.
test "it matches a table of quotients" (entries: List<(u8, Few)>, seats: u8) {
  var lists = List<Contender>(), quotients = List<(Int, Size)>()
  for at, (votes, candidates) in entries {
    lists.push(Contender { votes, candidates, lot: at })
    for divisor in 1..=candidates { quotients.push((Int(votes) * 60 / divisor, at)) }
  }

  highest = quotients.sorted().reversed()[..min(seats, quotients.size)].map(quotient => quotient.1)
  expect award(lists, seats).order == highest
}
