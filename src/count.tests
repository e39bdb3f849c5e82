import ./samples { ballot_for, board, six_ballots }

test "six ballots are counted as they were by hand" (seed: Int) {
  count = of(board(), six_ballots(), seed)
  expect count.ballots == 6 and count.blank_ballots == 1
  expect count.tallies.map(counted => counted.votes()) == [9, 5, 8]
  expect count.seat_order == [0, 2, 1, 0, 0] and count.won == [3, 1, 1]
  expect count.rankings == [[2, 0, 3, 1], [1, 0, 2], [0]]
}

test "if nobody votes, the seats are still filled" (seed: Int) {
  expect of(board(), [], seed).won.sum() == 5
}

test "a lot favors neither the first list nor the first name" {
  counts = List.filled_by(600, seed => of(board(), [ballot_for(0, []), ballot_for(1, [])], seed))
  expect 250 <= counts.count(count => count.won == [3, 2, 0]) <= 350
  expect 160 <= counts.count(count => count.rankings[1][0] == 0) <= 240
}

test "sixty thousand ballots give the same seats as the six that they repeat" {
  six = six_ballots()
  count = of(board(), List.filled_by(60_000, at => six[at % 6]), 0)
  expect count.tallies.map(counted => counted.votes()) == [90_000, 50_000, 80_000]
  expect count.won == [3, 1, 1]
}
