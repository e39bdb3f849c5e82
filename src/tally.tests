import ./samples { ballot_for, board }

fn list_votes(ballot: Ballot) -> List<Int> {
  List.filled_by(3, list => of_list(board(), list, [ballot]).votes())
}

test "an empty line counts for the list chosen, even if every name is struck" {
  expect list_votes(ballot_for(1, ["Eva", "Farid", "Greta"])) == [0, 5, 0]
  expect list_votes(ballot_for(1, [])) == [0, 5, 0]
}

test "a borrowed name takes its line away from the list chosen" {
  expect list_votes(ballot_for(0, ["Anna", "Hugo", "Hugo", "Eva"])) == [2, 1, 2]
}

test "an empty line on a blank sheet counts for nobody" {
  expect list_votes(ballot_for(none, ["Anna", "Hugo"])) == [1, 0, 1]
}

test "a candidate gets votes from every kind of ballot, and none from an empty line" {
  ballots = [
    ballot_for(0, ["Bruno", "Bruno"]),
    ballot_for(2, ["Bruno", "Deniz"]),
    ballot_for(none, ["Bruno"]),
  ]
  expect of_list(board(), 0, ballots)
    == ListTally { ballots: 1, empty_lines: 3, candidate_votes: [0, 4, 0, 1] }
}
