import ../src/samples { ballot_for, board }

expect ballot_for(0, ["Anna", "Anna", "Eva", "Eva", "Hugo"]).fault(board()) is none
expect ballot_for(each(none, some(2)), []).fault(board()) is none

expect ballot_for(0, ["Anna", "Bruno", "Carla", "Deniz", "Eva", "Hugo"]).fault(board())
  == :too_many_votes

expect ballot_for(none, ["Anna", "Eva", "Anna", "Hugo", "Anna"]).fault(board()) == :third_vote
expect ballot_for(3, []).fault(board()) == :unknown_list

test "a vote has to be for someone who is standing" {
  vote = each(Vote { list: 2, place: 1 }, Vote { list: 3, place: 0 })
  expect Ballot { list: none, votes: [vote] }.fault(board()) == :unknown_candidate
}
