// Each list is given as its votes, its seats and its candidates.
fn lists_of(figures: [(Int, Size, Size)]) -> List<Standing> {
  List.filled_by(figures.size, position => {
    (votes, seats, candidates) = figures[position]
    Standing { position, votes, seats, candidates }
  })
}

test "a list has passed a seat on only if its next average would have won" {
  lists = lists_of([(90, 1, 1), (30, 1, 1), (40, 2, 4)])
  expect passed_on(lists, lists[2]).map(list => list.position) == [0]
}

test "a tie is reported only if it cost a list a seat" {
  one_lost = lists_of([(20, 2, 3), (10, 0, 3), (12, 1, 3)])
  expect tied(one_lost, one_lost[0]).map(list => list.position) == [0, 1]
  both_won = lists_of([(20, 2, 3), (10, 1, 3)])
  expect tied(both_won, both_won[1]).is_empty()
}

test "a list with no votes isn't tied with itself" {
  lists = lists_of([(20, 1, 1), (0, 2, 3)])
  expect tied(lists, lists[1]).is_empty()
}
