// What an election's lists have to be like, to be put to voters.
import calls
import ../share/election { Contest }
import ../share/names { spelling }

pub fn check(contest: Contest) {
  seats = contest.details.seats
  if contest.lists.first_where(list => list.candidates.size > seats) is some(long) {
    fail calls.invalid(
      "{long.association} can't have {long.candidates.size} candidates for {seats.with_noun("seat", "seats")}."
    )
  }

  if repeated_candidate(contest) is some(name) {
    fail calls.invalid("{name} is already standing. If there are two of them, add an initial.")
  }

  if first_repeat(contest.lists.map(list => list.association)) is some(association) {
    fail calls.invalid("{association} already has a list.")
  }

  if first_repeat(contest.lists.map(list => list.short_name)) is some(short_name) {
    fail calls.invalid("Another list already has the short name {short_name}.")
  }
}

// Someone who was entered twice could get four votes from one ballot.
pub fn repeated_candidate(contest: Contest) -> Text? {
  // The store's rule calls this too, so its proof alone wouldn't notice a name that's skipped.
  claim (result is none)
    == are_all_different(contest.lists.flat_map(list => list.candidates.map(it => it.name)))

  first_repeat(contest.lists.flat_map(list => list.candidates.map(candidate => candidate.name)))
}

spec fn are_all_different(names: [Text]) -> Bool {
  every later, name in names {
    every earlier in 0..later { spelling(names[earlier]) != spelling(name) }
  }
}

fn first_repeat(names: [Text]) -> Text? {
  claim (result is none) == are_all_different(names)

  var seen = Set<Text>()
  for name in names {
    if not seen.add(spelling(name)) { return name }
  }

  none
}

expect first_repeat(["Zoë Roth", "Zoe Roth"]) is none

expect first_repeat(["Zoë Roth", "Al Bo", each("ZOË ROTH", " Zoë  Roth ", "Zoë\u{a0}Roth")])
  is not none
