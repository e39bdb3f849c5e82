// Which candidate an officer means by what they type on a sheet.
import text_search
import ../../share/ballot { Vote }
import ../../share/election { Contest }
import ../../share/names

// A name without its case, spacing and invisible characters, and then without its accents too.
pub data Spelled { exact: Text, plain: Text }

pub fn Spelled.of(name: Str) -> Spelled {
  exact = names.spelling(name)
  Spelled { plain: text_search.fold(exact), exact }
}

pub data SpelledCandidate { vote: Vote, name: Spelled }

pub fn all_in(contest: Contest) -> List<SpelledCandidate> {
  var candidates = List<SpelledCandidate>()
  for list, offered in contest.lists {
    for place, candidate in offered.candidates {
      candidates.push(SpelledCandidate {
        vote: Vote { list, place },
        name: Spelled.of(candidate.name),
      })
    }
  }

  candidates
}

// Whom Enter adds, if the officer hasn't picked a suggestion.
pub fn meant(candidates: [SpelledCandidate], typed: Spelled) -> Vote? {
  // A candidate's whole name enters that candidate. No two in an election are spelled alike.
  claim if not typed.exact.is_empty()
      and candidates.count(it => it.name.exact == typed.exact) == 1 {
    every it in candidates {
      if it.name.exact == typed.exact { result == it.vote }
    }
  }

  // Whoever is entered has that whole name, or else nobody has.
  claim if result is some(vote) and candidates.any(it => it.name == typed) {
    candidates.any(it => it.vote == vote and it.name.exact == typed.exact)
  }

  if typed.exact.is_empty() { return none }
  only(candidates, name => name.exact == typed.exact)
    else only(candidates, name => name.plain == typed.plain)
    else only(candidates, name => name.plain.contains(typed.plain))
}

fn only(candidates: [SpelledCandidate], fits: fn(Spelled) -> Bool) -> Vote? {
  if candidates.filter(it => fits(it.name)) is [one] { one.vote } else { none }
}

const max_suggestions = 50

// Whole names come first.
pub fn suggestions(candidates: [SpelledCandidate], typed: Spelled) -> List<Vote> {
  var found = candidates.filter(it => it.name.plain.contains(typed.plain))
  found.sort_by(it => (it.name.exact != typed.exact, it.name.plain != typed.plain))
  found.truncate(max_suggestions)
  found.map(it => it.vote)
}
