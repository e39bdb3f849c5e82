// Which candidate an officer means by what they type on a sheet.
import text_search
import ../../share/ballot { Vote }
import ../../share/election { Contest }
import ../../share/names

// A name without its case, spacing and invisible characters, and then without its accents too.
pub data Spelled { exact: Text, plain: Text }

pub fn Spelled.of(name: Str) -> Spelled {
  exact = names.spelling(name)
  Spelled { plain: text_search.fold(exact), exact }
}

pub data Standing { vote: Vote, name: Spelled }

pub fn all_in(contest: Contest) -> List<Standing> {
  var standing = List<Standing>()
  for list, offered in contest.lists {
    for place, candidate in offered.candidates {
      standing.push(Standing { vote: Vote { list, place }, name: Spelled.of(candidate.name) })
    }
  }

  standing
}

// Whom Enter adds, if the officer hasn't picked a suggestion.
pub fn meant(standing: [Standing], typed: Spelled) -> Vote? {
  // A candidate's whole name enters that candidate. No two in an election are spelled alike.
  claim if not typed.exact.is_empty() and standing.count(it => it.name.exact == typed.exact) == 1 {
    every it in standing {
      if it.name.exact == typed.exact { result == it.vote }
    }
  }

  // Whoever is entered has that whole name, or else nobody has.
  claim if result is some(vote) and standing.any(it => it.name == typed) {
    standing.any(it => it.vote == vote and it.name.exact == typed.exact)
  }

  if typed.exact.is_empty() { return none }
  only(standing, name => name.exact == typed.exact)
    else only(standing, name => name.plain == typed.plain)
    else only(standing, name => name.plain.contains(typed.plain))
}

fn only(standing: [Standing], fits: fn(Spelled) -> Bool) -> Vote? {
  if standing.filter(it => fits(it.name)) is [one] { one.vote } else { none }
}

const max_suggestions = 50

// Whole names come first.
pub fn suggestions(standing: [Standing], typed: Spelled) -> List<Vote> {
  var found = standing.filter(it => it.name.plain.contains(typed.plain))
  found.sort_by(it => (it.name.exact != typed.exact, it.name.plain != typed.plain))
  found.truncate(max_suggestions)
  found.map(it => it.vote)
}
