// The result of a closed election.
import icons { Icon }
import locale
import ../../share/election { Contest }
import ../../share/result { Count }
import ./list_cards { CandidateName, ListHeading, ListTag, tint }
import ./seat_chart { SeatChart }
import ./seating { Remarks }
import ./standings { Placing }

pub view Delegates(contest: Contest, count: Count) {
  live lists = standings.of_lists(contest, count)

  <div class="card stack">
    <div class="row">
      <h2>"The new delegates"</h2>
      <button class="ghost end" on.click={Window.print()}>
        <Icon name={icons.printer}/>"Print"
      </button>
    </div>
    <div class="board">
      <SeatChart seats={contest.details.seats} lists={@lists}/>
      <ElectedNames contest={contest} count={count}/>
    </div>
    for remark in in_words(seating.remarks(contest, count)) {
      <p class="alert remark">{remark}</p>
    }
  </div>
}

view ElectedNames(contest: Contest, count: Count) {
  <dl class="delegates">
    for position, list in contest.lists if count.won[position] > 0 {
      elected = standings.delegates(contest, count, position)
      <div>
        <dt>
          <ListTag list={list} position={position}/>
          <span>"{list.association}, {count.won[position].with_noun("seat", "seats")}"</span>
        </dt>
        for rank, placing in elected key rank { <dd>{placing.candidate.name}</dd> }
      </div>
    }
  </dl>
}

fn in_words(remarks: Remarks) -> List<Text> {
  vacant = remarks.vacant
  if vacant > 0 {
    return ["Every candidate is elected, and {vacant.with_noun("seat stays", "seats stay")} empty."]
  }

  var said: List<Text> = remarks.passed_on.map(list => {
    "{list.association} earned more seats than it has candidates, and passed the rest on to the next highest averages."
  })

  tied = remarks.tied.map(list => list.association)
  if not tied.is_empty() {
    said.push("{locale.list(tied)} had the same average for the last seat, so lots were drawn.")
  }

  said
}

pub view Rankings(contest: Contest, count: Count) {
  <section>
    <hgroup>
      <h2>"Votes for each candidate"</h2>
      <p>"A list's seats go to its candidates with the most votes."</p>
    </hgroup>
    <div class="list-cards">
      for position in 0..contest.lists.size {
        <Ranking contest={contest} count={count} position={position}/>
      }
    </div>
  </section>
}

view Ranking(contest: Contest, count: Count, position: Size) {
  // Every list's bars have the same scale.
  live most_votes = count.tallies.flat_map(tally => tally.candidate_votes).max() else 0

  <article class="card list-card tint-{tint(position)}">
    <ListHeading list={contest.lists[position]} position={position}/>
    <ol class="ranking">
      for rank, placing in standings.of_candidates(contest, count, position) key rank {
        <RankingRow placing={placing} most_votes={@most_votes}/>
      }
    </ol>
  </article>
}

view RankingRow(placing: Placing, most_votes: Int) {
  <li class.elected={placing.is_elected}>
    <CandidateName candidate={placing.candidate}/>
    <span class="score">
      <strong class="number">{placing.votes.with_commas()}</strong>
      <small>{verdict(placing.is_elected, placing.is_by_lot)}</small>
    </span>
    <span class="bar" style.width="{placing.votes * 100 / max(most_votes, 1)}%"></span>
  </li>
}

table verdict(is_elected: Bool, is_by_lot: Bool) -> Str {
  true  | false => "Elected"
  true  | true  => "Elected by lot"
  false | true  => "Lost the lot"
  false | false => "Not elected"
}
