// Filling in a ballot, and checking it before it's cast.
import widgets/dialog
import ../../share/ballot { Ballot }
import ../../share/election { Contest }
import ./list_cards { ListTag }
import ./paper { Paper }
import ./sheet { Breakdown, Sheet, candidate_for }

pub view BallotEditor(
  contest: Contest,
  start: Paper,
  is_replacing: Bool,
  on.cast: Ballot,
  on.discard,
) {
  var paper = start
  var is_reviewing = false

  <div class="desk">
    <Sheet contest={contest} paper={@paper}/>
  </div>
  <div class="cast-bar">
    <Breakdown contest={contest} paper={@paper}/>
    <div class="row">
      <button class="ghost" on.click={on.discard()}>
        if is_replacing { "Keep my earlier ballot" } else { "Start over" }
      </button>
      <button class="primary end" on.click={@is_reviewing = true}>"Review and cast"</button>
    </div>
  </div>
  if @is_reviewing {
    <dialog.Dialog aria-label="Check your ballot" on.close={@is_reviewing = false}>
      <form on.submit={await on.cast(@paper.ballot())}>
        <Review contest={contest} paper={@paper}/>
        <p class="muted">
          if is_replacing {
            "This replaces the ballot that you cast earlier."
          } else {
            "You can change it until voting closes."
          }
        </p>
        <footer>
          <button type="button" on.click={@is_reviewing = false}>"Go back"</button>
          <button class="primary">"Cast my ballot"</button>
        </footer>
      </form>
    </dialog.Dialog>
  }
}

view Review(contest: Contest, paper: Paper) {
  live filled = paper.ballot()

  <h2>"Check your ballot"</h2>
  if @filled.votes.is_empty() {
    <p class="alert warning">
      if paper.list is none {
        "This ballot is blank. It adds to the turnout, and helps nobody."
      } else {
        "This ballot has no names. It helps the list win seats, and leaves it to others who gets them."
      }
    </p>
  } else {
    <ul class="list review">
      for at, vote in @filled.votes if @filled.votes.find(vote) == at key at {
        <li>
          <ListTag list={contest.lists[vote.list]} position={vote.list}/>
          <div>{candidate_for(contest, vote).name}</div>
          <strong>{@filled.count_for(vote).with_noun("vote", "votes")}</strong>
        </li>
      }
    </ul>
  }
  <Breakdown contest={contest} paper={paper}/>
}
