// Filling in a ballot, and checking it before it's cast.
import icons { Icon }
import widgets/dialog
import widgets/toasts
import ../../share/ballot { Ballot, Vote, candidate_for }
import ../../share/election { Contest }
import ./ballot_card { BallotCard, Breakdown }
import ./candidate_picker { CandidatePicker }
import ./lined_ballot { Line, LinedBallot }
import ./list_cards { ListTag }

pub view BallotEditor(
  contest: Contest,
  edit lined: LinedBallot,
  is_replacing: Bool,
  is_casting: Bool,
  on.cast: Ballot,
  on.discard,
) {
  var is_reviewing = false

  fn add(vote: Vote) {
    if @lined.obstacle(contest, vote) is some(reason) {
      toasts.show(reason, kind: :warning)
    } else {
      @lined.add(vote)
    }
  }

  <div class="desk">
    <BallotCard contest={contest} lined={@lined}>
      view buttons(at, line) {
        <LineButtons
          contest={contest}
          lined={@lined}
          line={line}
          number={at + 1}
          on.add={add(value)}
          on.strike={@lined.strike(at)}
        />
      }
    </BallotCard>
    <CandidatePicker contest={contest} lined={@lined} on.pick={add(value)}/>
  </div>
  <div class="cast-bar">
    if is_replacing {
      <small role="status">"Your earlier ballot counts until you cast this one."</small>
    }
    <Breakdown contest={contest} lined={@lined}/>
    <div class="row">
      // Until a cast has ended, the page can't say which ballot would be kept or replaced.
      <button class="ghost" disabled={is_casting and is_replacing} on.click={on.discard()}>
        if is_replacing { "Keep my earlier ballot" } else { "Start over" }
      </button>
      <button class="primary end" disabled={is_casting} on.click={@is_reviewing = true}>
        "Review and cast"
      </button>
    </div>
  </div>
  if @is_reviewing {
    <dialog.Dialog aria-label="Check your ballot" on.close={@is_reviewing = false}>
      <form on.submit={await on.cast(@lined.ballot())}>
        <Review contest={contest} lined={@lined}/>
        <p class="muted">
          if is_replacing {
            "This replaces the ballot that you cast earlier."
          } else {
            "You can change it until voting closes."
          }
        </p>
        <footer>
          <button type="button" on.click={@is_reviewing = false}>"Go back"</button>
          <button class="primary">"Cast my ballot"</button>
        </footer>
      </form>
    </dialog.Dialog>
  }
}

view LineButtons(
  contest: Contest,
  lined: LinedBallot,
  line: Line,
  number: Int,
  on.add: Vote,
  on.strike,
) {
  // On a phone, the other candidates are out of sight below the ballot.
  if line.vote is none and line.printed is none {
    <button class="ghost small narrow-only" on.click={Window.focus("picker")}>"Find a name"</button>
  }

  vote = line.vote else line.printed else return
  name = candidate_for(contest, vote).name
  is_counted = line.vote is not none

  if is_counted and lined.ballot().count_for(vote) == 1 {
    <button class="ghost small" aria-label="Double {name}" on.click={on.add(vote)}>
      <Icon name={icons.copy_plus} class="wide-only"/>
      "Double"
    </button>
  } else if is_counted {
    <span class="badge primary">"Doubled"</span>
  }

  // One button both strikes and restores, so that it keeps the keyboard's focus.
  verb = if is_counted { "Strike" } else { "Restore" }

  <button
    class="ghost small"
    aria-label="{verb} {name} on line {number}"
    on.click={if is_counted { on.strike() } else { on.add(vote) }}
  >
    <Icon name={if is_counted { icons.strikethrough } else { icons.undo_2 }} class="wide-only"/>
    {verb}
  </button>
}

view Review(contest: Contest, lined: LinedBallot) {
  live filled = lined.ballot()

  <h2>"Check your ballot"</h2>
  if @filled.votes.is_empty() {
    <p class="alert warning">
      if lined.list is none {
        "This ballot is blank. It adds to the turnout, and helps nobody."
      } else {
        "This ballot has no names. It helps the list win seats, and leaves it to others who gets them."
      }
    </p>
  } else {
    <ul class="list review">
      for at, vote in @filled.votes if @filled.votes.find(vote) == at key at {
        <li>
          <ListTag list={contest.lists[vote.list]} position={vote.list}/>
          <div>{candidate_for(contest, vote).name}</div>
          <strong>{@filled.count_for(vote).with_noun("vote", "votes")}</strong>
        </li>
      }
    </ul>
  }
  <Breakdown contest={contest} lined={lined}/>
}
