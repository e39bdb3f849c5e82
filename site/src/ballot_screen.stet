// Where a voter starts a ballot, and sees the one that they've cast.
import calls
import icons { Icon }
import locale
import router
import ../../share/ballot { Ballot }
import ../../share/election { Contest }
import ../../src/elections
import ../../src/voting { OwnBallot }
import ./ballot_card { BallotCard, Breakdown }
import ./ballot_editor { BallotEditor }
import ./election_layout { ElectionLayout }
import ./lined_ballot { LinedBallot }
import ./list_cards { ListCard }
import ./welcome { VotingGuide }

view BallotScreen(id: Text) at "/elections/{id}/ballot" in ElectionLayout {
  live overview = await Server.elections.overview(id)
  live own = await Server.voting.mine(id)
  live contest = @overview.contest
  live is_open = @overview.phase is :open(_)
  live decision = calls.deciding_on(@own?.revision else 0)

  // This is never stored, so the next person at a shared computer can't find it.
  var on_desk: LinedBallot? = none
  var is_starting_anew = false
  live is_casting = not Server.voting.cast.pending.is_empty()

  // This goes by what the server has, since a cast may have been saved though its reply was lost.
  live has_uncast =
    @on_desk is some(lined) and not (@own is some(own) and lined.matches(own.ballot))

  task guard_uncast {
    run while @has_uncast and @is_open

    await router.ask_before_leaving("You haven't cast this ballot. Leave anyway?")
  }

  fn show(lined: LinedBallot?) {
    @on_desk = lined
    @is_starting_anew = false
    Window.focus("election-title")
  }

  fn cast(ballot: Ballot) {
    await Server.voting.cast(id, @decision.seen, ballot)

    // After 30 seconds with no reply the voter can go back, so the desk may have changed.
    if @on_desk is some(lined) and lined.matches(ballot) { show(none) }
  }

  if @overview.participation is :not_on_roll {
    <p class="empty">"You aren't on this election's roll, so you have no ballot."</p>
  } else if @overview.phase is :draft {
    <p class="empty">"Voting hasn't opened yet."</p>
  } else if @is_open and @on_desk is some(lined) {
    <BallotEditor
      contest={@contest}
      lined={edit lined}
      is_replacing={@own is not none}
      is_casting={@is_casting}
      on.cast={await cast(value)}
      on.discard={
        show(none)
        @is_starting_anew = @is_casting  // The reply would otherwise take the lists away.
      }
    />
  } else if @own is some(own) and not (@is_starting_anew and @is_open) {
    if @has_uncast {
      <p class="alert warning">
        "Voting closed before you cast your changes, so your earlier ballot was counted."
      </p>
    }
    <CastBallot
      contest={@contest}
      own={own}
      is_open={@is_open}
      on.revise={show(value)}
      on.restart={@is_starting_anew = true}
    />
  } else if not @is_open {
    // They may have posted an envelope, but only officers see whose came.
    <p class="empty">
      if @overview.has_paper_voters {
        "Voting has closed, and you didn't cast a ballot online."
      } else {
        "Voting has closed, and you didn't cast a ballot."
      }
    </p>
  } else {
    if @own is not none {
      <div class="row">
        <p>"Your earlier ballot counts until you cast a new one."</p>
        <button class="small" on.click={show(none)}>"Keep my earlier ballot"</button>
      </div>
    }
    <StartingPoints contest={@contest} on.choose={show(value)}/>
  }
}

view StartingPoints(contest: Contest, on.choose: LinedBallot) {
  <hgroup>
    <h2>"Where would you like to start?"</h2>
    <p>
      "You have {contest.details.seats.with_noun("vote", "votes")}, one for each seat. Cast a list as it is, or make it your own."
    </p>
  </hgroup>
  <div class="list-cards">
    for position, list in contest.lists {
      <ListCard list={list} position={position}>
        <footer>
          <button on.click={on.choose(LinedBallot(contest, position))}>
            "Start from {list.short_name}"
          </button>
        </footer>
      </ListCard>
    }
    <article class="card list-card blank">
      <div class="list-heading"><small class="muted">"No list"</small><h3>"A blank sheet"</h3></div>
      <p class="muted">
        "Pick every name yourself, from any list. Lines that you leave empty count for nobody."
      </p>
      <footer>
        <button on.click={on.choose(LinedBallot(contest, none))}>"Start blank"</button>
      </footer>
    </article>
  </div>
  <VotingGuide/>
}

view CastBallot(
  contest: Contest,
  own: OwnBallot,
  is_open: Bool,
  on.revise: LinedBallot,
  on.restart,
) {
  live shown = LinedBallot.showing(contest, own.ballot)

  <div class="desk">
    <div class="stack">
      <h2 class="row">
        <Icon name={icons.circle_check} class="success"/>"Your ballot is in the box"
      </h2>
      <p class="muted">
        "You cast it on {locale.date_time(own.cast_at)}. This app shows it to nobody else. Officers see only that you've voted."
      </p>
      <Breakdown contest={contest} lined={@shown}/>
      if is_open {
        <div class="row">
          <button on.click={on.revise(@shown)}>
            <Icon name={icons.pencil}/>"Change my ballot"
          </button>
          <button class="ghost" on.click={on.restart()}>"Start a new one"</button>
        </div>
      }
    </div>
    <BallotCard contest={contest} lined={@shown}/>
  </div>
}
