// How many have voted, and whether the user is one of them.
import icons { Icon }
import locale
import widgets/relative_time { RelativeTime }
import ../../src/elections { Overview, PaperOutcome }

pub view Turnout(overview: Overview) {
  live is_online_only = overview.has_paper_voters and overview.phase is not :closed(_)

  <dl class="stats">
    <div><dt>"On the roll"</dt><dd>{overview.voters.with_commas()}</dd></div>
    <div>
      <dt>
        "Ballots cast" if @is_online_only { " online" }
      </dt>
      <dd>{overview.ballots.with_commas()}</dd>
    </div>
    <div>
      <dt>
        "Turnout" if @is_online_only { " so far" }
      </dt>
      <dd>{percent(overview.ballots, overview.voters)}</dd>
    </div>
  </dl>
}

pub view BallotSources(ballots: Int, paper: PaperOutcome) {
  online = (ballots - paper.sheets).with_commas()

  <p class="ballot-sources">
    "{ballots.with_noun("ballot", "ballots")}: {online} online and {paper.sheets.with_commas()} on paper, {paper.spoiled.with_commas()} of those spoiled. {locale.list(paper.signers)} signed the paper count."
  </p>
}

pub fn percent(part: Int, whole: Int) -> Text {
  locale.percent(F64(part) / F64(max(whole, 1)), decimals: 1)
}

pub view CallToVote(overview: Overview, closes_at: Moment) {
  if overview.participation is :not_on_roll { return }

  has_voted = overview.participation is :voted

  <div class="card row call-to-vote">
    <Icon name={if has_voted { icons.circle_check } else { icons.vote }}/>
    <hgroup>
      <h2>
        if has_voted { "Thank you for voting" } else { "Your ballot is waiting" }
      </h2>
      <p>
        "Voting closes " <RelativeTime at={closes_at}/> ". You can change your mind until then."
      </p>
    </hgroup>
    <a class="button" class.primary={not has_voted} href="/elections/{overview.id}/ballot">
      if has_voted { "See my ballot" } else { "Vote now" }
    </a>
  </div>
}
