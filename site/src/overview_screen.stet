// An election's first screen, which has its lists, or its result once it has closed.
import icons { Icon }
import ../../src/elections { Overview }
import ./election_layout { ElectionLayout }
import ./list_cards { ListCard }
import ./list_editor { ListButtons }
import ./preparing { Preparations }
import ./results { Delegates, Rankings }
import ./running { OfficerButtons }
import ./turnout { BallotSources, CallToVote, Turnout }
import ./workings { Averages, ListVotes }

view OverviewScreen(id: Text) at "/elections/{id}" in ElectionLayout {
  live overview = await Server.elections.overview(id)
  live contest = @overview.contest

  if not @contest.details.description.is_blank() {
    <p class="description">{@contest.details.description}</p>
  }
  match @overview.phase {
    :draft => {
      <Preparations overview={@overview}/>
      <Lists overview={@overview}/>
    }
    :open(closes_at) => {
      <CallToVote overview={@overview} closes_at={closes_at}/>
      <Turnout overview={@overview}/>
      if @overview.may_run {
        <OfficerButtons overview={@overview} closes_at={closes_at}/>
      }
      <Lists overview={@overview}/>
    }
    :counting(_) | :signed(_) => {
      <Waiting/>
      <Turnout overview={@overview}/>
      <Lists overview={@overview}/>
    }
    :closed(outcome) => {
      <Delegates contest={@contest} count={outcome.count}/>
      <Turnout overview={@overview}/>
      if outcome.paper is some(paper) {
        <BallotSources ballots={@overview.ballots} paper={paper}/>
      }
      <ListVotes contest={@contest} count={outcome.count}/>
      <Averages contest={@contest} count={outcome.count}/>
      <Rankings contest={@contest} count={outcome.count}/>
    }
  }
}

view Waiting() {
  <div class="card row call-to-vote">
    <Icon name={icons.mail_open}/>
    <hgroup>
      <h2>"The paper ballots are being counted"</h2>
      <p>
        "Voting has closed. Some on the roll vote on paper, so the result comes once two officers have signed for the sheets that came back."
      </p>
    </hgroup>
  </div>
}

view Lists(overview: Overview) {
  <section>
    <h2>"The lists"</h2>
    if overview.contest.lists.is_empty() {
      <p class="empty">"No association's list has been entered yet."</p>
    }
    <div class="list-cards">
      for position, list in overview.contest.lists {
        <ListCard list={list} position={position}>
          if overview.phase is :draft { <ListButtons id={overview.id} list={list}/> }
        </ListCard>
      }
    </div>
  </section>
}
