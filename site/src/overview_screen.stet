// An election's first screen.
import ../../src/elections
import ./election_layout { ElectionLayout }
import ./preparing { Preparations }

view OverviewScreen(id: Text) at "/elections/{id}" in ElectionLayout {
  live overview = await Server.elections.overview(id)
  live contest = @overview.contest

  if not @contest.details.description.is_blank() {
    <p class="description">{@contest.details.description}</p>
  }
  <Preparations overview={@overview}/>
}
