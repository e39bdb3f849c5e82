// Where officers count the paper ballots, and can look at them afterward.
import ../../src/elections
import ./election_layout { ElectionLayout }
import ./envelopes { Envelopes }
import ./sheet_table { Sheets }

view PaperCountScreen(id: Text) at "/elections/{id}/paper-count" in ElectionLayout {
  live overview = await Server.elections.overview(id)
  live may_change = @overview.phase is :counting(_)

  if not @overview.has_paper_voters {
    <p class="empty">"This election has no paper voters."</p>
  } else if @overview.phase is :draft | :open(_) {
    <p class="empty">"The paper count only begins at the closing time."</p>
  } else {
    <Envelopes id={id} may_change={@may_change}/>
    <Sheets id={id} contest={@overview.contest} may_change={@may_change}/>
  }
}
