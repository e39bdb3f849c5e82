// An election's first screen.
import ../../src/elections
import ./election_layout { ElectionLayout }
import ./list_cards { ListCard }
import ./list_editor { ListButtons }
import ./preparing { Preparations }
import ./running { OfficerButtons }

view OverviewScreen(id: Text) at "/elections/{id}" in ElectionLayout {
  live overview = await Server.elections.overview(id)
  live contest = @overview.contest

  if not @contest.details.description.is_blank() {
    <p class="description">{@contest.details.description}</p>
  }
  match @overview.phase {
    :draft => <Preparations overview={@overview}/>
    :open(_) => if @overview.may_run { <OfficerButtons overview={@overview}/> }
    :closed(_) => <p>"The votes have been counted."</p>
  }
  <section>
    <h2>"The lists"</h2>
    if @contest.lists.is_empty() {
      <p class="empty">"No association's list has been entered yet."</p>
    }
    <div class="list-cards">
      for position, list in @contest.lists {
        <ListCard list={list} position={position}>
          if @overview.phase is :draft { <ListButtons id={id} list={list}/> }
        </ListCard>
      }
    </div>
  </section>
}
