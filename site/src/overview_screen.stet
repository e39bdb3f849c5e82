// An election's first screen.
import icons { Icon }
import ../../src/elections
import ./election_layout { ElectionLayout }
import ./list_cards { ListCard }
import ./list_editor { ListButtons }
import ./preparing { Preparations }

view OverviewScreen(id: Text) at "/elections/{id}" in ElectionLayout {
  live overview = await Server.elections.overview(id)
  live contest = @overview.contest

  if not @contest.details.description.is_blank() {
    <p class="description">{@contest.details.description}</p>
  }
  <Preparations overview={@overview}/>
  <section>
    <header>
      <h2>"The lists"</h2>
      <a class="button" href="/elections/{id}/new-list"><Icon name={icons.plus}/>"Add a list"</a>
    </header>
    if @contest.lists.is_empty() {
      <p class="empty">"No association's list has been entered yet."</p>
    }
    <div class="list-cards">
      for position, list in @contest.lists {
        <ListCard list={list} position={position}><ListButtons id={id} list={list}/></ListCard>
      }
    </div>
  </section>
}
