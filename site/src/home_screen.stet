// The first screen, which lists the elections that the user may see.
import icons { Icon }
import router
import ../../src/account
import ../../src/elections { Summary }
import ./details_forms { NewElectionDialog }
import ./layout { Shell }
import ./phases { PhaseBadge }

view HomeScreen() at "/" in Shell {
  live summaries = await Server.elections.list()
  live is_officer = await Server.account.is_officer()
  var is_creating = false

  <title>"Elections"</title>
  <header>
    <hgroup>
      <h1>"Elections"</h1>
      <p>"Choose who speaks for you on the pension fund's board."</p>
    </hgroup>
    if @is_officer {
      <button class="primary" on.click={@is_creating = true}>
        <Icon name={icons.plus}/>
        "New election"
      </button>
    }
  </header>
  if @summaries.is_empty() {
    <p class="empty">
      if @is_officer {
        "There are no elections yet. Create one, and then enter its lists and its voters."
      } else {
        "You have no election to vote in yet. If you expected one, ask the election officer to put your email address on the roll."
      }
    </p>
  }
  <ul class="elections">
    for summary in @summaries { <ElectionCard summary={summary}/> }
  </ul>
  if @is_creating {
    <NewElectionDialog
      on.created={router.push("/elections/{value}")}
      on.close={@is_creating = false}
    />
  }
}

view ElectionCard(summary: Summary) {
  <li class="card row">
    <hgroup>
      <h2><a href="/elections/{summary.id}">{summary.details.title}</a></h2>
      <p>{phases.subtitle(summary.details.seats, summary.phase)}</p>
    </hgroup>
    <PhaseBadge phase={summary.phase}/>
    if summary.phase is :closed(_) {
      <a class="button" href="/elections/{summary.id}">"See the result"</a>
    } else if summary.participation is :voted {
      <span class="status success">"You've voted"</span>
    } else if summary.phase is :open(_) and summary.participation is :not_voted {
      <a class="button primary" href="/elections/{summary.id}/ballot">"Vote now"</a>
    }
  </li>
}
