// What an officer does before voting opens.
import calls
import icons { Icon }
import router
import widgets/dialog
import ../../share/election { Contest }
import ../../src/elections { Overview }
import ../../src/polls
import ./closing_time { ClosingTimeDialog }
import ./details_forms { EditDetailsDialog }

pub view Preparations(overview: Overview) {
  live contest = overview.contest
  live has_lists = not @contest.lists.is_empty()
  var is_editing = false

  <div class="card stack">
    <h2>"Before voting opens"</h2>
    <ul class="list steps">
      <Step title="Set the seats" is_done={true} detail={"{@contest.details.seats} to fill"}>
        <button on.click={@is_editing = true}>"Edit details"</button>
      </Step>
      <Step title="Enter the lists" is_done={@has_lists} detail={lists_summary(@contest)}>
        <a class="button" href="/elections/{overview.id}/new-list">"Add a list"</a>
      </Step>
      <Step
        title="Say who may vote"
        is_done={overview.voters > 0}
        detail={overview.voters.with_noun("voter", "voters")}
      >
        <a class="button" href="/elections/{overview.id}/roll">"Edit the roll"</a>
      </Step>
    </ul>
    <div class="row">
      <OpenButton
        id={overview.id}
        contest={@contest}
        is_ready={@has_lists and overview.voters > 0}
      />
      <DeleteButton id={overview.id} contest={@contest}/>
    </div>
  </div>
  if @is_editing {
    <EditDetailsDialog id={overview.id} details={@contest.details} on.close={@is_editing = false}/>
  }
}

fn candidate_count(contest: Contest) -> Int { contest.lists.sum(list => list.candidates.size) }

fn lists_summary(contest: Contest) -> Text {
  candidates = candidate_count(contest).with_noun("candidate", "candidates")
  "{contest.lists.size.with_noun("list", "lists")}, {candidates}"
}

view Step(title: Str, detail: Text, is_done: Bool, children: view()) {
  <li>
    if is_done {
      <Icon name={icons.circle_check} class="success"/>
    } else {
      <Icon name={icons.circle_dashed} class="muted"/>
    }
    <div>{title}<small>{detail}</small></div>
    children()
  </li>
}

view OpenButton(id: Text, contest: Contest, is_ready: Bool) {
  live decision = calls.deciding_on(contest)
  live unfilled = contest.details.seats - candidate_count(contest)
  var is_asking = false

  <button class="primary" disabled={not is_ready} on.click={@is_asking = true}>
    "Open voting"
  </button>
  if @is_asking {
    <ClosingTimeDialog
      title="Open voting?"
      accept="Open it now"
      on.choose={await Server.polls.open(id, @decision.seen, value)}
      on.close={@is_asking = false}
    >
      <p>"After this, nobody can change the seats, the lists or the candidates."</p>
      <p>"The roll is final too: voters can be added, but nobody can be taken off it."</p>
      if @unfilled > 0 {
        <p class="alert warning">
          "With so few candidates, {@unfilled.with_noun("seat", "seats")} will stay empty."
        </p>
      }
    </ClosingTimeDialog>
  }
}

view DeleteButton(id: Text, contest: Contest) {
  live decision = calls.deciding_on(contest)

  action delete() {
    skip if running

    is_sure = await dialog.confirm(
      "Delete {contest.details.title}?",
      detail: "Its lists and its roll will go too.",
      accept: "Delete it",
      is_destructive: true,
    )
    if not is_sure { return }
    await Server.elections.delete(id, @decision.seen)
    router.push("/")
  }

  <button class="ghost end" on.click={delete()}>"Delete election"</button>
}
