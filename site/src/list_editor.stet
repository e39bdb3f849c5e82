// Entering, editing and removing an association's list.
import calls
import editing { Draft }
import icons { Icon }
import router
import extra/sortable { Sortable }
import widgets/dialog
import ../../share/election { Candidate, CandidateList }
import ../../src/elections
import ../../src/lists
import ./election_layout { ElectionLayout }
import ./layout { Field }

const too_late = "Voting has opened, so the lists can no longer be changed."

view NewListScreen(id: Text) at "/elections/{id}/new-list" in ElectionLayout {
  live overview = await Server.elections.overview(id)
  var draft = Draft<CandidateList>.blank().preset((edit list) => list.candidates.add().id.set(0))

  if @overview.phase is not :draft {
    <p class="empty">{too_late}</p>
    return
  }

  <form
    class="card list-form"
    edits={edit @draft}
    key={id}
    on.submit={
      await Server.lists.add(id, form)
      router.push("/elections/{id}")
    }
  >
    <h2>"A new list"</h2>
    <ListFields list={edit @draft} id={id} seats={@overview.contest.details.seats}/>
  </form>
}

view EditListScreen(
  id: Text,
  list_id: Text,
) at "/elections/{id}/lists/{list_id}" in ElectionLayout {
  live overview = await Server.elections.overview(id)

  if @overview.phase is not :draft {
    <p class="empty">{too_late}</p>
  } else if @overview.contest.lists.first_where(list => list.id == list_id) is some(list) {
    <EditListForm id={id} list={list} seats={@overview.contest.details.seats}/>
  } else {
    <p class="empty">"That list has been removed."</p>
  }
}

view EditListForm(id: Text, list: CandidateList, seats: Int) {
  var draft = Draft.of(list)

  <form
    class="card list-form"
    edits={edit @draft}
    key={list.id}
    on.submit={
      await Server.lists.update(id, list.id, form)
      router.push("/elections/{id}")
    }
  >
    <h2>"Edit a list"</h2>
    <ListFields list={edit @draft} id={id} seats={seats}/>
  </form>
}

view ListFields(edit list: Draft<CandidateList>, id: Text, seats: Int) {
  <div class="columns">
    <Field label="Association" value={edit @list.association} required autofocus/>
    <Field label="Short name" value={edit @list.short_name} required/>
  </div>
  <div>
    <label>
      "What it stands for (optional)" <textarea value={edit @list.statement}></textarea>
    </label>
  </div>
  <CandidateRows list={edit @list} seats={seats}/>
  <footer>
    <button type="button" on.click={router.push("/elections/{id}")}>"Cancel"</button>
    <button class="primary">"Save list"</button>
  </footer>
}

view CandidateRows(edit list: Draft<CandidateList>, seats: Int) {
  live row_ids = @list.candidates.filter_map(candidate => candidate.id.value())

  fn move(from: Int, to: Int) {
    row = @list.candidates.remove(from)
    @list.candidates.insert(to, row)
  }

  <hgroup>
    <h3>"Candidates"</h3>
    <p>"Up to {seats}, in the order that they'll have on the ballot."</p>
  </hgroup>
  <Sortable
    items={@row_ids}
    id={row_id => row_id}
    name={row_id => "Candidate {(@row_ids.find(row_id) else 0) + 1}"}
    label="The candidates' order"
    by_handle_only={true}
    on.move={move(value.from.index, value.to.index)}
  >
    view row(row_id) {
      if @row_ids.find(row_id) is some(at) {
        <CandidateFields
          candidate={edit @list.candidates[at]}
          number={at + 1}
          on.remove={@list.candidates.retain(other => other.id.value() != row_id)}
        />
      }
    }
  </Sortable>
  <div>
    <button
      type="button"
      disabled={@row_ids.size >= seats}
      on.click={
        @list.candidates.add().id.set(Random.below(1 << 50))
        Window.focus("candidate-{@list.candidates.size}")
      }
    >
      <Icon name={icons.plus}/>
      "Add a candidate"
    </button>
  </div>
}

view CandidateFields(edit candidate: Draft<Candidate>, number: Int, on.remove) {
  <div class="candidate-fields">
    <div>
      <input
        id="candidate-{number}"
        aria-label="Name {number}"
        placeholder="Name"
        value={edit @candidate.name}
        required
      />
    </div>
    <div>
      <input aria-label="Job {number}" placeholder="Job (optional)" value={edit @candidate.job}/>
    </div>
    <button
      type="button"
      class="ghost icon"
      aria-label="Remove candidate {number}"
      on.click={on.remove()}
    >
      <Icon name={icons.x}/>
    </button>
  </div>
}

pub view ListButtons(id: Text, list: CandidateList) {
  live decision = calls.deciding_on(list)

  <footer class="row">
    <a class="button" href="/elections/{id}/lists/{list.id}" aria-label="Edit {list.association}">
      "Edit"
    </a>
    <button
      class="ghost"
      aria-label="Remove {list.association}"
      on.click={
        question: Text = "Remove the list of {list.association}?"
        if await dialog.confirm(question, accept: "Remove it", is_destructive: true) {
          await Server.lists.remove(id, @decision.seen)
        }
      }
    >
      "Remove"
    </button>
  </footer>
}
