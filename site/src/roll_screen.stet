// The officers' view of who may vote.
import icons { Icon }
import locale
import extra/data_table { Column, DataTable, FilterOption, Query, column }
import widgets/dialog
import widgets/toasts
import ../../share/attempt { Attempt }
import ../../src/elections
import ../../src/roll { Status, Voter }
import ./election_layout { ElectionLayout }

table label(status: Status) -> Str {
  :no_account => "No account yet"
  :not_voted  => "Hasn't voted"
  :voted      => "Voted"
  :on_paper   => "Votes on paper"
  :ticked_off => "Envelope came"
}

fn columns_for(is_draft: Bool, has_paper_voters: Bool) -> List<Column> {
  possible = Status.all.filter(status => has_paper_voters or status is not :on_paper | :ticked_off)
  statuses = possible.map(status => FilterOption { value: status.name, label: label(status) })
  var shown: List<Column> = [
    // A column's name is part of the screen's address, as in ?sort=-address, so links rely on it.
    column("address", if has_paper_voters { "Email or number" } else { "Email" }),
    column("name", "Name"),
    column("status", "Status", options: statuses),
  ]

  if is_draft {
    shown.push(data_table.actions_column("Remove"))
  } else {
    late = FilterOption { value: "late", label: "Since opening" }
    shown += [column("added_at", "Added", options: [late]), column("added_by", "Added by")]
  }

  shown
}

view RollScreen(
  id: Text,
  edit search: Text = "",
  edit filter: Text = "",
  edit sort: Text = "",
  edit page: Int = 1,
  edit page_size: Int = 25,
) at "/elections/{id}/roll" in ElectionLayout {
  live overview = await Server.elections.overview(id)
  live is_draft = @overview.phase is :draft
  live query = Query {
    search: @search,
    filter: @filter,
    sort: @sort,
    page: @page,
    page_size: @page_size,
  }

  // This can't use `query`, since an awaited query's arguments may only use the screen's
  // parameters.
  live found = await Server.roll.list(id, Query {
    search: @search,
    filter: @filter,
    sort: @sort,
    page: @page,
    page_size: @page_size,
  })

  live columns = columns_for(@is_draft, @overview.has_paper_voters)
  live table = data_table.table(
    @found.rows,
    voter => voter.address_or_number,
    @columns,
    @query,
    default_sort: "address",
    server_total: @found.total,
    is_loading: @found.query != @query,
    on.query: (@search, @filter, @sort, @page, @page_size) = value.parts(),
  )
  var adding: (VoterKind, Attempt)? = none

  <header>
    <hgroup>
      <h2>"The roll"</h2>
      <p>
        "Whoever signs in with one of these addresses may vote. You see whether they have, and never how."
        if @overview.has_paper_voters { " Those with a staff number vote on paper." }
      </p>
    </hgroup>
    if @overview.phase is :draft | :open(_) {
      <div class="row">
        <button on.click={@adding = (:on_paper, attempt.fresh())}>
          <Icon name={icons.mail}/>"Add paper voters"
        </button>
        <button class="primary" on.click={@adding = (:by_address, attempt.fresh())}>
          <Icon name={icons.user_plus}/>"Add voters"
        </button>
      </div>
    }
  </header>
  <DataTable table={@table} label="The roll" empty="Nobody is on the roll yet.">
    view cell(voter, field) {
      match field {
        "address" => "{voter.address_or_number}"
        "status" => <span class="row">
          <span class="status" class.success={voter.status is :voted | :ticked_off}>
            {label(voter.status)}
          </span>
          if voter.is_disabled { <span class="badge danger">"Account disabled"</span> }
        </span>
        "added_at" => if voter.added_at is some(added_at) {
          <time>{locale.date_time(added_at)}</time>
        } else {
          <span class="muted">"Before opening"</span>
        }
        "added_by" => if voter.added_at is not none and voter.added_by.is_empty() {
          <span class="muted">"Not recorded"</span>
        } else {
          {voter.added_by}
        }
        "actions" => <RemoveButton id={id} voter={voter}/>
        else => "{@table.cell_text(voter, field)}"
      }
    }
  </DataTable>
  if @adding is some((kind, dialog_attempt)) {
    <AddDialog
      id={id}
      kind={kind}
      dialog_attempt={dialog_attempt}
      is_final={not @is_draft}
      on.close={@adding = none}
    />
  }
}

view RemoveButton(id: Text, voter: Voter) {
  <button
    class="ghost icon small"
    aria-label="Remove {voter.address_or_number}"
    on.click={
      question: Text = "Take {voter.address_or_number} off the roll?"
      if await dialog.confirm(question, accept: "Take them off", is_destructive: true) {
        await Server.roll.remove(id, voter.address_or_number, _attempt: attempt.fresh())
      }
    }
  >
    <Icon name={icons.x}/>
  </button>
}

table VoterKind | title: Str         | label: Str {
  by_address    | "New voters"       | "Email addresses"
  on_paper      | "New paper voters" | "Staff numbers and names"
}

view AddDialog(id: Text, kind: VoterKind, dialog_attempt: Attempt, is_final: Bool, on.close) {
  <dialog.Dialog aria-label={kind.title} on.close={on.close()}>
    <form
      on.submit={
        added = match kind {
          :by_address => await Server.roll.add(id, form, _attempt: dialog_attempt)
          :on_paper => await Server.roll.add_on_paper(id, form, _attempt: dialog_attempt)
        }
        toasts.show("Added {added.with_noun("new voter", "new voters")}.", kind: :success)
        on.close()
      }
    >
      <h2>{kind.title}</h2>
      <p class="muted">
        match kind {
          :by_address => "Paste a column from a spreadsheet, or put commas between the addresses."
          :on_paper => "Put one on each line, as in “101, Paul Meier”, or paste two columns from a spreadsheet. Leave out anyone who is on the roll by address."
        }
      </p>
      <div>
        <label>
          {kind.label} <textarea class="pasted" name="pasted" required autofocus></textarea>
        </label>
      </div>
      <AddWarning kind={kind} is_final={is_final}/>
      <footer>
        <button type="button" on.click={on.close()}>"Cancel"</button>
        <button class="primary">"Add to the roll"</button>
      </footer>
    </form>
  </dialog.Dialog>
}

view AddWarning(kind: VoterKind, is_final: Bool) {
  if kind is :on_paper {
    <p class="alert warning">
      "Two officers will be needed: with a paper voter, there's no result until both have signed the paper count. Voting can't be closed early either."
      if is_final {
        " Voting has opened, so this is final. Nobody you add can be taken off again."
      }
    </p>
  } else if is_final {
    <p class="alert warning">
      "Voting has opened, so this is final. Nobody you add can be taken off again, and an early close will have to wait for their ballots."
    </p>
  }
}
