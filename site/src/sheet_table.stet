// The sheets that have been entered, with what the app struck from each.
import calls { Seen }
import icons { Icon }
import extra/data_table { Column, Query, column }
import widgets/dialog
import widgets/toasts
import ../../share/attempt { Attempt }
import ../../share/election { Contest }
import ../../share/striking { Written }
import ../../src/sheets { ShownSheet }
import ./sheet_editor { SheetEditor, WrittenName }

fn columns_for(may_change: Bool) -> List<Column> {
  var shown: List<Column> = [
    column("number", "Sheet", width: 96),
    column("list", "List", sortable: false, has_data: false),
    column("names", "Names", sortable: false, width: 420, cell_class: "wrap", has_data: false),
  ]

  if may_change {
    shown.push(column("changes", "Change", sortable: false, has_data: false))
  }

  shown
}

pub view Sheets(id: Text, contest: Contest, may_change: Bool) {
  var query = Query { page_size: 10 }
  live latest = Server.sheets.list(id, @query)
  live found = calls.keep_previous(@latest)
  live columns = columns_for(may_change)
  live table = data_table.table(
    @found.value?.rows,
    sheet => "{sheet.number}",
    @columns,
    @query,
    default_sort: "-number",
    server_total: @found.value?.total else 0,
    is_loading: @found.is_stale,
    on.query: @query = value,
  )
  var entering: Attempt? = none

  // This stays as it was when its dialog opened, so a correction can't undo a later one.
  var correcting: ShownSheet? = none

  <section class="sheets">
    <header>
      <hgroup>
        <h2>"Sheets"</h2>
        <p>
          "Enter each as it's written, and note its number on it. The app strikes what breaks the limits."
        </p>
      </hgroup>
      if may_change {
        <button on.click={@entering = attempt.fresh()}>
          <Icon name={icons.plus}/>"Enter a sheet"
        </button>
      }
    </header>
    <data_table.Search table={@table} label="Find a sheet by number"/>
    <data_table.Table table={@table} label="Sheets" empty="There are no sheets.">
      view cell(sheet, field) {
        match field {
          "list" => "{sheet_editor.heading_label(contest, sheet_editor.heading_of(sheet.written))}"
          "names" => <Names contest={contest} written={sheet.written}/>
          "changes" => <Changes id={id} sheet={sheet} on.correct={@correcting = sheet}/>
          else => "{@table.cell_text(sheet, field)}"
        }
      }
    </data_table.Table>
    <data_table.Footer table={@table} label="Pages of sheets"/>
  </section>
  if @entering is not none {
    <SheetEditor
      title="A new sheet"
      contest={contest}
      was={none}
      on.save={
        number =
          await Server.sheets.enter(id, value, dialog_attempt: @entering, _attempt: attempt.fresh())
        toasts.show("That's sheet {number}.", kind: :success)
      }
      on.close={@entering = none}
    />
  }
  if @correcting is some(sheet) {
    <SheetEditor
      title="Sheet {sheet.number}"
      contest={contest}
      was={sheet.written}
      on.save={
        // allow(unchecked-edit): no refresh changes `correcting`.
        await Server.sheets.correct(id, sheet.number, Seen.of(sheet.revision), value)
        toasts.show("Saved sheet {sheet.number}.", kind: :success)
      }
      on.close={@correcting = none}
    />
  }
}

view Names(contest: Contest, written: Written) {
  :marked(marks) = written else return
  reading = striking.read(marks, contest.details.seats)
  empty_lines = contest.details.seats - reading.ballot.votes.size

  <span class="written-names">
    for at, vote in marks.votes key at {
      if at > 0 { ", " }
      <WrittenName contest={contest} vote={vote} fate={reading.fates[at]}/>
    }
    if empty_lines > 0 {
      if not marks.votes.is_empty() { ", " }
      <span class="muted">{empty_lines.with_noun("empty line", "empty lines")}</span>
    }
  </span>
}

view Changes(id: Text, sheet: ShownSheet, on.correct) {
  live decision = calls.deciding_on(sheet.revision)

  <span class="row">
    <button class="ghost small" aria-label="Correct sheet {sheet.number}" on.click={on.correct()}>
      "Correct"
    </button>
    <button
      class="ghost small"
      aria-label="Delete sheet {sheet.number}"
      on.click={
        question: Text = "Delete sheet {sheet.number}?"
        if await dialog.confirm(question, accept: "Delete it", is_destructive: true) {
          await Server.sheets.delete(id, sheet.number, @decision.seen)
        }
      }
    >
      "Delete"
    </button>
  </span>
}
