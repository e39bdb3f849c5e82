// Ticking off the voters whose envelopes came.
import calls
import extra/data_table { Column, DataTable, FilterOption, Query, column }
import widgets/toasts
import ../../share/attempt
import ../../src/ticks { Envelope }
import ./lost_replies

table label(has_come: Bool) -> Str {
  true  => "Ticked off"
  false => "Not ticked off"
}

fn columns_for(may_change: Bool) -> List<Column> {
  options = [true, false].map(it => FilterOption { value: "{it}", label: label(it) })
  var shown: List<Column> = [
    column("address_or_number", "Number or email", sortable: false),
    column("name", "Name", sortable: false),
    column("has_come", "Envelope", sortable: false, options: options),
  ]

  if may_change {
    shown.push(column("changes", "Change", sortable: false, has_data: false))
  }

  shown
}

pub view Envelopes(id: Text, may_change: Bool) {
  var query = Query { page_size: 10 }
  live latest = Server.ticks.list(id, @query)
  live found = calls.keep_previous(@latest)
  live columns = columns_for(may_change)
  live table = data_table.table(
    @found.value?.rows,
    envelope => envelope.address_or_number,
    @columns,
    @query,
    server_total: @found.value?.total else 0,
    is_loading: @found.is_stale,
    on.query: @query = value,
  )

  live redraw = lost_replies.redrawing()  // No tick counts twice.
  var typed = ""  // This is a var, so that a form that's drawn anew still has it.

  fn set(address_or_number: Text, has_come: Bool) -> Envelope {
    await Server.ticks.set(id, address_or_number, has_come, _attempt: attempt.fresh()) catch error {
      @redraw.after(error, focus: if has_come { "voter-to-tick" } else { none })
      fail error
    }
  }

  fn tick(address_or_number: Text) {
    was = await set(address_or_number, true)
    @typed = ""
    voter: Text = if was.name.is_empty() {
      was.address_or_number
    } else {
      "{was.address_or_number} {was.name}"
    }

    if was.has_come {
      toasts.show("{voter} was already ticked off.", kind: :warning)
    } else {
      toasts.show("Ticked off {voter}.", kind: :success)
    }
  }

  <section>
    <hgroup>
      <h2>"Envelopes"</h2>
      <p>"Tick off each voter whose envelope came. Mix the sheets before you read any."</p>
    </hgroup>
    if may_change {
      <form
        class="row tick-off"
        key={@redraw.key}
        on.submit={
          await tick(form)
          form.reset()  // Until this, the browser marks the emptied field as missing.
        }
      >
        <div>
          <input
            aria-label="Staff number or email"
            placeholder="Staff number or email"
            id="voter-to-tick"
            name="address_or_number"
            value={edit @typed}
            autocomplete="off"
            required
          />
        </div>
        <button>"Tick off"</button>
      </form>
    }
    <DataTable table={@table} label="Envelopes" class="envelopes">
      view cell(envelope, field) {
        match field {
          "has_come" => <span class="status" class.success={envelope.has_come}>
            {label(envelope.has_come)}
          </span>
          "changes" => if envelope.has_come {
            <UndoButton
              key={@redraw.key}
              envelope={envelope}
              on.undo={_ = await set(envelope.address_or_number, false)}
            />
          }
          else => "{@table.cell_text(envelope, field)}"
        }
      }
    </DataTable>
  </section>
}

view UndoButton(envelope: Envelope, on.undo) {
  <button
    class="ghost small"
    aria-label="Undo the tick for {envelope.address_or_number}"
    on.click={await on.undo()}
  >
    "Undo"
  </button>
}
