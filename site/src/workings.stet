// The arithmetic behind a result, laid out so that anyone can check it.
import fields
import locale
import extra/data_table { column }
import ../../share/election { Contest }
import ../../share/result { Count }
import ./list_cards { ListTag, tint }
import ./seating
import ./standings { Standing }
import ./turnout { percent }

pub view ListVotes(contest: Contest, count: Count) {
  live lists = standings.of_lists(contest, count)
  live total = @lists.sum(list => list.votes)
  live blank_sheets = count.ballots - @lists.sum(list => list.ballots)
  live unused = count.ballots * contest.details.seats - @total
  live columns = [
    column("association", "List", width: 320, cell_class: "wrap"),
    column("ballots", "Ballots"),
    column("name_votes", "Names"),
    column("empty_lines", "Empty lines"),
    column("votes", "Votes"),
    column("share", "Share", numeric: true, has_data: false),
    column("seats", "Seats"),
  ]
  live table = data_table.table(
    @lists,
    list => "{list.position}",
    @columns,
    default_sort: "-votes",
    is_paged: false,
  )

  <section>
    <hgroup>
      <h2>"Votes for each list"</h2>
      <p>
        "A list gets a vote for each of its names on any ballot, and for each empty line on the ballots that started from it."
      </p>
    </hgroup>
    <data_table.Table table={@table} label="Votes for each list" class="list-votes">
      view cell(list, field) {
        match field {
          "association" => <span>
            <ListTag list={contest.lists[list.position]} position={list.position}/>
            " {list.association}"
          </span>
          "share" => "{percent(list.votes, @total)}"
          else => "{@table.cell_text(list, field)}"
        }
      }
    </data_table.Table>
    <p class="muted">
      "{@blank_sheets.with_noun("ballot", "ballots")} started from a blank sheet, and {count.blank_ballots} stayed blank. {@unused.with_noun("empty line", "empty lines")} on those sheets counted for nobody."
    </p>
  </section>
}

data Division { divisor: Int }

Division is fields.Fields

// This many lists' averages fit across upright A4.
const lists_across_paper = 4

pub view Averages(contest: Contest, count: Count) {
  live lists = standings.of_lists(contest, count)
  live is_split = @lists.size > lists_across_paper

  <section>
    <hgroup>
      <h2>"How the seats were shared"</h2>
      <p>
        "Each list's votes are divided by 1, 2, 3 and so on. The highest of these averages take the seats, in the order shown."
      </p>
    </hgroup>
    <div class.screen-only={@is_split}>
      <AveragesTable contest={contest} count={count} lists={@lists}/>
    </div>

    // A screen scrolls sideways, but paper needs a table for every few lists.
    if @is_split {
      for number, few in @lists.chunks(lists_across_paper) key number {
        <div class="paper-only"><AveragesTable contest={contest} count={count} lists={few}/></div>
      }
    }
  </section>
}

view AveragesTable(contest: Contest, count: Count, lists: List<Standing>) {
  // The last row shows how near each list came to another seat.
  live rows = List.filled_by((count.won.max() else 0) + 1, index => Division { divisor: index + 1 })
  live columns = [column("divisor", "Votes", sortable: false, width: 72)] + lists.map(list => {
    name = contest.lists[list.position].short_name
    column("{list.position}", name, width: 168, numeric: true, cell_class: "wrap", has_data: false)
  })

  live table = data_table.table(@rows, row => "{row.divisor}", @columns, is_paged: false)

  <data_table.Table table={@table} label="Averages" cards={false} class="averages pin-first">
    view cell(row, field) {
      if lists.first_where(list => "{list.position}" == field) is some(list) {
        <Average list={list} divisor={row.divisor} seat_order={count.seat_order}/>
      } else {
        "÷ {row.divisor}"
      }
    }
  </data_table.Table>
}

view Average(list: Standing, divisor: Int, seat_order: List<Size>) {
  average = locale.number(F64(list.votes) / F64(divisor), decimals: 2)

  if seating.seat_numbers(seat_order, list.position).get(divisor - 1) is some(seat) {
    <span class="list-tag tint-{tint(list.position)}">"Seat {seat}"</span>
    <strong>" {average}"</strong>
  } else if divisor > list.candidates {
    <span class="muted"><small>"No candidate "</small><del>{average}</del></span>
  } else {
    <span class="muted">{average}</span>
  }
}
