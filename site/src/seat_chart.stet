// The board's seats in a half circle, each in its list's color.
import math
import ./list_cards { tint }
import ./standings { Standing }

const outer_radius = 86.0

table rows_for(seats: Int) -> Int {
  0..=12  => 1
  13..=30 => 2
  31..=60 => 3
  else    => 4
}

pub view SeatChart(seats: Int, lists: List<Standing>) {
  live holders = lists.flat_map(list => List.filled(list.seats, list.position))
  live rows = rows_for(seats)
  live columns = seats.ceil_div(@rows)
  live size = min(13.0, 100.0 / F64(@columns + 5 * (@rows - 1)))

  <svg
    viewBox="-100 -100 200 102"
    role="img"
    aria-label="{@holders.size} of {seats} seats are filled"
  >
    for seat in 0..seats {
      angle = math.pi * (F64(seat / @rows) + 0.5) / F64(@columns)
      radius = outer_radius - 2.4 * @size * F64(seat % @rows)
      (x, y) = (-radius * angle.cos(), -radius * angle.sin())
      if @holders.get(seat) is some(list) {
        <circle class="tint-{tint(list)}" cx={x} cy={y} r={@size}/>
      } else {
        <circle class="vacant" cx={x} cy={y} r={@size}/>
      }
    }
    <text class="filled" y="-17">"{@holders.size}"</text>
    <text y="-5">"elected"</text>
  </svg>
}
