// Where an election stands, in words.
import locale
import ../../src/elections { Phase }

pub view PhaseBadge(phase: Phase) {
  match phase {
    :draft => <span class="badge warning">"Draft"</span>
    :open(_) => <span class="badge success">"Voting is open"</span>
    :counting(_) | :signed(_) => <span class="badge warning">"Being counted"</span>
    :closed(_) => <span class="badge">"Closed"</span>
  }
}

pub fn subtitle(seats: Int, phase: Phase) -> Text {
  timing: Text = match phase {
    :draft => "Only officers can see it"
    :open(closes_at) => "Closes {locale.date_time(closes_at)}"
    :counting(closed_at) | :signed(closed_at) => "Voting closed {locale.date_time(closed_at)}"
    :closed(outcome) => "Closed {locale.date_time(outcome.closed_at)}"
  }

  "{seats.with_noun("seat", "seats")} · {timing}"
}

pub fn closing_time(phase: Phase) -> Moment? {
  match phase {
    :draft => none
    :open(at) | :counting(at) | :signed(at) => at
    :closed(outcome) => outcome.closed_at
  }
}
