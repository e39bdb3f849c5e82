// What has been done to an election since voting opened.
import locale
import ../../src/record { ShownEntry }
import ./election_layout { ElectionLayout }

view RecordScreen(id: Text) at "/elections/{id}/record" in ElectionLayout {
  live entries = await Server.record.list(id)

  <hgroup>
    <h2>"The record"</h2>
    <p>
      "What officers have done to this election since it opened. Every voter can read this, but only officers see addresses. Nobody can edit it."
    </p>
  </hgroup>
  if @entries.is_empty() { <p class="empty">"The record begins when voting opens."</p> }
  <ul class="list record">
    for number, entry in @entries key number {
      <li><div><p>{describe(entry)}</p><small>{locale.date_time(entry.at)}</small></div></li>
    }
  </ul>
}

fn describe(entry: ShownEntry) -> Text {
  account: Text = if entry.voter is some(address) {
    "the account of {address}"
  } else {
    "a voter's account"
  }

  match entry.event {
    :opened(voters, closes_at) => "{entry.officer} opened voting to {voters.with_noun("voter", "voters")}, until {locale.date_time(closes_at)}."
    :extended(closes_at) => "{entry.officer} extended voting until {locale.date_time(closes_at)}."
    :added_voters(voters) =>
      "{entry.officer} added {voters.with_noun("voter", "voters")} to the roll."
    :removed_voter => "{entry.officer} took someone who hadn't voted off the roll."
    :disabled_voter => "{entry.officer} disabled {account}."
    :enabled_voter => "{entry.officer} enabled {account}."
    :closed_early => "{entry.officer} closed voting early, and the ballots were counted."
    :closed_on_time => "Voting closed on time, and the ballots were counted."
    :began_paper_count => "Voting closed on time, and the paper count began."
    :signed(sheets) => "{entry.officer} signed for {sheets.with_noun("sheet", "sheets")}."
    :cancelled_signature(signer) =>
      "{signer}'s signature was cancelled, because {entry.officer} changed a tick or a sheet."
    :counted_with_paper => "The online and paper ballots were counted together."
  }
}
