// What the server saves, and the rules that it follows. Rows are held in memory, and each change is
// synced to a log on disk before the reply is sent.
import server/members
import server/private_rows { Private }
import server/saved_state
import server/store
import ../share/attempt { Attempt }
import ../share/ballot { Ballot }
import ../share/election { Contest, Name }
import ../share/result { Count }
import ../share/striking { Written }
import ./changes
import ./roles { Role }

// `sheets` includes the spoiled ones. Voters are sent this, so `signers` has names and not ids.
pub data PaperOutcome { sheets: Int, spoiled: Int, signers: List<Text> }

// `count` is of the online ballots and the sheets together, apart from the spoiled ones.
pub data Outcome { closed_at: Moment, count: Count, paper: PaperOutcome? = none }

// An election with a paper voter goes from `open` to `counting`. After the second signature it's
// `signed` for a moment, until the server has added up its ballots.
pub type Phase =
  | draft
  | open(closes_at: Moment)
  | closed(Outcome)
  | counting(closed_at: Moment)
  | signed(closed_at: Moment)

pub data Election { contest: Contest, created_at: Moment, phase: Phase = :draft }

// This goes by the clock, so that a count that runs late gives nobody more time.
pub fn Election.is_over(self, now: Moment) -> Bool {
  match @phase {
    :draft => false
    :open(closes_at) => now >= closes_at
    :counting(_) | :signed(_) | :closed(_) => true
  }
}

pub data ElectionIndexes { closes: store.Due }

pub ElectionIndexes is store.Indexes<Text, Election> {
  fn add_keys(edit self, _id: Text, saved: Election) {
    if saved.phase is :open(closes_at) { @closes.add(closes_at) }
    if saved.phase is :signed(closed_at) { @closes.add(closed_at) }
  }
}

pub data CastBallot { ballot: Ballot, cast_at: Moment, revision: Int }

// What's inside a saved ballot, for claims. It's never none, and no code can call it.
pub spec fn contents(sealed: Private<CastBallot>) -> CastBallot? {
  sealed.read(private_rows.read_as(sealed.owner))
}

// Voters are sent these, so none of them may say who a voter is.
pub type Event =
  | opened(voters: Int, closes_at: Moment)
  | extended(closes_at: Moment)
  | added_voters(Int)
  | removed_voter  // only in older records, from when an open roll could shrink
  | closed_early
  | closed_on_time
  | disabled_voter
  | enabled_voter
  | began_paper_count
  | signed(sheets: Int)
  | cancelled_signature(signer: Text)  // that officer's name
  | counted_with_paper

// `voter` is the address of the account that was disabled or enabled, which is for officers alone.
pub data Entry { at: Moment, user_id: Text, event: Event, voter: Text? = none }

pub data AddressIndexes { address: store.Index<Text> }

pub AddressIndexes is store.Indexes<Text, Text> {
  fn add_keys(edit self, _user_id: Text, address: Text) { @address.add_unique(address) }
}

// An election's id, and a voter's email address in lower case.
pub type RollKey = (Text, Text)

// An election's id, and a staff number in capitals.
pub type PaperKey = (Text, Text)

// A PaperKey or a RollKey. They can't be mixed up, since only an address has an @.
pub type TickKey = (Text, Text)

// `added_by` is the user id of the officer who added them, if that was after opening.
pub data PaperVoter { name: Name, added_at: Moment, added_by: Text? }

// An election's id, and a sheet's number.
pub type SheetKey = (Text, Int)

// `counted` is what's left after striking, which is what officers sign for. `revision` counts its
// corrections. Like a tick, it has no time.
pub data Sheet { written: Written, counted: Ballot?, revision: Int = 0 }

// `revision` counts the changes to ticks and sheets, and `changes_by` each officer's, by user id.
// Older versions didn't save whose they were. `first` and `second` are the user ids of the officers
// who have signed since the last one.
pub data PaperCount {
  last_number: Int = 0,
  revision: Int = 0,
  first: Text? = none,
  second: Text? = none,
  changes_by: Map<Text, Int> = Map(),
}

pub fn PaperCount.changes_of(self, user_id: Str) -> Int { @changes_by.get(user_id) else 0 }

pub type State {
  pub names: store.Table<Text, Name> = store.Table(),  // by user id

  // The email address that each user signs in with, in lower case, by user id.
  pub addresses: store.Table<Text, Text, store.InMemory, AddressIndexes> = store.Table(),
  // by id
  pub elections: store.Table<Text, Election, store.InMemory, ElectionIndexes> = store.Table(),
  pub roll: store.Table<RollKey, Moment> = store.Table(),  // when each voter was added

  // The user id of the officer who added a voter, if that was after opening. Older versions didn't
  // save this.
  pub added_by: store.Table<RollKey, Text> = store.Table(),

  // A ballot is kept under its voter's place on the roll, so there's no room for a second.
  pub ballots: store.Table<RollKey, Private<CastBallot>> = store.Table(),
  pub record: store.Table<(Text, Int), Entry> = store.Table(),  // by election, in order

  // The rest of each roll. No account leads here, so none of these voters can vote online.
  pub paper_roll: store.Table<PaperKey, PaperVoter> = store.Table(),

  // The voters whose envelopes came. It has no times, which could tie a voter to a sheet.
  pub ticks: store.Table<TickKey, ()> = store.Table(),
  pub sheets: store.Table<SheetKey, Sheet> = store.Table(),

  // The number of the sheet that each dialog saved, by election, so that it never saves a second.
  pub entered: store.Table<(Text, Attempt), Int> = store.Table(),
  pub paper_counts: store.Table<Text, PaperCount> = store.Table(),  // by election
}

pub State is store.Tables

pub fn State.roll_size(self, id: Str) -> Int { @roll.count_under(id) + @paper_roll.count_under(id) }

pub fn State.has_paper_voters(self, id: Str) -> Bool { @paper_roll.count_under(id) > 0 }

pub fn State.paper_count(self, id: Str) -> PaperCount { @paper_counts.get(id) else PaperCount {} }

pub spec fn State.ballot_at(self, key: RollKey) -> CastBallot? { contents(try @ballots.row(key)) }

// The ballots of one election, each once.
pub spec fn State.ballots_in(self, id: Str) -> [Ballot] {
  @ballots.entries()
    .filter(((key, _)) => key.0 == id)
    .filter_map(((_, sealed)) => contents(sealed)?.ballot)
}

// What its sheets count as, each once. Spoiled ones are left out.
pub spec fn State.sheets_in(self, id: Str) -> [Ballot] {
  @sheets.entries().filter(((key, _)) => key.0 == id).filter_map(((_, sheet)) => sheet.counted)
}

pub const database = saved_state.Database<State>.new()

// Users sign in with an email address that they've shown is theirs. Their session is in a cookie.
pub const store_options: saved_state.Options = saved_state.Options {
  members: members.Options {
    token_transport: :cookie,
    names: :confirmed_emails,
    // So that an admin who leaves can be removed by another. Any admin can then demote or disable
    // the rest, so say that in your README.
    top_role: Role.admin.rank(),
  },
}

pub State is saved_state.Stored {
  keeps_members = true
  keeps_jobs = true
  staff_role = Role.officer.rank()  // The lowest rank for an export that takes `Staff`.

  // This runs after every change, whichever mutation, job or sign-up made it. If a rule is broken,
  // nothing is saved. Each `proved require` shows that no change in this program breaks its rule.
  fn rules(before: State, after: State, edit tx: saved_state.Tx) {
    tx.guard_rule(
      "only an officer can set someone else's name",
      changes.may_set_names(before, after, tx),
    )
    tx.guard_rule(
      "a user's address is the one that they sign in with",
      changes.has_true_addresses(before, after, tx),
    )

    by_officers = tx.keeps_rule(
      "only an officer can change an election or its roll",
      changes.may_run_elections(before, after, tx),
    )
    proved require by_officers

    sound = tx.keeps_rule(
      "no list is too long, and nobody stands twice",
      changes.has_sound_lists(before, after),
    )
    proved require sound

    fixed = tx.keeps_rule(
      "the seats and lists are fixed once voting opens",
      changes.keeps_open_lists(before, after),
    )
    proved require fixed

    later = tx.keeps_rule(
      "a closing time only moves later, and only before it has come",
      changes.only_extends(before, after, tx),
    )
    proved require later

    everyone = tx.keeps_rule(
      "once anyone has voted, voting only ends early if everyone has",
      changes.waits_for_everyone(before, after, tx),
    )
    proved require everyone

    staying = tx.keeps_rule(
      "nobody comes off the roll once voting has opened",
      changes.keeps_voters(before, after),
    )
    proved require staying

    attributed = tx.keeps_rule(
      "each voter who's added after opening is saved with when and by whom, for good",
      changes.attributes_late_additions(before, after, tx),
    )
    proved require attributed

    on_paper = tx.keeps_rule(
      "the roll's rules hold for its paper voters",
      changes.keeps_paper_roll(before, after, tx),
    )
    proved require on_paper

    in_the_post = tx.keeps_rule(
      "an election with a paper voter waits for its closing time, and then for two signatures",
      changes.waits_for_paper(before, after, tx),
    )
    proved require in_the_post

    ticked = tx.keeps_rule(
      "only officers tick, only during the paper count, and only its voters with no online ballot",
      changes.ticks_own_voters(before, after, tx),
    )
    proved require ticked

    entered = tx.keeps_rule(
      "only officers change sheets, only during the paper count, and each counts as a valid ballot",
      changes.has_valid_sheets(before, after, tx),
    )
    proved require entered

    numbered = tx.keeps_rule("no sheet's number is reused", changes.numbers_sheets(before, after))
    proved require numbered

    marked = tx.keeps_rule(
      "a sheet's revision shows for good that it was corrected",
      changes.marks_corrections(before, after),
    )
    proved require marked

    witnessed = tx.keeps_rule(
      "officers sign for themselves, on the record, for as many sheets as ticks",
      changes.has_true_signatures(before, after, tx),
    )
    proved require witnessed

    final =
      tx.keeps_rule("a result and its roll never change", changes.keeps_results(before, after))
    proved require final

    recorded =
      tx.keeps_rule("each change after opening is recorded", changes.is_recorded(before, after))
    proved require recorded

    lasting = tx.keeps_rule("the record is never rewritten", changes.keeps_record(before, after))
    proved require lasting

    own = tx.keeps_rule(
      "nobody casts, changes or removes another's ballot",
      changes.casts_own_ballot(before, after, tx),
    )
    proved require own

    on_roll = tx.keeps_rule("every voter is on the roll", changes.has_voters_on_roll(before, after))
    proved require on_roll

    in_time = tx.keeps_rule("no ballot is early or late", changes.votes_in_time(before, after, tx))
    proved require in_time

    valid = tx.keeps_rule("every ballot is valid", changes.has_valid_ballots(before, after))
    proved require valid

    // These have no guards, which would have to strike the names or count the ballots again.
    if not tx.skips_proof {
      proved require changes.strikes_by_the_rule(before, after)
      proved require changes.counts_its_ballots(before, after)
      proved require if changes.has_signed_counts(before) { changes.has_signed_counts(after) }
      proved require if changes.has_no_double_voters(before) { changes.has_no_double_voters(after) }
    }
  }
}
