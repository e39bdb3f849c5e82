// What the server saves, and the rules that it follows. Rows are held in memory, and each change is
// synced to a log on disk before the reply is sent.
import server/members
import server/private_rows { Private }
import server/saved_state
import server/store
import ../share/ballot { Ballot }
import ../share/election { Contest, Name }
import ./contests
import ./count { Count }
import ./roles { Role }

pub data Outcome { closed_at: Moment, count: Count }

pub type Phase = draft | open(closes_at: Moment) | closed(Outcome)

pub data Election { contest: Contest, created_at: Moment, phase: Phase = :draft }

// This goes by the clock, so that a count that runs late gives nobody more time.
pub fn Election.is_over(self, now: Moment) -> Bool {
  match @phase {
    :draft => false
    :open(closes_at) => now >= closes_at
    :closed(_) => true
  }
}

pub data ElectionIndexes { closes: store.Due }

pub ElectionIndexes is store.Indexes<Text, Election> {
  fn add_keys(edit self, _id: Text, saved: Election) {
    if saved.phase is :open(closes_at) { @closes.add(closes_at) }
  }
}

pub data CastBallot { ballot: Ballot, cast_at: Moment, revision: Int }

pub type Event =
  | opened(voters: Int, closes_at: Moment)
  | extended(closes_at: Moment)
  | added_voters(Int)
  | removed_voter
  | closed_early
  | closed_on_time

pub data Entry { at: Moment, user_id: Text, event: Event }

pub data AddressIndexes { address: store.Index<Text> }

pub AddressIndexes is store.Indexes<Text, Text> {
  fn add_keys(edit self, _user_id: Text, address: Text) { @address.add_unique(address) }
}

// An election's id, and a voter's email address in lower case.
pub type RollKey = (Text, Text)

pub type State {
  pub names: store.Table<Text, Name> = store.Table(),  // by user id

  // The email address that each user signs in with, in lower case, by user id.
  pub addresses: store.Table<Text, Text, store.InMemory, AddressIndexes> = store.Table(),
  // by id
  pub elections: store.Table<Text, Election, store.InMemory, ElectionIndexes> = store.Table(),
  pub roll: store.Table<RollKey, Moment> = store.Table(),  // when each voter was added

  // A ballot is kept under its voter's place on the roll, so there's no room for a second.
  pub ballots: store.Table<RollKey, Private<CastBallot>> = store.Table(),
  pub record: store.Table<(Text, Int), Entry> = store.Table(),  // by election, in order
}

pub State is store.Tables

pub const database = saved_state.Database<State>.new()

// Users sign in with an email address that they've shown is theirs. Their session is in a cookie.
pub const store_options: saved_state.Options = saved_state.Options {
  members: members.Options {
    token_transport: :cookie,
    names: :confirmed_emails,
    // So that an admin who leaves can be removed by another. Any admin can then demote or disable
    // the rest, so say that in your README.
    top_role: Role.admin.rank(),
  },
}

pub State is saved_state.Stored {
  keeps_members = true
  keeps_jobs = true
  staff_role = Role.officer.rank()  // The lowest rank for an export that takes `Staff`.

  // This runs after every change, whichever mutation, job or sign-up made it. If a rule is broken,
  // nothing is saved. Each `proved require` shows that no change in this program breaks its rule.
  fn rules(before: State, after: State, edit tx: saved_state.Tx) {
    State { names, addresses, elections, roll, ballots, record } = after
    is_officer = tx.role >= Role.officer.rank()

    only_own_name = names.all_changes(before.names, (member_id, _, _) => member_id == tx.user_id)
    tx.guard_rule("only an officer can set someone else's name", only_own_name or is_officer)

    true_addresses = addresses.all_changes(before.addresses, (user_id, _, address) => {
      address == tx.members.get(user_id).map(member => member.name.lower_ascii())
    })

    tx.guard_rule("a user's address is the one that they sign in with", true_addresses)

    // The server itself closes an election whose time is up.
    run_by_officers = elections.all_changes(before.elections, (_, earlier, later) => {
      is_officer
        or (earlier?.phase is some(:open(closes_at))
          and closes_at <= tx.now
          and later?.phase is some(:closed(_)))
    }) and roll.all_changes(before.roll, (_, _, _) => is_officer)

    kept_run_by_officers =
      tx.keeps_rule("only an officer can change an election or its roll", run_by_officers)
    proved require kept_run_by_officers

    lists_fit = elections.all_new_values(
      before.elections,
      saved => saved.contest,
      contest => {
        contest.lists.all(list => list.candidates.size <= contest.details.seats)
      },
    )
    kept_lists_fit = tx.keeps_rule("no list has more candidates than there are seats", lists_fit)
    proved require kept_lists_fit

    stand_once = elections.all_new_values(
      before.elections,
      saved => saved.contest,
      contest => { contests.repeated_candidate(contest) is none },
    )
    kept_stand_once = tx.keeps_rule("nobody stands twice", stand_once)
    proved require kept_stand_once

    stays_fixed = elections.all_changes(before.elections, (_, earlier, later) => {
      was = earlier else return true
      was.phase is :draft
        or (later is some(now) and now.contest == was.contest and now.phase is not :draft)
    })

    kept_stays_fixed =
      tx.keeps_rule("once voting has opened, the seats and lists never change", stays_fixed)
    proved require kept_stays_fixed

    stays_closed = elections.all_old_rows(before.elections, saved => saved.phase is not :closed(_))
      and roll.all_changes(
        before.roll,
        (key, _, _) => before.elections.get(key.0)?.phase is not some(:closed(_)),
      )
    kept_stays_closed = tx.keeps_rule("a closed election and its roll never change", stays_closed)
    proved require kept_stays_closed

    is_recorded = elections.all_changes(
      before.elections,
      (id, _, _) => has_recorded(before, after, id),
    ) and roll.all_changes(before.roll, (key, _, _) => has_recorded(before, after, key.0))
    tx.guard_rule(
      "from its opening on, each change to an election or its roll is recorded",
      is_recorded,
    )

    record_stays = record.all_old_rows(before.record, _ => false)
    kept_record_stays = tx.keeps_rule("the record is never rewritten", record_stays)
    proved require kept_record_stays

    only_own = ballots.all_changes(before.ballots, (key, _, cast) => {
      before.addresses.get(tx.user_id) == key.1 and cast?.owner == tx.user_id
    })

    kept_only_own = tx.keeps_rule("nobody casts, changes or removes another's ballot", only_own)
    proved require kept_only_own

    on_roll = ballots.all_changes(before.ballots, (key, _, _) => roll.has(key))
      and roll.all_changes(before.roll, (key, _, _) => roll.has(key) or not ballots.has(key))
    kept_on_roll = tx.keeps_rule("whoever has a ballot is on the roll", on_roll)
    proved require kept_on_roll

    in_time = ballots.all_changes(before.ballots, (key, _, _) => {
      before.elections.get(key.0)?.phase is some(:open(closes_at)) and tx.now < closes_at
    })

    kept_in_time = tx.keeps_rule("ballots are only cast while voting is open", in_time)
    proved require kept_in_time

    are_valid = ballots.all_changes(before.ballots, (key, _, stored) => {
      sealed = stored else return true
      cast = sealed.read(private_rows.read_as(sealed.owner)) else return false
      elections.get(key.0) is some(saved) and cast.ballot.fault(saved.contest) is none
    })

    kept_are_valid = tx.keeps_rule("every ballot is valid", are_valid)
    proved require kept_are_valid
  }
}

fn has_recorded(before: State, after: State, id: Str) -> Bool {
  after.elections.get(id)?.phase is none | some(:draft)
    or after.record.count_under(id) > before.record.count_under(id)
}
