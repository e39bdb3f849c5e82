// Which changes to the ticks and sheets an officer knows of, and so may sign for.
import ../../src/sheets
import ../../src/signing { Progress }
import ../../src/ticks

// `revision` follows the officer's saves on this page, and takes in other changes only once a
// refusal has warned her of them. `calls.deciding_on` can't do that, since it takes all that comes
// with the reply to a save for her own.
pub helper following(progress: Progress) {
  pub var revision = progress.revision
  var own_before_saving = progress.own_changes
  var warnings = 0

  // This has to name each mutation that changes a tick or a sheet, or an officer's own save would
  // stop her signature. A claim in src/main.stet has the same list, and fails if one is added.
  pub live is_saving = not (Server.ticks.set.pending.is_empty()
    and Server.sheets.enter.pending.is_empty()
    and Server.sheets.correct.pending.is_empty()
    and Server.sheets.delete.pending.is_empty())

  task follow_own_saves {
    restart on @is_saving

    if not @is_saving { @revision += progress.own_changes - @own_before_saving }
    @own_before_saving = progress.own_changes
  }

  // Call this when a refusal has told the officer of another's change. It leaves the work to a
  // task, since its caller still has the progress from before the question.
  pub fn catch_up() { @warnings += 1 }

  task follow_warnings {
    restart on @warnings

    @revision = progress.revision
    @own_before_saving = progress.own_changes
  }
}
