// Where officers count the paper ballots, and can look at them afterward.
import calls { Seen }
import locale
import widgets/dialog
import ../../src/elections
import ../../src/sheets
import ../../src/signing { Progress }
import ../../src/ticks
import ./election_layout { ElectionLayout }
import ./envelopes { Envelopes }
import ./sheet_table { Sheets }

view PaperCountScreen(id: Text) at "/elections/{id}/paper-count" in ElectionLayout {
  live overview = await Server.elections.overview(id)
  live progress = await Server.signing.progress(id)
  live may_change = @overview.phase is :counting(_)

  if not @overview.has_paper_voters {
    <p class="empty">"This election has no paper voters."</p>
  } else if @overview.phase is :draft | :open(_) {
    <p class="empty">"The paper count only begins at the closing time."</p>
  } else {
    <Signatures id={id} progress={@progress} is_final={not @may_change}/>
    <Envelopes id={id} may_change={@may_change}/>
    <Sheets id={id} contest={@overview.contest} may_change={@may_change}/>
  }
}

fn naming(what: Str, numbers: [Int]) -> Text {
  if numbers.is_empty() { return "" }
  noun = if numbers.size == 1 { "sheet" } else { "sheets" }
  "{what}: {noun} {numbers.map(number => "{number}").join(", ")}. "
}

view Signatures(id: Text, progress: Progress, is_final: Bool) {
  // The revision that the officer knows of. It follows her saves on this page, and takes in other
  // changes only once a refusal has warned her of them. `calls.deciding_on` can't do that, since it
  // takes all that comes with the reply to a save for her own.
  var known = progress.revision
  var own_before_saving = progress.own_changes
  var warnings = 0
  live is_saving = not (Server.ticks.set.pending.is_empty()
    and Server.sheets.enter.pending.is_empty()
    and Server.sheets.correct.pending.is_empty()
    and Server.sheets.delete.pending.is_empty())

  task follow_own_saves {
    restart on @is_saving

    if not @is_saving { @known += progress.own_changes - @own_before_saving }
    @own_before_saving = progress.own_changes
  }

  // `sign` can't do this itself, since it still has the progress from before its question.
  task follow_warnings {
    restart on @warnings

    @known = progress.revision
    @own_before_saving = progress.own_changes
  }

  action sign() {
    skip if running

    // This is taken with the question, so a change that it doesn't name is never signed for.
    // allow(unchecked-edit): no refresh changes `known`.
    seen = Seen.of(@known)
    changed = naming("Corrected", progress.corrected) + naming("Deleted", progress.deleted)
    is_sure = await dialog.confirm(
      "Sign for {progress.sheets.with_noun("sheet", "sheets")}?",
      detail: "{changed}You confirm that the ticks match the envelopes, and the sheets the paper. Once two officers have signed, the count is final.",
      accept: "Sign",
    )
    if not is_sure { return }
    await Server.signing.sign(id, seen) catch error {
      if error.code == "changed_elsewhere" { @warnings += 1 }
      fail error
    }
  }

  <div class="card row signatures">
    <hgroup>
      <h2>
        "{progress.ticks.with_noun("tick", "ticks")} and {progress.sheets.with_noun("sheet", "sheets")}"
      </h2>
      <p>
        if is_final {
          "{locale.list(progress.signers)} have signed, so the count is final."
        } else if progress.signers is [signer] {
          "{signer} has signed, and a second officer's signature will be final. Changing a tick or a sheet cancels the first."
        } else {
          "Two officers have to sign, once there are as many sheets as ticks."
        }
      </p>
    </hgroup>
    if is_final {
      <a class="button" href="/elections/{id}">"See the result"</a>
    } else {
      <button class="primary" disabled={progress.has_signed or @is_saving} on.click={sign()}>
        "Sign the count"
      </button>
    }
  </div>
}
