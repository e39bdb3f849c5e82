// Where officers count the paper ballots, and can look at them afterward.
import calls { Seen }
import locale
import widgets/dialog
import ../../src/elections
import ../../src/signing { Progress }
import ./election_layout { ElectionLayout }
import ./envelopes { Envelopes }
import ./known_changes
import ./sheet_table { Sheets }

view PaperCountScreen(id: Text) at "/elections/{id}/paper-count" in ElectionLayout {
  live overview = await Server.elections.overview(id)
  live progress = await Server.signing.progress(id)
  live may_change = @overview.phase is :counting(_)

  if not @overview.has_paper_voters {
    <p class="empty">"This election has no paper voters."</p>
  } else if @overview.phase is :draft | :open(_) {
    <p class="empty">"The paper count only begins at the closing time."</p>
  } else {
    <Signatures id={id} progress={@progress} is_final={not @may_change}/>
    <Envelopes id={id} may_change={@may_change}/>
    <Sheets id={id} contest={@overview.contest} may_change={@may_change}/>
  }
}

fn naming(what: Str, numbers: [Int]) -> Text {
  if numbers.is_empty() { return "" }
  noun = if numbers.size == 1 { "sheet" } else { "sheets" }
  "{what}: {noun} {numbers.map(number => "{number}").join(", ")}. "
}

view Signatures(id: Text, progress: Progress, is_final: Bool) {
  live known = known_changes.following(progress)

  action sign() {
    skip if running

    // This is taken with the question, so a change that it doesn't name is never signed for.
    // allow(unchecked-edit): no refresh changes this revision.
    seen = Seen.of(@known.revision)
    changed = naming("Corrected", progress.corrected) + naming("Deleted", progress.deleted)
    is_sure = await dialog.confirm(
      "Sign for {progress.sheets.with_noun("sheet", "sheets")}?",
      detail: "{changed}You confirm that the ticks match the envelopes, and the sheets the paper. Once two officers have signed, the count is final.",
      accept: "Sign",
    )
    if not is_sure { return }
    await Server.signing.sign(id, seen) catch error {
      if error.code == "changed_elsewhere" { @known.catch_up() }
      fail error
    }
  }

  <div class="card row signatures">
    <hgroup>
      <h2>
        "{progress.ticks.with_noun("tick", "ticks")} and {progress.sheets.with_noun("sheet", "sheets")}"
      </h2>
      <p>
        if is_final {
          "{locale.list(progress.signers)} have signed, so the count is final."
        } else if progress.signers is [signer] {
          "{signer} has signed, and a second officer's signature will be final. Changing a tick or a sheet cancels the first."
        } else {
          "Two officers have to sign, once there are as many sheets as ticks."
        }
      </p>
    </hgroup>
    if is_final {
      <a class="button" href="/elections/{id}">"See the result"</a>
    } else {
      <button class="primary" disabled={progress.has_signed or @known.is_saving} on.click={sign()}>
        "Sign the count"
      </button>
    }
  </div>
}
