// Where officers count the paper ballots, and can look at them afterward.
import calls
import locale
import widgets/dialog
import ../../src/elections
import ../../src/signing { Progress }
import ./election_layout { ElectionLayout }
import ./envelopes { Envelopes }
import ./sheet_table { Sheets }

view PaperCountScreen(id: Text) at "/elections/{id}/paper-count" in ElectionLayout {
  live overview = await Server.elections.overview(id)
  live progress = await Server.signing.progress(id)
  live may_change = @overview.phase is :counting(_)

  if not @overview.has_paper_voters {
    <p class="empty">"This election has no paper voters."</p>
  } else if @overview.phase is :draft | :open(_) {
    <p class="empty">"The paper count only begins at the closing time."</p>
  } else {
    <Signatures id={id} progress={@progress} is_final={not @may_change}/>
    <Envelopes id={id} may_change={@may_change}/>
    <Sheets id={id} contest={@overview.contest} may_change={@may_change}/>
  }
}

view Signatures(id: Text, progress: Progress, is_final: Bool) {
  live decision = calls.deciding_on(progress.revision)

  action sign() {
    skip if running

    is_sure = await dialog.confirm(
      "Sign for {progress.sheets.with_noun("sheet", "sheets")}?",
      detail: "You confirm that the ticks match the envelopes, and the sheets the paper. Once two officers have signed, the count is final.",
      accept: "Sign",
    )
    if is_sure { await Server.signing.sign(id, @decision.seen) }
  }

  <div class="card row signatures">
    <hgroup>
      <h2>
        "{progress.ticks.with_noun("tick", "ticks")} and {progress.sheets.with_noun("sheet", "sheets")}"
      </h2>
      <p>
        if is_final {
          "{locale.list(progress.signers)} have signed, so the count is final."
        } else if progress.signers is [signer] {
          "{signer} has signed, and a second officer's signature will be final. Changing a tick or a sheet cancels the first."
        } else {
          "Two officers have to sign, once there are as many sheets as ticks."
        }
      </p>
    </hgroup>
    if is_final {
      <a class="button" href="/elections/{id}">"See the result"</a>
    } else {
      <button class="primary" disabled={progress.has_signed} on.click={sign()}>
        "Sign the count"
      </button>
    }
  </div>
}
