// What an officer does while voting is open.
import widgets/dialog
import ../../src/closing
import ../../src/elections { Overview }
import ../../src/polls
import ./closing_time { ClosingTimeDialog }

pub view OfficerButtons(overview: Overview) {
  var is_extending = false

  action close_early() {
    skip if running

    missing = (overview.voters - overview.ballots).with_noun("voter hasn't", "voters haven't")
    is_sure = await dialog.confirm(
      "Close voting before its time?",
      detail: "{missing} voted. The result will be final, and voting can't be reopened.",
      accept: "Close and count",
      is_destructive: true,
    )
    if is_sure { await Server.closing.close_early(overview.id) }
  }

  <div class="row">
    <button on.click={@is_extending = true}>"Extend voting"</button>
    <button on.click={close_early()}>"Close voting now"</button>
  </div>
  if @is_extending {
    <ClosingTimeDialog
      title="Extend voting?"
      accept="Extend it"
      on.choose={await Server.polls.extend(overview.id, value)}
      on.close={@is_extending = false}
    >
      <p>"Voters will see the new closing time at once."</p>
    </ClosingTimeDialog>
  }
}
