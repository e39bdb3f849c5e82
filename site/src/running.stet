// What an officer does while voting is open.
import browser { window }
import calls
import locale
import widgets/dialog
import widgets/toasts
import ../../src/closing
import ../../src/elections { Overview }
import ../../src/polls
import ./closing_time { ClosingTimeDialog }

pub view OfficerButtons(overview: Overview, closes_at: Moment) {
  live decision = calls.deciding_on(overview.revision)
  live missing = (overview.voters - overview.ballots).with_noun("voter hasn't", "voters haven't")
  live must_wait = overview.has_paper_voters or 0 < overview.ballots < overview.voters
  var is_extending = false

  action close_early() {
    skip if running

    is_sure = await dialog.confirm(
      "Close voting before its time?",
      detail: "{@missing} voted. The result will be final, and voting can't be reopened.",
      accept: "Close and count",
      is_destructive: true,
    )
    if is_sure {
      await Server.closing.close_early(overview.id, @decision.seen) catch error {
        // The server's own words for passing its memory limit say to ask for less.
        if error.status == 413 {
          fail calls.invalid(
            "This election is too large to close early. It stays open, and will close on time."
          )
        }

        fail error
      }
    }
  }

  <div class="row">
    <AnnounceButton overview={overview} closes_at={closes_at}/>
    <button on.click={@is_extending = true}>"Extend voting"</button>
    <button disabled={@must_wait} on.click={close_early()}>"Close voting now"</button>
    if overview.has_paper_voters {
      <span class="muted">"Envelopes may be in the post, so voting can't be closed early."</span>
    } else if @must_wait {
      <span class="muted">"{@missing} voted, so voting can't be closed early."</span>
    }
  </div>
  if @is_extending {
    <ClosingTimeDialog
      title="Extend voting?"
      accept="Extend it"
      on.choose={await Server.polls.extend(overview.id, value)}
      on.close={@is_extending = false}
    >
      <p>"Voters will see the new closing time at once."</p>
    </ClosingTimeDialog>
  }
}

// The app doesn't mail the roll itself, so this gives the officer a message to send.
view AnnounceButton(overview: Overview, closes_at: Moment) {
  var message: Text? = none

  fn write_message() {
    @message = """
      Voting is open for {overview.contest.details.title}, until {locale.date_time(closes_at)}.

      {window.origin}/elections/{overview.id}

      Sign in, or create an account with the address that this message was sent to.
      """
  }

  action copy_message(text: Text) {
    skip if running

    is_copied = await Clipboard.write(text)
    toasts.show(
      if is_copied { "Copied." } else { "That didn't work, so select the text and copy it." }
    )
  }

  <button on.click={write_message()}>"Tell the voters"</button>
  if @message is some(message) {
    <dialog.Dialog aria-label="A message for voters" on.close={@message = none}>
      <form on.submit={copy_message(message)}>
        <h2>"A message for voters"</h2>
        <p class="muted">"Send this to everyone on the roll, from your usual mail."</p>
        <p class="alert description">{message}</p>
        <footer>
          <button type="button" on.click={@message = none}>"Close"</button>
          <button class="primary">"Copy"</button>
        </footer>
      </form>
    </dialog.Dialog>
  }
}
