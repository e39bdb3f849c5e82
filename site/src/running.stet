// What an officer does while voting is open.
import ../../src/elections { Overview }
import ../../src/polls
import ./closing_time { ClosingTimeDialog }

pub view OfficerButtons(overview: Overview) {
  var is_extending = false

  <div class="row">
    <button on.click={@is_extending = true}>"Extend voting"</button>
  </div>
  if @is_extending {
    <ClosingTimeDialog
      title="Extend voting?"
      accept="Extend it"
      on.choose={await Server.polls.extend(overview.id, value)}
      on.close={@is_extending = false}
    >
      <p>"Voters will see the new closing time at once."</p>
    </ClosingTimeDialog>
  }
}
