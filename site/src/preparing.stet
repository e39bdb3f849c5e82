// What an officer does before voting opens.
import calls
import router
import widgets/dialog
import ../../src/elections { Overview }
import ./details_forms { EditDetailsDialog }

pub view Preparations(overview: Overview) {
  live decision = calls.deciding_on(overview.contest)
  var is_editing = false

  action delete() {
    skip if running

    if await dialog.confirm(
      "Delete {overview.contest.details.title}?",
      detail: "Its lists and its roll will go too.",
      accept: "Delete it",
      is_destructive: true,
    ) {
      await Server.elections.delete(overview.id, @decision.seen)
      router.push("/")
    }
  }

  <div class="row">
    <button on.click={@is_editing = true}>"Edit details"</button>
    <button class="ghost end" on.click={delete()}>"Delete election"</button>
  </div>
  if @is_editing {
    <EditDetailsDialog
      id={overview.id}
      details={overview.contest.details}
      on.close={@is_editing = false}
    />
  }
}
