// The forms for an election's title, seats and description.
import editing { Draft }
import widgets/dialog
import ../../share/election { Details }
import ../../src/elections
import ./layout { Field }

pub view NewElectionDialog(on.created: Text, on.close) {
  var draft = Draft<Details>.blank()

  <dialog.Dialog aria-label="A new election" on.close={on.close()}>
    <form
      edits={edit @draft}
      key={1}
      on.submit={
        id = await Server.elections.create(form)
        on.created(id)  // This isn't awaited, so it does nothing once the dialog has gone.
      }
    >
      <h2>"A new election"</h2>
      <DetailsFields details={edit @draft}/>
      <footer>
        <button type="button" on.click={on.close()}>"Cancel"</button>
        <button class="primary">"Create"</button>
      </footer>
    </form>
  </dialog.Dialog>
}

pub view EditDetailsDialog(id: Text, details: Details, on.close) {
  var draft = Draft.of(details)

  <dialog.Dialog aria-label="The election's details" on.close={on.close()}>
    <form
      edits={edit @draft}
      key={id}
      on.submit={
        await Server.elections.update(id, form)
        on.close()
      }
    >
      <h2>"The election's details"</h2>
      <DetailsFields details={edit @draft}/>
      <footer>
        <button type="button" on.click={on.close()}>"Cancel"</button>
        <button class="primary">"Save"</button>
      </footer>
    </form>
  </dialog.Dialog>
}

view DetailsFields(edit details: Draft<Details>) {
  <Field label="Title" value={edit @details.title} required autofocus/>
  <Field label="Seats to fill" inputmode="numeric" value={edit @details.seats} required/>
  <div>
    <label>
      "Note to voters (optional)" <textarea value={edit @details.description}></textarea>
    </label>
  </div>
}
