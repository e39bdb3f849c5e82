// The dialog that asks when voting should close.
import calls
import locale
import time
import widgets/dialog
import ./layout { Field }

// `children` say what will happen, and `accept` is the button that makes it happen.
pub view ClosingTimeDialog(title: Str, accept: Str, on.choose: Moment, on.close, children: view()) {
  fn choose(day: time.Date, of_day: time.TimeOfDay) {
    closes_at = locale.moment_at(day, of_day)
      else fail calls.invalid("Your device doesn't know its time zone.")
    await on.choose(closes_at)
    on.close()  // This isn't awaited, so it does nothing once the dialog has gone.
  }

  <dialog.Dialog aria-label={title} on.close={on.close()}>
    <form on.submit={await choose(form)}>
      <h2>{title}</h2>
      children()
      <Field label="Closing day" name="day" type="date" required/>
      <Field label="Closing time" name="of_day" type="time" value="18:00" required/>
      if locale.zone_name() is some(zone) {
        <small class="muted">"That's in your time zone, {zone}."</small>
      }
      <footer>
        <button type="button" on.click={on.close()}>"Cancel"</button>
        <button class="primary">{accept}</button>
      </footer>
    </form>
  </dialog.Dialog>
}
