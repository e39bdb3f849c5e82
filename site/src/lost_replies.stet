// Letting an officer press again after a lost reply.
import calls { CallError }

// The page would refuse the next press of the same form or button, in case it saved twice. Where
// the server sees to that, give the control this `key`, so that it's drawn anew.
pub helper redrawing() {
  pub var key = 0

  // Call this with each save's failure. `focus` is the id of the element that then gets the keys.
  pub fn after(error: CallError, focus: Literal? = none) {
    if error.kind is not :uncertain { return }
    @key += 1
    if focus is some(element) { Window.focus(element) }
  }
}
