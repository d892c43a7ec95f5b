// When a scout's logbook is saved. There are just these three occasions, and package.stet keeps any
// other module from starting a save.
import io
import extra/term_ui as ui
import ./app { App, MessageKind }
import ./scout { Scout }

// Call this from the key that has a copy marked. That comes before the marks are drawn, so a copy
// is safe by the time that they're seen.
pub fn after_copy(app: App, edit scout: Scout?, kind: MessageKind) {
  if kind is :ordinary and edit scout is some(named) { named.save(app.logbook()) }
}

// Call this each time that the view runs. Apart from a marked copy, only the end of a new letter's
// blink changes the logbook. The timer lets the screen say so first, in case the disk is slow.
pub fn after_blink(app: App, edit scout: Scout?) {
  if edit scout is some(named) and named.is_behind(app.logbook()) and ui.after("save", 1ms) {
    named.save(app.logbook())
  }
}

// Call this as the run ends, to save whatever hasn't been. If that fails, it says so and returns
// false.
pub fn at_exit(app: App, edit scout: Scout?) -> Bool {
  edit named = scout else return true
  if named.is_behind(app.logbook()) or named.failure is not none { named.save(app.logbook()) }

  reason = named.failure else return true
  io.print_error("flashlight: {named.name}'s logbook wasn't saved: {reason}")
  false
}
