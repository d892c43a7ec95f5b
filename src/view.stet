// What the screen shows, and what each key does.
import extra/term_ui as ui
import extra/tui { Run, Style }
import ./app { App, MessageKind }
import ./delivery { Delivery }
import ./lamp
import ./marking { Keypress }
import ./morse { Letter }
import ./playback { Playback }
import ./progress { Change, Progress }
import ./marks_view
import ./review { Review }
import ./saving
import ./scene
import ./scout { Scout }

const accent = Style { color: :yellow, bold: true }
const warning = Style { color: :red, bold: true }
const chart_cell_width = 11
const chart_hint = "Press one of these letters to see it blinked, or Enter to copy a message."

// This runs again after every key, timer or receipt, so the state may only change in answer to one.
pub fn show(edit app: App, edit scout: Scout?) {
  // Only the terminal's receipt shows that a change has been delivered.
  claim before App.note_delivered(_, _) { Delivery.take_receipt returned true }

  // This has to come first. Unlike a key or a timer, a receipt doesn't have the view run once more
  // afterward, so what it changes has to be drawn and saved by the rest of this run.
  if Delivery.take_receipt() { app.note_delivered(ui.elapsed()) }

  // These could be in any order, since they only change the state at a key or a timer.
  screen(edit app, edit scout)
  keep_lamp_on_schedule(edit app)
  saving.after_blink(app, edit scout)
}

fn keep_lamp_on_schedule(edit app: App) {
  on_suspend(() => app.hold_up())
  if app.playback is some(playing) and is_lamp_due(playing) {
    app.tick(ui.elapsed())
    Delivery.track_next_frame()
  }
}

fn screen(edit app: App, edit scout: Scout?) {
  // On every screen, the lamp is drawn lit just when the schedule has a flash.
  claim before scene.draw(_, is_lit) { is_lit == is_flash_due(old app.playback) }

  ui.column(height: :fill, padding: (1, 0), () => {
    header(app.progress)
    match app.stage {
      :studying => study_screen(edit app, scout)
      :held_up => held_up_screen(edit app, scout)
      :copying(kind, keys) => copy_screen(edit app, edit scout, kind, keys)
      :reviewing(_, _) if app.playback is some(playing) => replay_screen(edit app, scout, playing)
      :reviewing(marked, change) => review_screen(edit app, scout, marked, change)
    }

    ui.key_help()
  })
}

spec fn is_flash_due(playback: Playback?) -> Bool {
  playback is some(playing) and lamp.is_flash_due(playing.transmission, playing.position)
}

fn is_lamp_due(playing: Playback) -> Bool {
  wait = playing.next_wait() else return false
  ui.after("lamp {playing.started} {playing.position}", wait)
}

fn header(state: Progress) {
  stars = "★ ".repeat(state.stars) + "☆ ".repeat(progress.stars_per_letter - state.stars)
  ui.row(gap: 3, () => {
    ui.label("Flashlight Between the Tents", style: Style { bold: true }, width: :fill)
    ui.label("{state.letters} letters")
    ui.label("pause {state.pause}")
    ui.label(stars.trim_end(), style: accent)
  })
}

fn save_notice(scout: Scout?) {
  if scout?.failure is some(reason) {
    ui.label("Your logbook wasn't saved: {reason}", style: warning)
  }
}

fn study_hint(app: App, columns: Size) -> Text {
  if app.owes_blink {
    letter = app.progress.newest().capital()
    if app.is_blinking_new_letter() { return "Watch the lamp. This is your new letter, {letter}." }
    return "Press Enter to see your new letter, {letter}, before the next message."
  }

  // With a drill on offer, the keys may take two rows. If this did too, a small terminal would have
  // none left for the chart.
  if columns < chart_hint.size and app.mix_up_to_drill() is not none {
    return "Press one of these letters to see it."
  }

  chart_hint
}

fn study_screen(edit app: App, scout: Scout?) {
  weak = app.record.weak_letters()
  night_scene(app.playback, () => {
    save_notice(scout)
    chart_title(scout, weak)
  })

  caption(app.playback)
  ui.scroll("chart", () => chart(app.progress.known(), weak))
  ui.with_size(height: :fit, (columns, _) => ui.text(study_hint(app, columns), align: :center))

  on_letter(letter => app.demonstrate(letter, ui.elapsed()))
  next = if app.owes_blink { "see the new letter" } else { "send me a message" }
  if not app.is_blinking_new_letter() and ui.is_pressed(:enter, help: next) {
    app.go_on(ui.elapsed())
  }

  if ui.is_pressed(:escape, help: "quit") { ui.quit() }
  offer_drill(edit app)
}

fn held_up_screen(edit app: App, scout: Scout?) {
  night_scene(app.playback, () => save_notice(scout))
  ui.spacer()
  ui.text("The lamp was held up, so that message doesn't count.", align: :center)

  if ui.is_pressed(:enter, help: "send me another") { app.go_on(ui.elapsed()) }
  if ui.is_pressed(:escape, help: "chart") { app.study() }
}

fn copy_screen(edit app: App, edit scout: Scout?, kind: MessageKind, keys: [Keypress]) {
  // A save after a drill could change the logbook, by writing a new --pause or --flash.
  claim if kind is :drill { Scout.save never called }

  night_scene(app.playback, () => save_notice(scout))
  ui.label(" ")
  ui.with_size(height: :fixed(1), (columns, _) => {
    latest = keys.last_items(max(columns - 1, 0) / 2)
    ui.label(
      latest.map(key => "{key.letter.capital()} ").join("") + "_",
      style: accent,
      align: :center,
    )
  })

  ui.spacer()
  ui.text(
    if app.is_sending() {
      "Watch the lamp, and type each letter. If you lose one, let it go."
    } else {
      "That's the whole message. Finish typing, and press Enter."
    },
    align: :center,
  )

  on_letter(letter => app.type_letter(letter, ui.elapsed()))
  if not app.is_sending() and ui.is_pressed(:enter, help: "check my copy") {
    app.check_copy()
    saving.after_copy(app, edit scout, kind)
  }

  if is_backspace_pressed() { app.erase_letter() }
  if ui.is_pressed(:escape, help: "stop") { app.study() }
}

fn review_screen(edit app: App, scout: Scout?, marked: Review, change: Change?) {
  save_notice(scout)
  ui.label(" ")
  ui.scroll(
    "marks",
    () => ui.with_size(height: :fit, (columns, _) => marks_view.show(marked, columns)),
  )
  ui.text(news(change, app.progress), style: accent)

  next = if change is some(:new_letter(_)) { "see the new letter" } else { "next message" }
  if ui.is_pressed(:enter, help: next) { app.go_on(ui.elapsed()) }
  if ui.is_pressed(:char(' '), help: "watch it again") { app.replay(ui.elapsed()) }
  if ui.is_pressed(:escape, help: "chart") { app.study() }
  offer_drill(edit app)
}

// Call this after a screen's other keys, so that it isn't split across two rows at 40 columns.
fn offer_drill(edit app: App) {
  mix_up = app.mix_up_to_drill() else return
  if ui.is_pressed(:tab, help: "drill {mix_up.short_name()}") { app.send_drill(ui.elapsed()) }
}

fn replay_screen(edit app: App, scout: Scout?, playing: Playback) {
  night_scene(playing, () => save_notice(scout))
  caption(playing)
  spelled = playing.letters_begun()
    .map(sent => (if sent.starts_word { " " } else { "" }) + sent.letter.capital())
  ui.label(spelled.join("").trim(), align: :center)
  ui.spacer()

  if ui.is_pressed(:char(' '), help: "start again") { app.replay(ui.elapsed()) }
  if ui.is_pressed(:enter, help: "back to my copy") or ui.is_pressed(:escape) { app.end_replay() }
}

fn news(change: Change?, state: Progress) -> Text {
  counted = change else return "That was a drill, so it doesn't count."
  match counted {
    :steady => if state.has_learned_all() {
      "Ready when you are."
    } else {
      "A star takes nine letters in ten, and every {state.newest().capital()}. Extra keys count as wrong."
    }
    :star => "Good copy! That earns a star."
    :shorter_pause => "Good copy! I'll leave a shorter pause between letters."
    :longer_pause => "No hurry. I'll leave a longer pause between letters."
    :new_letter(letter) =>
      "Four stars! You're ready for a new letter: {letter.capital()}  {letter.pattern()}"
    :alphabet_done => "Four stars! You can read the whole alphabet."
  }
}

fn on_letter(handle: fn(Letter)) {
  ui.on_event(event => {
    :key(:char(char), :plain) = event else return false
    handle(Letter.from_char(char) else return false)
    true
  })
}

// Some terminals send Backspace as Ctrl-H.
fn is_backspace_pressed() -> Bool {
  ui.is_pressed(:backspace, help: "erase") or ui.is_pressed(:char('h'), mods: :ctrl)
}

// Ctrl-Z stops the view's clock too, so no tick is late after it. The key is passed on, to suspend
// the program as usual.
fn on_suspend(handle: fn()) {
  ui.intercept_keys(event => {
    if event is :key(:char('z'), :ctrl) { handle() }
    false
  })
}

// The scene has a fixed share of the screen, so that text can't crowd the lamp out. The few rows
// of `heading` come out of that share, since a small terminal has no others to spare.
fn night_scene(playback: Playback?, heading: fn()) {
  is_lit = playback is some(playing) and playing.is_lit()
  ui.column(height: :percent(60), () => {
    heading()
    ui.canvas(height: :fill, (edit frame) => scene.draw(edit frame, is_lit))
  })
}

// Spells out each letter below the lamp, as it's blinked.
fn caption(playback: Playback?) {
  begun = if playback is some(playing) { playing.letters_begun() } else { [] }
  ui.label(
    if begun.last() is some(sent) {
      "{sent.letter.capital()}  {sent.letter.pattern()}"
    } else {
      " "
    },
    style: accent,
    align: :center,
  )
}

// The weak letters are listed here too, since a small terminal shows one row of the chart at a
// time.
fn chart_title(scout: Scout?, weak: [Letter]) {
  var runs = List<Run>()
  if scout is some(named) { runs.push(Run { text: "{named.name}  ", style: accent }) }
  if not weak.is_empty() {
    runs.push(Run { text: "weak (!): " + weak.map(letter => letter.capital()).join(" ") })
  }

  if not runs.is_empty() { ui.styled_text(runs) }
}

fn chart(letters: [Letter], weak: [Letter]) {
  ui.with_size(height: :fit, (columns, _) => {
    for row in letters.chunks(max(columns / chart_cell_width, 1)) {
      ui.styled_text(
        row.flat_map(letter => chart_cell(letter, weak.has(letter))),
        wraps: false,
        align: :center,
      )
    }
  })
}

fn chart_cell(letter: Letter, is_weak: Bool) -> List<Run> {
  title = letter.capital() + if is_weak { "! " } else { " " }
  [
    Run { text: title, style: if is_weak { warning } else { Style { bold: true } } },
    Run { text: letter.pattern().pad_end(chart_cell_width - title.size) },
  ]
}
