// What the screen shows, and what each key does.
import extra/term_ui as ui
import extra/tui { Run, Style }
import ./app { App }
import ./morse { Letter }
import ./playback { Playback }
import ./scene

const chart_cell_width = 11

// This runs again after every key or timer, so the state only changes inside a handler.
pub fn show(edit app: App) {
  ui.column(height: :fill, padding: (1, 0), () => {
    ui.label("Flashlight Between the Tents", style: Style { bold: true })
    study_screen(edit app)
    ui.key_help()
  })

  if app.playback is some(playing) and is_lamp_due(playing) { app.tick(ui.elapsed()) }
}

fn is_lamp_due(playing: Playback) -> Bool {
  wait = playing.next_wait() else return false
  ui.after("lamp {playing.started} {playing.shown}", wait)
}

fn study_screen(edit app: App) {
  lamp_with_caption(app.playback)
  chart(app.known)
  ui.text("Press one of these letters to see it blinked.", align: :center)

  on_letter(letter => app.demonstrate(letter, ui.elapsed()))
  if ui.is_pressed(:escape, help: "quit") { ui.quit() }
}

fn on_letter(handle: fn(Letter)) {
  ui.on_event(event => {
    :key(:char(char), :plain) = event else return false
    handle(Letter.from_char(char) else return false)
    true
  })
}

fn night_scene(playback: Playback?) {
  is_lit = playback is some(playing) and playing.is_lit()
  ui.canvas((edit frame) => scene.draw(edit frame, is_lit))
}

// Spells out each letter below the lamp, as it's blinked.
fn lamp_with_caption(playback: Playback?) {
  night_scene(playback)
  begun = if playback is some(playing) { playing.letters_begun() } else { [] }
  ui.label(
    if begun.last() is some(sent) {
      "{sent.letter.capital()}  {sent.letter.pattern()}"
    } else {
      " "
    },
    style: Style { color: :yellow, bold: true },
    align: :center,
  )
}

fn chart(letters: [Letter]) {
  ui.with_size(height: :fit, (columns, _) => {
    for row in letters.chunks(max(columns / chart_cell_width, 1)) {
      ui.styled_text(row.flat_map(letter => chart_cell(letter)), wraps: false, align: :center)
    }
  })
}

fn chart_cell(letter: Letter) -> List<Run> {
  [
    Run { text: "{letter.capital()} ", style: Style { bold: true } },
    Run { text: letter.pattern().pad_end(chart_cell_width - 2) },
  ]
}
