// What the screen shows, and what each key does.
import extra/term_ui as ui
import extra/tui { Run, Style }
import ./app { App }
import ./morse { Letter }

const chart_cell_width = 11

// This runs again after every key or timer, so the state only changes inside a handler.
pub fn show(edit app: App) {
  ui.column(height: :fill, padding: (1, 0), () => {
    ui.label("Flashlight Between the Tents", style: Style { bold: true })
    chart(app.known)
    ui.spacer()
    ui.key_help()
  })

  if ui.is_pressed(:escape, help: "quit") { ui.quit() }
}

fn chart(letters: [Letter]) {
  ui.with_size(height: :fit, (columns, _) => {
    for row in letters.chunks(max(columns / chart_cell_width, 1)) {
      ui.styled_text(row.flat_map(letter => chart_cell(letter)), wraps: false, align: :center)
    }
  })
}

fn chart_cell(letter: Letter) -> List<Run> {
  [
    Run { text: "{letter.capital()} ", style: Style { bold: true } },
    Run { text: letter.pattern().pad_end(chart_cell_width - 2) },
  ]
}
