// The other tent at night, with the lamp in its doorway.
import extra/tui { Frame, Style }

const height = 11
const width = 68

const night: tui.Color = :numbered(16)

const stars = [
  `     .          *                          .            .       *   `,
  `           .             .                       *                  `,
  `  *                 .                                        .      `,
]

const trees = [
  `                                                            /\      `,
  `   /\                                                      /  \     `,
  `  /  \                                                     /  \     `,
  `  /  \   /\                                               /    \    `,
  ` /    \ /  \                                              /    \    `,
  `/______\/__\                                             /______\   `,
  `   ||    ||                                                 ||      `,
  `,,.,.,,,,.,,,,,.,,.,,,.,,,,.,,.,,,,.,,,.,,.,,,,.,,,.,,,,.,,,,.,,,.,,`,
]

const lamp = ["  ▄████████▄  ", "██████████████", "██████████████", "  ▀████████▀  "]
const lamp_row = 6
const tent_rows = 10

// The scene is centered on the lamp if it doesn't fit, so a small terminal loses only scenery.
pub fn draw(edit frame: Frame, is_lit: Bool) {
  for row in 0..frame.rows { frame.put(0, row, " ".repeat(frame.columns), ink(:usual)) }

  center = frame.columns / 2
  top = if frame.rows >= height {
    (frame.rows - height) / 2
  } else {
    (frame.rows - lamp.size) / 2 - lamp_row
  }

  put_lines(edit frame, center - width / 2, top, stars, ink(:numbered(242)))
  put_lines(edit frame, center - width / 2, top + stars.size, trees, ink(:numbered(22)))
  for row in 0..tent_rows {
    frame.put(center - 2 * row - 2, top + row, "▄▀", ink(:numbered(94)))
    frame.put(center + 2 * row, top + row, "▀▄", ink(:numbered(94)))
  }

  if is_lit {
    put_lines(edit frame, center - 7, top + lamp_row, lamp, ink(:numbered(230)))
  } else {
    frame.put(center - 1, top + lamp_row + 1, "()", ink(:numbered(238)))
  }
}

fn ink(color: tui.Color) -> Style { Style { color, background: night } }

fn put_lines(edit frame: Frame, column: Int, top: Int, lines: [Str], style: Style) {
  for row, line in lines { frame.put(column, top + row, line, style) }
}
