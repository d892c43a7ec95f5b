// Shows a marked copy beside what was sent, and explains each mistake.
import extra/term_ui as ui
import extra/tui { Run, Style }
import ./marking { Mark }
import ./morse { Letter }
import ./review { Review }
import ./slip { Slip }

const muted = Style { dim: true }
const good = Style { color: :green, bold: true }
const bad = Style { color: :red, bold: true }
const at_fault = Style { color: :red, bold: true, reverse: true }

const row_titles = ["sent", "", "you", "", ""]
const title_width = 4
const letter_gap = 2
const word_gap = 5
const ordinals = ["first", "second", "third", "fourth"]

// One mark on the screen, with an entry for each of `row_titles`.
data Column { rows: [List<Run>; 5], width: Size, gap: Size }

pub fn show(marked: Review, columns: Size) {
  ui.text(summary(marked))
  ui.label(" ")

  var line = List<Column>(), used = title_width, mistakes = List<Text>()
  for mark in marked.marks {
    if explain(marked, mark) is some(explanation) { mistakes.push(explanation) }

    column = column_for(marked, mark, mistakes.size)
    if used + column.gap + column.width > columns and not line.is_empty() {
      show_line(line)
      (line, used) = ([], title_width)
    }

    used += column.gap + column.width
    line.push(column)
  }

  show_line(line)
  for at, explanation in mistakes {
    ui.styled_text([Run { text: "{at + 1} ", style: bad }, Run { text: explanation }])
  }
}

fn summary(marked: Review) -> Text {
  score = marked.score()
  sent = marked.transmission.letters.size
  var copied = "You copied {score.right} of {sent} letters"
  if score.out_of > sent {
    copied.add(" with {(score.out_of - sent).with_noun("extra key", "extra keys")}")
  }

  match marking.usual_lag(marked.transmission.letters, marked.keys, marked.marks) {
    some(lag) if lag >= 100 =>
      "{copied}, about {(F64(lag) / 1000.0).to_fixed(1)} s behind the lamp."
    else => "{copied}."
  }
}

fn show_line(line: [Column]) {
  for row, title in row_titles {
    var runs: List<Run> = [Run { text: title.pad_end(title_width), style: muted }]
    for at, column in line {
      runs.push(Run { text: " ".repeat(if at == 0 { letter_gap } else { column.gap }) })
      runs.extend(column.rows[row])
      runs.push(Run { text: " ".repeat(column.width - tui.row_width(column.rows[row])) })
    }

    ui.styled_text(runs, wraps: false)
  }

  ui.label(" ")
}

// A mistake is labeled with `number`, and the flashes that went wrong are highlighted.
fn column_for(marked: Review, mark: Mark, number: Size) -> Column {
  sent = marked.sent_for(mark)
  sent_letters = marked.letters_for(mark)
  typed = marked.typed_for(mark)
  (sent_faults, typed_faults) = faulty_flashes(marked, mark)
  style = if mark.verdict is :right { good } else { bad }
  rows: [List<Run>; 5] = [
    names(sent_letters, Style { bold: true }),
    patterns(sent_letters, sent_faults),
    names(typed, style),
    if mark.verdict is :right { [] } else { patterns(typed, typed_faults) },
    [Run { text: if mark.verdict is :right { "✓" } else { "✗{number}" }, style }],
  ]

  var width = 0
  for row in rows { width = max(width, tui.row_width(row)) }
  starts_word = sent.first() is some(first) and first.starts_word
  Column { rows, width, gap: if starts_word { word_gap } else { letter_gap } }
}

// Returns the positions of the flashes to highlight in the sent letter, and in the typed one.
fn faulty_flashes(marked: Review, mark: Mark) -> (List<Size>, List<Size>) {
  if mark.verdict is :missed { return ([0, 1, 2, 3], []) }
  if mark.verdict is not :misread { return ([], []) }

  match slip.diagnose(marked.sent_for(mark)[0].letter, marked.typed_for(mark)[0]) {
    :lost(positions) => (positions, [])
    :added(positions) => ([], positions)
    :misjudged(positions) => (positions, positions)
    :reversed | :unrelated => ([], [])
  }
}

// Each name is above the start of its pattern.
fn names(letters: [Letter], style: Style) -> List<Run> {
  padded = letters.map(letter => letter.capital().pad_end(letter.pattern().char_count()))
  [Run { text: padded.join("   "), style }]
}

fn patterns(letters: [Letter], faults: [Size]) -> List<Run> {
  var runs = List<Run>()
  for letter in letters {
    if not runs.is_empty() { runs.push(Run { text: " | ", style: bad }) }
    for at, flash in letter.flashes() {
      if at > 0 { runs.push(Run { text: " " }) }
      runs.push(Run { text: flash.symbol, style: if faults.has(at) { at_fault } else { Style {} } })
    }
  }

  runs
}

// Returns none for a letter that's right.
fn explain(marked: Review, mark: Mark) -> Text? {
  sent = marked.letters_for(mark)
  typed = marked.typed_for(mark)
  reading = "you read {listed(sent)} as {listed(typed)}"
  match mark.verdict {
    :right => none
    :misread => explain_slip(slip.diagnose(sent[0], typed[0]), sent[0], typed[0], reading)
    :run_together => "Run together: {reading}. You saw every flash, but not the pause."
    :split => "Split: {reading}. That dark was too short to end a letter."
    :extra => "Extra: {listed(typed)} doesn't go with any letter that had been sent."
    :missed => "Missed: you typed nothing for {listed(sent)}."
  }
}

fn explain_slip(kind: Slip, sent: Letter, typed: Letter, reading: Str) -> Text {
  match kind {
    :lost(positions) => "Miscounted: {reading}, and lost its {described(sent, positions)}."
    :added(positions) =>
      "Miscounted: {reading}, but {typed.capital()}'s {described(typed, positions)} never came."
    :misjudged(positions) =>
      "Wrong length: {reading}, and misjudged its {described(sent, positions)}."
    :reversed => "Backwards: {reading}, which has the same flashes in reverse."
    :unrelated => "Misread: {reading}, which looks quite different."
  }
}

fn listed(letters: [Letter]) -> Text { letters.map(letter => letter.capital()).join(" and ") }

// Such as "second flash (long)", or "first and third flashes".
fn described(letter: Letter, positions: [Size]) -> Text {
  last = positions[positions.size - 1]
  if positions.size == 1 {
    return "{ordinals[last]} flash ({letter.flashes()[last].name})"
  }

  others = positions[..positions.size - 1].map(at => ordinals[at]).join(", ")
  "{others} and {ordinals[last]} flashes"
}
