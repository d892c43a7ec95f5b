// All that a scout gets back when they return.
import json { Json }
import ./lamp { Pause, ShortFlash }
import ./progress { LetterCount, Progress }
import ./record { Record }

// A logbook that's read is tested against these claims and those of its fields' types, which is how
// impossible values are refused.
pub type Logbook {
  pub readonly progress: Progress,
  pub readonly short_flash: ShortFlash,
  pub readonly owes_blink: Bool,  // The newest letter hasn't yet been blinked to its end.
  pub readonly record: Record,
}
  claim @record.is_within(@progress.letters) and @progress.stars <= @record.copies
  claim if @owes_blink { @progress.letters > 3 and @progress.stars == 0 }

pub Logbook is Json { is_saved = true }

// Whatever is saved can be read back, with nothing lost.
claim every book: Logbook {
  (json.decode_saved<Logbook>(json.encode(book)) == book) catch _ { false }
}

pub fn Logbook.new(
  take progress: Progress,
  short_flash: ShortFlash,
  owes_blink: Bool,
  take record: Record,
) -> Logbook {
  proved require record.is_within(progress.letters) and progress.stars <= record.copies
  proved require if owes_blink { progress.letters > 3 and progress.stars == 0 }

  Logbook { progress, short_flash, owes_blink, record }
}

// For a learner who starts from the options.
pub fn Logbook.blank(letters: LetterCount, pause: Pause, short_flash: ShortFlash) -> Logbook {
  // Their last run may have ended between earning a letter and seeing it blinked.
  claim result.owes_blink == (letters > 3)
  claim result.progress == Progress.new(letters, pause) and result.short_flash == short_flash

  Logbook.new(
    Progress.new(letters, pause),
    short_flash,
    letters > progress.first_letters,
    Record.new(),
  )
}

// Replaces whichever of the two are given.
pub fn Logbook.set_timing(edit self, pause: Pause?, short_flash: ShortFlash?) {
  claim @progress.pause == (pause else old @progress.pause)
  claim @short_flash == (short_flash else old @short_flash)
  claim @progress.letters == old @progress.letters and @progress.stars == old @progress.stars
  claim @record == old @record and @owes_blink == old @owes_blink

  if pause is some(given) { @progress.set_pause(given) }
  if short_flash is some(given) { @short_flash = given }
}
