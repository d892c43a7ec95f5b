// The state of the trainer, and what the learner can do to it. It knows nothing about the screen,
// and the caller says what time it is.
part app_rules

import random { Rng }
import ./compose
import ./lamp { ShortFlash, Symbol, Timing, Transmission }
import ./logbook { Logbook }
import ./marking { Keypress }
import ./morse { Letter }
import ./playback { Playback }
import ./progress { Change, Progress }
import ./record { MixUp, Record }
import ./review { Review }

// A drill has only two answers, so it's too easy to count.
pub type MessageKind = ordinary | drill

pub type Stage =
  | studying  // Looking at the chart, and having letters blinked.
  | held_up   // Being told that a message couldn't be shown on time.
  | copying(MessageKind, List<Keypress>)
  | reviewing(Review, Change?)  // A drill has no change.

pub type App {
  pub readonly progress: Progress,
  pub readonly record: Record,
  pub readonly stage: Stage = :studying,
  pub readonly playback: Playback? = none,
  pub readonly owes_blink: Bool,  // The newest letter hasn't yet been blinked to its end.
  short_flash: ShortFlash,
  rng: Rng,
}
  // The lamp only ever blinks letters that have been introduced.
  claim if @playback is some(playing) { has_only_known_letters(playing.transmission, @progress) }
  claim if @stage is :reviewing(marked, _) {
    has_only_known_letters(marked.transmission, @progress)
  }

  // The logbook never has values that would be refused as impossible.
  claim @record.is_within(@progress.letters) and @progress.stars <= @record.copies
  claim if @owes_blink { @progress.letters > 3 and @progress.stars == 0 }

  // What's being copied is never empty, and is sent at the learner's own speed and pause.
  claim if @stage is :copying(_, _) {
    @playback is some(playing)
      and playing.transmission.letters.size > 0
      and playing.transmission.timing
        == Timing { short_flash: @short_flash, pause: @progress.pause }
  }

  // Only typing and erasing change a copy, and nothing swaps the message that it's a copy of.
  claim every method except [play, go_on, send_drill, type_letter, erase_letter] {
    if @stage is :copying(_, _) { is_same_copy(old self, self) }
  }

  // Only note_delivered, which looks at the time, takes a change as delivered. Anything else that's
  // played starts from the beginning.
  claim every method except [note_delivered] {
    if @playback is some(playing) and playing.delivered != 0 {
      old @playback is some(before)
        and playing.transmission == before.transmission
        and playing.started == before.started
        and playing.delivered == before.delivered
    }
  }

  // A learner who's told that a message doesn't count may still be typing it. The notice stays
  // until they choose to leave it.
  claim every method except [study, go_on] {
    if old @stage is :held_up { @stage is :held_up }
  }

  // Whatever the learner does, only a finished copy counts, and only a good one makes things
  // harder.
  claim every method {
    (@progress == old @progress and @record == old @record) or has_marked_copy(old self, self)
  }
  claim every method {
    if has_moved_on(old @progress, @progress) { is_good_copy(old self) }
  }

  // However well or badly a drill is copied, nothing in the logbook changes.
  claim every method {
    if old @stage is :copying(:drill, _) {
      @progress == old @progress
        and @record == old @record
        and @owes_blink == old @owes_blink
        and @short_flash == old @short_flash
    }
  }

  // No message is sent between earning a letter and seeing it blinked.
  claim if @owes_blink { @stage is :studying | :reviewing(_, _) }
  claim every method {
    if @progress.letters > old @progress.letters { @owes_blink }
  }
  claim every method {
    if old @owes_blink {
      @progress.letters == old @progress.letters and (@owes_blink or has_blinked_newest(self))
    }
  }

pub fn App.new(book: Logbook, seed: u64) -> App {
  // Coming back loses nothing, and skips no blink.
  claim result.progress == book.progress and result.record == book.record
  claim result.short_flash == book.short_flash and result.playback is none
  claim result.owes_blink == book.owes_blink

  App {
    progress: book.progress,
    record: book.record,
    owes_blink: book.owes_blink,
    short_flash: book.short_flash,
    rng: random.new(seed),
  }
}

pub fn App.logbook(self) -> Logbook {
  claim result.progress == @progress and result.record == @record
  claim result.short_flash == @short_flash and result.owes_blink == @owes_blink

  Logbook.new(@progress, @short_flash, @owes_blink, @record)
}

fn App.play(edit self, message: [Symbol], now: Duration) {
  proved require message.size > 0
  proved require every symbol in message { Int(symbol.letter) < @progress.letters }

  timing = Timing { short_flash: @short_flash, pause: @progress.pause }
  @playback = Playback.new(Transmission.new(message, timing), now)
}

// Call this when the lamp is due to change.
pub fn App.tick(edit self, now: Duration) {
  claim @owes_blink == old @owes_blink
  claim if old @playback is some(playing) {
    if is_too_late(old self, now) {
      is_dropped(old self, self)
    } else {
      @stage == old @stage
        and @playback is some(moved)
        and moved.transmission == playing.transmission
        and moved.started == playing.started
        and moved.position == (now - playing.started).ms()
        and moved.delivered == playing.delivered
    }
  }

  if @playback is some(playing) and playing.is_overdue(now) { @hold_up() }
  if edit @playback is some(playing) { playing.advance(now) }
}

// Call this when the lamp, as the last tick left it, has been delivered to the terminal.
pub fn App.note_delivered(edit self, now: Duration) {
  claim if old @playback is some(playing) {
    if is_too_late(old self, now) {
      is_dropped(old self, self)
    } else {
      @stage == old @stage
        and @playback is some(moved)
        and moved.transmission == playing.transmission
        and moved.started == playing.started
        and moved.position == playing.position
        and moved.delivered == playing.position
    }
  }

  if @playback is some(playing) and playing.is_overdue(now) { @hold_up() }
  if edit @playback is some(playing) { playing.note_delivered() }
  if @is_blinking_new_letter() and not @is_sending() { @owes_blink = false }
}

// Call this when the lamp can't keep to its schedule. The learner isn't marked on flashes that
// never showed, or taken to have seen a new letter by them.
pub fn App.hold_up(edit self) {
  if not @is_sending() { return }
  if @is_blinking_new_letter() { @playback = none }
  if @stage is :copying(_, _) {
    @stage = :held_up
    @playback = none
  }
}

// Whether the lamp is giving the blink that's owed.
pub fn App.is_blinking_new_letter(self) -> Bool {
  playing = @playback else return false
  [only] = playing.transmission.letters else return false
  @stage is :studying and @owes_blink and only.letter == @progress.newest()
}

pub fn App.is_sending(self) -> Bool { @playback is some(playing) and not playing.is_over() }

// Goes to the chart. A message that's being copied is dropped, and doesn't count.
pub fn App.study(edit self) {
  @stage = :studying
  @playback = none
}

// Blinks a letter, if it's one that has been introduced.
pub fn App.demonstrate(edit self, letter: Letter, now: Duration) {
  if @stage is :held_up or not @progress.known().has(letter) { return }
  @stage = :studying
  @play([Symbol { letter, starts_word: true }], now)
}

// Sends the next ordinary message, unless there's a new letter to show first.
pub fn App.go_on(edit self, now: Duration) {
  claim if not old @owes_blink {
    @stage == :copying(:ordinary, [])
  } else {
    @is_blinking_new_letter()
  }

  // A star is never earned without copying the newest letter.
  claim if not @progress.has_learned_all() {
    @playback is some(playing)
      and any sent in playing.transmission.letters { Int(sent.letter) == @progress.letters - 1 }
  }

  // Every message has the weak letter that most needs practice.
  claim every letter: Letter {
    if not old @owes_blink and compose.most_needs_practice(old @progress, old @record, letter) {
      @playback is some(playing)
        and any sent in playing.transmission.letters { sent.letter == letter }
    }
  }

  if @is_blinking_new_letter() { return }
  if @owes_blink { return @demonstrate(@progress.newest(), now) }

  @play(compose.ordinary(@progress, @record, edit @rng), now)
  @stage = :copying(:ordinary, [])
}

// A drill is a message, so it waits for a new letter's blink, and has only letters that have been
// introduced.
pub fn App.mix_up_to_drill(self) -> MixUp? {
  claim if result is some(chosen) { may_drill(self, chosen) }
  claim every other: MixUp {
    if may_drill(self, other) {
      result is some(chosen)
        and record.times_made(@record, chosen) >= record.times_made(@record, other)
    }
  }

  if @owes_blink { return none }
  @record.commonest_mix_up_among(@progress.known())
}

// Sends a drill, if there's a mix-up to drill, from the chart or a marked copy.
pub fn App.send_drill(edit self, now: Duration) {
  claim if old @stage is :studying | :reviewing(_, _)
      and (old self).mix_up_to_drill() is some(mix_up) {
    @stage == :copying(:drill, [])
      and @playback is some(playing)
      and is_drill_of(mix_up, playing.transmission)
  } else {
    self == old self
  }

  if @stage is :held_up | :copying(_, _) { return }
  mix_up = @mix_up_to_drill() else return

  @play(compose.drill(mix_up, edit @rng), now)
  @stage = :copying(:drill, [])
}

pub fn App.type_letter(edit self, letter: Letter, now: Duration) {
  claim @playback == old @playback
  claim if old @stage is :copying(kind, keys) and @playback is some(playing) {
    @stage is :copying(same, typed)
      and same == kind
      and typed == keys + [Keypress { letter, at: (now - playing.started).ms() }]
  }

  if edit @stage is :copying(_, keys) and @playback is some(playing) {
    keys.push(Keypress { letter, at: playing.time_at(now) })
  }
}

pub fn App.erase_letter(edit self) {
  claim @playback == old @playback
  claim if old @stage is :copying(kind, keys) {
    @stage is :copying(same, typed) and same == kind and typed == keys[..max(keys.size - 1, 0)]
  }

  if edit @stage is :copying(_, keys) { _ = keys.pop() }
}

// Marks the copy, once the last flash is over.
pub fn App.check_copy(edit self) {
  claim if old @stage is :copying(_, _) and not (old self).is_sending() {
    has_marked_copy(old self, self)
  }

  // A perfect copy of an ordinary message always earns a star, until there are none left to earn.
  claim if old @stage is :copying(:ordinary, _) and is_perfect_copy(old self) {
    progress.stars_earned(@progress) == min(progress.stars_earned(old @progress) + 1, 4 * 26)
  }

  :copying(kind, keys) = @stage else return
  playing = @playback else return
  if @is_sending() { return }

  marked = Review.new(playing.transmission, keys)
  @playback = none
  if kind is :drill {
    @stage = :reviewing(marked, none)
    return
  }

  // allow(slow-guard): It checks a message's dozen letters once.
  change = @progress.apply_score(marked.score())
  @record.add(marked)
  @stage = :reviewing(marked, change)
  if change is :new_letter(_) { @owes_blink = true }
}

// Blinks the message that was just marked again.
pub fn App.replay(edit self, now: Duration) {
  if @stage is :reviewing(marked, _) { @playback = Playback.new(marked.transmission, now) }
}

pub fn App.end_replay(edit self) {
  if @stage is :reviewing(_, _) { @playback = none }
}
