// When the lamp is lit. A message is scheduled in full before its first flash.
part lamp_rules

import ./morse { Flash, Letter }

// Times are in milliseconds, and count from the start of the transmission.
pub type Millis = Int

// The length of a short flash. A terminal can't be relied on to show one that's much shorter.
pub type ShortFlash = Int where 50 <= it <= 2000

// The dark between two letters, counted in short flashes. Morse code's own pause is three.
pub type Pause = Int where shortest_pause <= it <= longest_pause

pub const shortest_pause = 3
pub const longest_pause = 12

// At this length, the lamp flashes no more than twice a second.
pub const default_flash = 250

// Time to look up from the keyboard before the first flash.
const lead_in = 1000

pub data Timing { short_flash: ShortFlash, pause: Pause }

// A letter of a message.
pub data Symbol { letter: Letter, starts_word: Bool }

pub data Pulse { on: Millis, off: Millis }

// A letter of a message, with the times at which its flashes are scheduled. The other tent *sends*
// letters and messages, whereas a frame is *delivered* to the terminal.
pub data SentLetter {
  letter: Letter,
  starts_word: Bool,
  start: Millis,
  end: Millis,
  pulses: List<Pulse>,
}

pub type Transmission { pub readonly timing: Timing, pub readonly letters: List<SentLetter> }
  claim every sent in @letters { spells_its_letter(sent, @timing.short_flash) }
  claim if @letters.first() is some(first) { first.start == lead_in }
  claim every at in 1..@letters.size { follows_its_pause(@letters[at - 1], @letters[at], @timing) }

  // No letter crowds the one before it, so no pause is shorter than Morse code's own.
  claim every at in 1..@letters.size {
    @letters[at].start - @letters[at - 1].end >= @timing.pause * @timing.short_flash
  }

// The pulses are the letter's flashes, a long one is three times a short one, and the dark between
// them is as long as a short one.
spec fn spells_its_letter(sent: SentLetter, short: Int) -> Bool {
  flashes = sent.letter.flashes()
  pulses = sent.pulses
  pulses.size == flashes.size
    and pulses.size > 0
    and sent.start == pulses[0].on
    and sent.end == pulses[pulses.size - 1].off
    and (every at, pulse in pulses {
      pulse.off - pulse.on == if flashes[at] is :long { 3 * short } else { short }
    })
    and (every at in 1..pulses.size { pulses[at].on == pulses[at - 1].off + short })
}

// The dark before a letter is the pause. Before a word it's 7/3 of that, to the millisecond.
spec fn follows_its_pause(before: SentLetter, sent: SentLetter, timing: Timing) -> Bool {
  dark = sent.start - before.end
  pause = timing.pause * timing.short_flash
  if sent.starts_word { 3 * dark <= 7 * pause < 3 * (dark + 1) } else { dark == pause }
}

fn Timing.flash_length(self, flash: Flash) -> Millis {
  match flash {
    :short => @short_flash
    :long => 3 * @short_flash
  }
}

// Morse code's pauses between words and between letters are as 7 to 3.
fn Timing.pause_before(self, symbol: Symbol) -> Millis {
  between_letters = @pause * @short_flash
  if symbol.starts_word { between_letters * 7 / 3 } else { between_letters }
}

fn schedule_letter(symbol: Symbol, start: Millis, timing: Timing) -> SentLetter {
  claim spells_its_letter(result, timing.short_flash)
  claim result.letter == symbol.letter and result.starts_word == symbol.starts_word
  claim result.start == start

  flashes = symbol.letter.flashes()
  var pulses = List<Pulse>(), end = start
  for done, flash in flashes {
    invariant if done > 0 { pulses[0].on == start and pulses[done - 1].off == end }

    on = if pulses.is_empty() { start } else { end + timing.short_flash }
    end = on + timing.flash_length(flash)
    pulses.push(Pulse { on, off: end })
  }

  SentLetter { letter: symbol.letter, starts_word: symbol.starts_word, start, end, pulses }
}

pub fn Transmission.new(message: [Symbol], timing: Timing) -> Transmission {
  claim result.timing == timing and result.letters.size == message.size
  claim every at, sent in result.letters {
    sent.letter == message[at].letter and sent.starts_word == message[at].starts_word
  }

  var letters = List<SentLetter>()
  for symbol in message {
    start = if letters.last() is some(last) {
      last.end + timing.pause_before(symbol)
    } else {
      lead_in
    }

    letters.push(schedule_letter(symbol, start, timing))
  }

  Transmission { timing, letters }
}

pub fn Transmission.is_lit(self, time: Millis) -> Bool {
  claim result == is_flash_due(self, time)

  @letters.any(sent => sent.pulses.any(pulse => pulse.on <= time < pulse.off))
}

// Returns when the lamp next goes on or off, or none if the last flash is over.
pub fn Transmission.next_change(self, time: Millis) -> Millis? {
  claim match result {
    some(next) => is_next_change(self, time, next)
    none => is_over(self, time)
  }

  for at, sent in @letters {
    invariant every earlier in 0..at { @letters[earlier].end <= time }
    invariant every earlier in 0..at {
      every pulse in @letters[earlier].pulses { pulse.off <= time }
    }

    for index, pulse in sent.pulses {
      invariant every earlier in 0..index { sent.pulses[earlier].off <= time }

      proof stands_alone(self, at, index)
      prove every between in time..pulse.on { not is_flash_due(self, between) }
      prove every between in pulse.on..pulse.off { is_flash_due(self, between) }
      prove is_flash_due(self, pulse.on) and not is_flash_due(self, pulse.off)
      if time < pulse.on { return pulse.on }
      if time < pulse.off { return pulse.off }
    }
  }

  none
}

// Turns text such as "meet at ten" into a message. It's none unless it has only letters and spaces.
pub fn parse_message(text: Str) -> List<Symbol>? {
  var message = List<Symbol>()
  for word in text.words() {
    for at, char in word.char_list() {
      message.push(Symbol { letter: try Letter.from_char(char), starts_word: at == 0 })
    }
  }

  message
}
