// What it means for the lamp to follow its schedule, and what a learner then sees. None of this is
// run.
part of lamp

pub spec fn is_flash_due(transmission: Transmission, time: Int) -> Bool {
  any sent in transmission.letters {
    any pulse in sent.pulses { pulse.on <= time < pulse.off }
  }
}

// The lamp stays as it is from `time` until `next`, and then changes.
pub spec fn is_next_change(transmission: Transmission, time: Int, next: Int) -> Bool {
  is_lit = is_flash_due(transmission, time)
  next > time
    and is_flash_due(transmission, next) != is_lit
    and every between in time..next { is_flash_due(transmission, between) == is_lit }
}

pub spec fn is_over(transmission: Transmission, time: Int) -> Bool {
  every sent in transmission.letters { sent.end <= time }
}

// A flash can be told from those around it. The lamp is lit for one short flash's time, or three
// for a long one, and is dark for at least one on each side.
pub proof fn each_flash_shows(transmission: Transmission, at: Int, index: Int, time: Millis) {
  require 0 <= at < transmission.letters.size
  require 0 <= index < transmission.letters[at].pulses.size

  spec sent = transmission.letters[at]
  spec short = transmission.timing.short_flash
  spec on = sent.pulses[index].on
  spec off = on + if sent.letter.flashes()[index] is :long { 3 * short } else { short }
  claim if on - short <= time < off + short { transmission.is_lit(time) == (on <= time < off) }

  stands_alone(transmission, at, index)
}

// Every other pulse is at least a short flash before this one, or a short flash after it.
proof fn stands_alone(transmission: Transmission, at: Int, index: Int) {
  require 0 <= at < transmission.letters.size
  require 0 <= index < transmission.letters[at].pulses.size

  spec pulse = transmission.letters[at].pulses[index]
  spec short = transmission.timing.short_flash
  claim every other_at, sent in transmission.letters {
    every other_index, other in sent.pulses {
      (if other_at < at or (other_at == at and other_index < index) {
        other.off + short <= pulse.on
      })
        and if other_at > at or (other_at == at and other_index > index) {
          pulse.off + short <= other.on
        }
    }
  }

  prove every other_at in 0..at {
    transmission.letters[other_at].end + short <= transmission.letters[at].start
  } by {
    letters_in_order(transmission, other_at, at)
  }

  prove every other_at in at + 1..transmission.letters.size {
    transmission.letters[at].end + short <= transmission.letters[other_at].start
  } by {
    letters_in_order(transmission, at, other_at)
  }

  prove every sent in transmission.letters { is_in_order(sent, short) } by {
    pulses_in_order(sent, short)
  }
}

spec fn is_in_order(sent: SentLetter, short: Int) -> Bool {
  sent.start < sent.end and every index, pulse in sent.pulses {
    sent.start <= pulse.on
      and pulse.off <= sent.end
      and every earlier in 0..index { sent.pulses[earlier].off + short <= pulse.on }
  }
}

proof fn pulses_in_order(sent: SentLetter, short: Int) {
  require spells_its_letter(sent, short) and short > 0
  claim is_in_order(sent, short)
}

proof fn letters_in_order(transmission: Transmission, earlier: Int, later: Int) {
  require 0 <= earlier < later < transmission.letters.size
  claim transmission.letters[earlier].end + transmission.timing.short_flash
    <= transmission.letters[later].start

  pulses_in_order(transmission.letters[later - 1], transmission.timing.short_flash)
  if earlier + 1 < later { letters_in_order(transmission, earlier, later - 1) }
}
