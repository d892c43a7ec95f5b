// What a learner has been getting wrong lately.
part record_rules

import json { Json }
import ./marking { Mark }
import ./morse { Letter }
import ./review { Review }
import ./slip

const tries_counted = 10
const wrong_when_weak = 3
const copies_counted = 20
const times_when_common = 2
const mix_ups_listed = 3

// One letter that was sent in a marked copy.
pub type Try = right | wrong

// Any mistake but a miss or an extra key.
pub data MixUp { sent: List<Letter>, typed: List<Letter> }

pub type Record {
  pub readonly copies: Size,
  tries: [List<Try>; 26],      // Each letter's latest, oldest first.
  mix_ups: List<List<MixUp>>,  // Those in each of the latest copies, oldest first.
}
  claim every latest in @tries { latest.size <= 10 and (latest.is_empty() or @copies > 0) }
  claim @mix_ups.size == min(@copies, 20)
  claim every made in @mix_ups {
    every mix_up in made { mix_up.is_possible() }
  }

pub Record is Json

pub fn Record.new() -> Record {
  claim result.copies == 0 and every letter: Letter { result.tries_of(letter).is_empty() }

  Record { copies: 0, tries: [List<Try>(); 26], mix_ups: [] }
}

pub fn Record.add(edit self, marked: Review) {
  claim has_added(old self, marked, self)
  claim every letters in 0..=26 {
    if (old self).is_within(letters) and is_sent_within(marked, letters) { @is_within(letters) }
  }

  @copies += 1
  @mix_ups.push(mix_ups_in(marked))
  if @mix_ups.size > copies_counted { _ = @mix_ups.remove(0) }

  for at, letter in Letter.all {
    edit latest = @tries[at]
    latest.append(tries_in(marked, letter))
    if latest.size > tries_counted { latest.remove_range(0, latest.size - tries_counted) }
  }
}

fn tries_in(marked: Review, letter: Letter) -> List<Try> {
  claim result == tries_among(marked, letter, marked.transmission.letters.size)

  var tries = List<Try>()
  for at, sent in marked.transmission.letters {
    if sent.letter != letter { continue }
    is_right = marked.marks.any(mark => mark.letter == at and mark.verdict is :right)
    tries.push(if is_right { :right } else { :wrong })
  }

  tries
}

fn mix_ups_in(marked: Review) -> List<MixUp> {
  claim every mix_up in result { mix_up.is_possible() and was_sent(marked, mix_up) }

  marked.marks
    .filter(mark => mark.verdict is :misread | :run_together | :split)
    .map(mark => mix_up_for(marked, mark))
}

fn mix_up_for(marked: Review, mark: Mark) -> MixUp {
  proved require marked.marks.has(mark) and mark.verdict is :misread | :run_together | :split
  claim result.is_possible() and was_sent(marked, result)

  MixUp { sent: marked.letters_for(mark), typed: marked.typed_for(mark) }
}

fn MixUp.is_possible(self) -> Bool {
  match (@sent[..], @typed[..]) {
    ([sent], [typed]) => sent != typed
    ([first, second], [whole]) | ([whole], [first, second]) => slip.is_joined(first, second, whole)
    else => false
  }
}

fn MixUp.is_among(self, known: [Letter]) -> Bool {
  @sent.all(letter => known.has(letter)) and @typed.all(letter => known.has(letter))
}

// Such as "TE as N".
pub fn MixUp.name(self) -> Text { "{spelled(@sent)} as {spelled(@typed)}" }

// Such as "TE/N".
pub fn MixUp.short_name(self) -> Text { "{spelled(@sent)}/{spelled(@typed)}" }

fn spelled(letters: [Letter]) -> Text { letters.map(letter => letter.capital()).join("") }

pub fn Record.tries_of(self, letter: Letter) -> [Try] { @tries[Int(letter)] }

pub fn Record.times_wrong(self, letter: Letter) -> Size {
  @tries_of(letter).count(outcome => outcome is :wrong)
}

// The weakest comes first.
pub fn Record.weak_letters(self) -> List<Letter> {
  claim every letter: Letter { result.has(letter) == is_weak(self, letter) }
  claim every later in 0..result.size {
    every earlier in 0..later { is_as_weak(self, result[earlier], result[later]) }
  }

  Letter.all
    .filter(letter => @times_wrong(letter) >= wrong_when_weak)
    .sorted_by(letter => (-@times_wrong(letter), Int(letter)))
}

// The mix-ups that the leader's report lists.
pub fn Record.common_mix_ups(self) -> List<(MixUp, Int)> {
  @repeated_mix_ups().first_items(mix_ups_listed)
}

// The commonest mix-up that has only these letters. A learner can type any letter, so it may not be
// the commonest of all.
pub fn Record.commonest_mix_up_among(self, known: [Letter]) -> MixUp? {
  claim if result is some(mix_up) {
    mix_up.is_possible() and mix_up.is_among(known) and times_made(self, mix_up) >= 2
  }

  claim every other: MixUp {
    if other.is_among(known) and times_made(self, other) >= 2 {
      result is some(mix_up) and times_made(self, mix_up) >= times_made(self, other)
    }
  }

  @repeated_mix_ups().first_where(((mix_up, _)) => mix_up.is_among(known))?.0
}

// The repeated mix-ups of the latest copies, with how often each came. The commonest comes first,
// and ties go alphabetically.
fn Record.repeated_mix_ups(self) -> List<(MixUp, Int)> {
  claim every counted in result { counted.0.is_possible() }
  claim every counted in result { counted.1 == times_made(self, counted.0) and counted.1 >= 2 }
  claim every mix_up: MixUp {
    if times_made(self, mix_up) >= 2 {
      any counted in result { counted.0 == mix_up }
    }
  }

  claim every later in 0..result.size {
    every earlier in 0..later { result[earlier].1 >= result[later].1 }
  }

  var counts = Map<MixUp, Int>()
  for at, made in @mix_ups {
    invariant every wanted: MixUp {
      (counts.get(wanted) else 0) == times_in(@mix_ups[..at], wanted)
    }

    // No list has over 2^56 items, so no count reaches the limit at which `increment` stops.
    invariant every wanted: MixUp { times_in(@mix_ups[..at], wanted) <= at * (1 << 56) }

    for done, mix_up in made {
      invariant every wanted: MixUp {
        (counts.get(wanted) else 0)
          == times_in(@mix_ups[..at], wanted) + made[..done].count(other => other == wanted)
      }

      counts.increment(mix_up)
    }
  }

  counts.retain((_, times) => times >= times_when_common)
  var common = counts.map((mix_up, times) => (mix_up, times))
  common.sort_by(((mix_up, times)) => (-times, spelled(mix_up.sent), spelled(mix_up.typed)))
  common
}

// Whether all that was sent is among this many of the first letters.
pub fn Record.is_within(self, letters: Int) -> Bool {
  Letter.all.all(letter => Int(letter) < letters or @tries_of(letter).is_empty())
    and @mix_ups.all(made => made.all(mix_up => mix_up.sent.all(letter => Int(letter) < letters)))
}
