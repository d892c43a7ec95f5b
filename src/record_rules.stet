// What counts as a try, and as a weak letter. None of this is run. The numbers are written out, and
// not shared with the code, so that a slip in one doesn't change both.
part of record

// This letter's tries among the first `count` that were sent. A try is wrong unless it's marked
// right.
spec fn tries_among(marked: Review, letter: Letter, count: Int) -> [Try] {
  claim result.is_empty() or any sent in marked.transmission.letters { sent.letter == letter }

  if count <= 0 { return [] }

  earlier = tries_among(marked, letter, count - 1)
  if marked.transmission.letters.get(count - 1)?.letter != letter { return earlier }

  is_right = any mark in marked.marks { mark.verdict is :right and mark.letter == count - 1 }
  earlier + [if is_right { Try.right } else { Try.wrong }]
}

// The copy has been counted, and each letter has its last ten tries.
pub spec fn has_added(before: Record, marked: Review, after: Record) -> Bool {
  after.copies == before.copies + 1 and every letter: Letter {
    after.tries_of(letter) == latest_tries(before, marked, letter)
  }
}

spec fn latest_tries(before: Record, marked: Review, letter: Letter) -> [Try] {
  all = before.tries_of(letter) + tries_among(marked, letter, marked.transmission.letters.size)
  all[max(all.size - 10, 0)..]
}

spec fn is_sent_within(marked: Review, letters: Int) -> Bool {
  every sent in marked.transmission.letters { Int(sent.letter) < letters }
}

spec fn was_sent(marked: Review, mix_up: MixUp) -> Bool {
  every letter in mix_up.sent {
    any sent in marked.transmission.letters { sent.letter == letter }
  }
}

spec fn wrong_tries(state: Record, letter: Letter) -> Int {
  state.tries_of(letter).count(outcome => outcome is :wrong)
}

pub spec fn is_weak(state: Record, letter: Letter) -> Bool { wrong_tries(state, letter) >= 3 }

// The weaker of two letters has more wrong tries, or as many and was taught first.
pub spec fn is_as_weak(state: Record, letter: Letter, other: Letter) -> Bool {
  lead = wrong_tries(state, letter) - wrong_tries(state, other)
  lead > 0 or (lead == 0 and Int(letter) <= Int(other))
}

// How often it came in the latest copies.
pub spec fn times_made(state: Record, mix_up: MixUp) -> Int { times_in(state.mix_ups, mix_up) }

spec fn times_in(copies: [List<MixUp>], mix_up: MixUp) -> Int {
  copies.sum(made => made.count(other => other == mix_up))
}
