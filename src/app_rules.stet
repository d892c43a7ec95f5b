// How a copy and the learner's progress go together. None of this is run.
part of app

spec fn has_only_known_letters(transmission: Transmission, state: Progress) -> Bool {
  every sent in transmission.letters { Int(sent.letter) < state.letters }
}

// The lamp has just blinked the newest letter by itself, to its end, on the screen that has the
// chart.
spec fn has_blinked_newest(state: App) -> Bool {
  playing = state.playback else return false
  state.stage is :studying
    and playing.transmission.letters is [only]
    and Int(only.letter) == state.progress.letters - 1
    and lamp.is_over(playing.transmission, playing.delivered)
}

// A message or a new letter is being blinked, and its first undelivered change is overdue.
spec fn is_too_late(state: App, now: Duration) -> Bool {
  playing = state.playback else return false
  (state.stage is :copying(_, _) or state.is_blinking_new_letter()) and playing.is_overdue(now)
}

// The lamp has stopped. A message is held up, and a new letter's blink is still owed.
spec fn is_dropped(before: App, after: App) -> Bool {
  after.playback is none
    and after.owes_blink == before.owes_blink
    and if before.stage is :copying(_, _) { after.stage is :held_up }
}

spec fn is_same_copy(before: App, after: App) -> Bool {
  after.stage == before.stage
    and before.playback is some(earlier)
    and after.playback is some(later)
    and later.transmission == earlier.transmission
    and later.started == earlier.started
}

// The message had ended. The keys that were typed have been marked against it, and that has
// counted unless it was a drill.
spec fn has_marked_copy(before: App, after: App) -> Bool {
  before.stage is :copying(kind, keys)
    and before.playback is some(playing)
    and lamp.is_over(playing.transmission, playing.delivered)
    and after.stage is :reviewing(marked, change)
    and marked.transmission == playing.transmission
    and marked.keys == keys
    and match kind {
      :ordinary => change is some(reported) and has_counted(before, marked, reported, after)
      :drill =>
        change is none and after.progress == before.progress and after.record == before.record
    }
}

// The copy's score and tries have been recorded.
spec fn has_counted(before: App, marked: Review, change: Change, after: App) -> Bool {
  record.has_added(before.record, marked, after.record)
    and progress.is_reported(before.progress, change, after.progress)
    and any score: progress.Score {
      review.is_score_of(marked, score)
        and progress.follows_from(before.progress, score, after.progress)
    }
}

// There's a new star, a new letter or a shorter pause.
spec fn has_moved_on(before: Progress, after: Progress) -> Bool {
  after.stars > before.stars or after.letters > before.letters or after.pause < before.pause
}

// The keys copy nine in ten of the letters that were sent, and they aren't buried in wrong keys.
spec fn is_good_copy(state: App) -> Bool {
  :copying(_, keys) = state.stage else return false
  playing = state.playback else return false
  copied = review.letters_copied(playing.transmission, keys)
  copied > 0
    and 10 * copied >= 9 * playing.transmission.letters.size
    and 9 * (keys.size - copied) <= 2 * copied
}

// The message has ended, and there's the right key for each letter and no other.
spec fn is_perfect_copy(state: App) -> Bool {
  :copying(_, keys) = state.stage else return false
  playing = state.playback else return false
  lamp.is_over(playing.transmission, playing.delivered)
    and marking.is_perfect(playing.transmission.letters, keys)
}

// No blink is owed, the mix-up has come twice, and all of its letters have been introduced.
spec fn may_drill(state: App, mix_up: MixUp) -> Bool {
  not state.owes_blink
    and record.times_made(state.record, mix_up) >= 2
    and (every letter in mix_up.sent { Int(letter) < state.progress.letters })
    and (every letter in mix_up.typed { Int(letter) < state.progress.letters })
}

spec fn is_drill_of(mix_up: MixUp, transmission: Transmission) -> Bool {
  any words: List<List<Symbol>> {
    compose.are_drill_words(words, mix_up) and carries(transmission, words.flatten())
  }
}

spec fn carries(transmission: Transmission, message: [Symbol]) -> Bool {
  transmission.letters.size == message.size and every at, sent in transmission.letters {
    sent.letter == message[at].letter and sent.starts_word == message[at].starts_word
  }
}
