// What a score does to a learner's progress. None of this is run. The numbers are written out, and
// not shared with the code, so that a slip in one doesn't change both.
part of progress

// All the stars so far, counting four for each letter before the newest.
pub spec fn stars_earned(state: Progress) -> Int { 4 * (state.letters - 1) + state.stars }

// A star takes nine in ten, with the newest letter never fumbled, until Z has its four.
spec fn earns_star(state: Progress, score: Score) -> Bool {
  is_good(score)
    and stars_earned(state) < 4 * 26
    and every letter in score.fumbled { Int(letter) != state.letters - 1 }
}

spec fn is_good(score: Score) -> Bool { 10 * score.right >= 9 * score.out_of }

// A letter's second star shortens the pause, and so does each good copy once Z has its four.
spec fn next_pause(state: Progress, score: Score) -> Int {
  if 10 * score.right < 6 * score.out_of { return min(state.pause + 1, 12) }

  is_second_star = earns_star(state, score) and state.stars == 1
  is_past_z = is_good(score) and stars_earned(state) == 4 * 26
  if is_second_star or is_past_z { max(state.pause - 1, 3) } else { state.pause }
}

// Every fourth star brings a letter, until there are none left.
pub spec fn follows_from(before: Progress, score: Score, after: Progress) -> Bool {
  stars = stars_earned(before) + if earns_star(before, score) { 1 } else { 0 }
  stars_earned(after) == stars
    and after.letters == min(stars / 4 + 1, 26)
    and after.pause == next_pause(before, score)
}

// The learner is told what really changed.
pub spec fn is_reported(before: Progress, change: Change, after: Progress) -> Bool {
  gained = stars_earned(after) - stars_earned(before)
  is_as_hard = after.letters == before.letters and after.pause == before.pause
  match change {
    :steady => gained == 0 and is_as_hard
    :star => gained == 1 and is_as_hard and after.stars < 4
    :shorter_pause => after.pause == before.pause - 1
    :longer_pause => after.pause == before.pause + 1
    :new_letter(letter) => after.letters == before.letters + 1 and Int(letter) == before.letters
    :alphabet_done => gained == 1 and stars_earned(after) == 4 * 26
  }
}
