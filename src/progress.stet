// How far the learner has come: which letters they know, and how long a pause they need.
part progress_rules

import json { Json }
import ./lamp { Pause }
import ./morse { Letter }

pub type LetterCount = Int where first_letters <= it <= all_letters
type Stars = Int where 0 <= it <= stars_per_letter

pub const first_letters = 3
pub const all_letters = 26
pub const stars_per_letter = 4
const stars_for_shorter_pause = 2

// How one copy went. `out_of` counts the letters that were sent and the extra keys, so that typing
// everything doesn't pay. `fumbled` has the letters that weren't marked right.
pub data Score { right: Size, out_of: Size, fumbled: List<Letter> }

pub type Change = steady | star | shorter_pause | longer_pause | new_letter(Letter) | alphabet_done

pub type Progress {
  pub readonly letters: LetterCount,
  pub readonly pause: Pause,
  pub readonly stars: Stars,  // Earned since the newest letter was introduced.
  shaky: List<Letter>,        // Fumbled in the last copy.
}
  claim every letter in @shaky { Int(letter) < @letters }
  claim if @stars == stars_per_letter { @letters == all_letters }

// The fields have no defaults, so that a logbook which lacks one is refused.
pub Progress is Json

pub fn Progress.new(letters: LetterCount, pause: Pause) -> Progress {
  claim result.letters == letters and result.pause == pause and result.stars == 0

  Progress { letters, pause, stars: 0, shaky: [] }
}

pub fn Progress.set_pause(edit self, pause: Pause) { @pause = pause }

pub fn Progress.known(self) -> List<Letter> {
  claim every letter: Letter { result.has(letter) == (Int(letter) < @letters) }

  Letter.all[..@letters]
}

pub fn Progress.newest(self) -> Letter {
  claim Int(result) == @letters - 1

  Letter.all[@letters - 1]
}

// In the last copy. Saved logbooks call these `shaky`.
pub fn Progress.fumbled(self) -> [Letter] { @shaky }

// Any other letter's last star brings a new letter, and the stars start again.
pub fn Progress.has_learned_all(self) -> Bool { @stars == stars_per_letter }

pub fn Progress.apply_score(edit self, score: Score) -> Change {
  require score.fumbled.all(letter => Int(letter) < @letters)

  claim follows_from(old self, score, self)
  claim is_reported(old self, result, self)
  claim @shaky == score.fumbled

  @shaky = score.fumbled
  if 10 * score.right < 6 * score.out_of and @pause < lamp.longest_pause {
    @pause += 1
    return :longer_pause
  }

  if 10 * score.right < 9 * score.out_of { return :steady }
  if @has_learned_all() {
    return if @shorten_pause() { :shorter_pause } else { :steady }
  }

  if score.fumbled.has(@newest()) { return :steady }

  @stars += 1
  if @stars == stars_for_shorter_pause and @shorten_pause() { return :shorter_pause }
  if @stars < stars_per_letter { return :star }
  if @letters == all_letters { return :alphabet_done }

  @letters += 1
  @stars = 0
  :new_letter(@newest())
}

// Returns false if the pause is already as short as it goes.
fn Progress.shorten_pause(edit self) -> Bool {
  if @pause == lamp.shortest_pause { return false }
  @pause -= 1
  true
}
