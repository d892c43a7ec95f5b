// What went wrong when one letter was read as another.
import ./morse { Flash, Letter }

// Positions count a letter's flashes from 0.
pub type Slip =
  | lost(List<Size>)       // These flashes of the letter that was sent weren't counted.
  | added(List<Size>)      // These flashes of the letter that was typed were never sent.
  | reversed               // The right flashes were read from last to first.
  | misjudged(List<Size>)  // These flashes were taken for the other length.
  | unrelated

pub fn diagnose(sent: Letter, typed: Letter) -> Slip {
  require sent != typed
  claim if result is :lost(positions) | :added(positions) | :misjudged(positions) {
    positions.size <= 4
  }

  sent_flashes = sent.flashes()
  typed_flashes = typed.flashes()
  if left_out(sent_flashes, typed_flashes) is some(positions) { return :lost(positions) }
  if left_out(typed_flashes, sent_flashes) is some(positions) { return :added(positions) }
  if sent_flashes.size != typed_flashes.size { return :unrelated }
  if sent_flashes.reversed() == typed_flashes { return :reversed }

  var positions = List<Size>()
  for at, flash in sent_flashes {
    if flash != typed_flashes[at] { positions.push(at) }
  }

  if positions.size <= 2 { :misjudged(positions) } else { :unrelated }
}

// Returns the positions to leave out of `whole` to get `part`, if that can be done. In a run of
// like flashes there's no telling which was lost, so this names the last.
fn left_out(whole: [Flash], part: [Flash]) -> List<Size>? {
  var positions = List<Size>(), found = 0
  for at, flash in whole {
    if part.get(found) == flash { found += 1 } else { positions.push(at) }
  }

  if found == part.size { positions } else { none }
}

// Whether `whole` is what two letters look like with no pause between them.
pub fn is_joined(first: Letter, second: Letter, whole: Letter) -> Bool {
  first.flashes() + second.flashes() == whole.flashes()
}
