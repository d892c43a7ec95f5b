// What the keys do while a message is being copied.
import ../delivery { Delivery }
import ./learner { Learner }

with Delivery = delivery.Tracker.new()

test "Enter waits for the last flash, and Backspace erases a letter" {
  var learner = Learner.new()
  learner.press("\r\x7ftE 7a\x7f\r")
  expect learner.sees(" T E _") and learner.sees("Watch the lamp")
}

test "Backspace erases on a terminal that sends it as Ctrl-H" {
  var learner = Learner.new()
  learner.press("\rtea\x08")
  expect learner.sees(" T E _")
}

test "while copying, letters are typed, Backspace erases, and no other key changes the copy" {
  byte = u8(each(0..128))
  var learner = Learner.new()
  learner.press("\rte")

  // Ctrl-C, Ctrl-Z and Esc end the copy, and have their own tests.
  if byte is 0x03 | 0x1a | 0x1b { return }
  learner.press("{Char(byte)}")
  :copying(:ordinary, keys) = learner.app.stage else panic("the copy has ended")
  expect keys.map(key => key.letter.name).join("") == match byte {
    0x08 | 0x7f => "t"
    'a'..='z' | 'A'..='Z' => "te{Char(byte.lower_ascii())}"
    else => "te"
  }
}

test "pasted text isn't part of a copy, and doesn't stop the message" {
  var learner = Learner.new()
  for keys in ["\r", "t", "\x1b[200~tea\r\x1b[201~", "e"] { learner.press(keys) }
  expect learner.frame.text().lines().any(line => line.trim() == "T E _")
  expect learner.sees("Watch the lamp") and not learner.watch().is_empty()
}

test "a message that's stopped doesn't count" {
  var learner = Learner.new()
  before = learner.app.progress
  learner.press("\rtt")
  learner.press("\x1b")
  expect learner.sees("quit") and learner.watch().is_empty() and learner.app.progress == before
}
