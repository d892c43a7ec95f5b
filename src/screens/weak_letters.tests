// Weak letters are marked on the chart, and steer the messages.
import system { FakeDisk }
import ../copies
import ../delivery { Delivery }
import ../morse { Letter }
import ./learner { Learner }

with Fs, Disk, FileInfo, FileControl = FakeDisk.new(), Delivery = delivery.Tracker.new()

fn Learner.miss_until_weak(edit self, letters: [Letter]) {
  while not letters.all(letter => @app.record.weak_letters().has(letter)) {
    @see_newest_letter()
    @copy_missing(letters)
  }
}

test "the chart names the scout and marks their weak letters, which steer their messages" {
  var ann = Learner.returning("ann", 7, copies.by_ann(), each((80, 24), (40, 14)))
  expect ann.sees("ANN  weak (!): E T S") and ann.sees("E! •       T! –       A • –")

  ann.press("\x1b[B\x1b[B")
  expect ann.sees("S! • • •")
  expect ann.sample_messages().all(message => message.contains("s") and message.contains("e"))
  expect Fs.files.is_empty()  // They were all stopped.
}

test "every message has the weakest letter as well as the newest, even if that's weaker" {
  var learner = Learner.new(12, each(1, 2))
  learner.miss_until_weak([:h, :u])
  expect learner.sample_messages().all(message => message.contains("h") and message.contains("u"))
}

test "once Z has its four stars, a message need only have the weakest letter, which may be Z" {
  weak = each(Letter.e, Letter.z)
  var learner = Learner.new(26)
  learner.see_newest_letter()
  for _ in 0..4 { learner.copy_perfectly() }
  learner.miss_until_weak([weak])
  messages = learner.sample_messages()
  expect messages.all(message => message.contains(weak.name))
  expect messages.all(message => message.contains("z")) == (weak is :z)
}
