import file_details
import system { FakeDisk }

with Fs, Disk, FileInfo, FileControl = FakeDisk.new()

fn named(text: Str) -> Name { Name.read(text) else panic("not a name") }

// Saves as a run that has read and written nothing.
fn save_new(folder: Path, name: Name, book: Logbook) {
  var own = OwnBytes.new(none)
  save(folder, name, book, edit own)
}

fn shown(text: Str) -> Text? { Name.read(text)?.capitals }

test shown {
  "a"                     => "A"
  "Mary-Jo2"              => "MARY-JO2"
  "abcdefghijklmnopqrst"  => "ABCDEFGHIJKLMNOPQRST"
  "abcdefghijklmnopqrstu" => none
  ""                      => none
  "7up"                   => none
  "-ann"                  => none
  "../ann"                => none
  "ann.lock"              => none
  "ann lee"               => none
  "zoë"                   => none
}

test "a logbook is found under its scout's name in any case, and under no other" {
  book = Logbook.blank(7, 6, 200)
  expect read("camp/books", named("ann")) is none

  save_new("camp/books", named("ann"), book)
  expect read("camp/books", named("Ann"))?.book == book
    and read("camp/books", named("anne")) is none
}

test "a logbook that's empty or can't be read isn't taken for a new scout's" {
  Fs.files["books/ANN.logbook"] = []
  expect read("books", named("ann")) fails :damaged(_)

  Fs.denied = ["books/ANN.logbook"]
  expect read("books", named("ann")) fails :unreadable(_)
}

test "a logbook that's a link is neither read nor saved through" {
  book = Logbook.blank(7, 6, 200)
  save_new("books", named("ann"), book)
  file_details.make_symlink(each("ANN.logbook", "nothing"), "books/BO.logbook")
  expect read("books", named("bo")) fails :unreadable(_)
  expect save_new("books", named("bo"), Logbook.blank(3, 12, 250)) fails io.Error {
    reason: :changed,
    ..,
  }

  expect read("books", named("ann"))?.book == book
}

test "a lock keeps out only the same scout, even after a save, until it's dropped" {
  held = lock("books", named("ann"))
  save_new("books", named("ann"), Logbook.blank(3, 12, 250))
  expect lock("books", named("ANN")) fails :practicing
  _ = lock("books", named("bo"))

  _ = take held
  _ = lock("books", named("ann"))
}

test "a save that fails, on a disk that then can't be read, isn't taken for a change" {
  var own = OwnBytes.new(none)
  save("books", named("ann"), Logbook.blank(3, 12, 250), edit own)

  Fs.failing_calls = [each(0..64)] + List.filled(64, 0)
  save("books", named("ann"), Logbook.blank(4, 12, 250), edit own) catch _ {}
  Fs.failing_calls = []

  save("books", named("ann"), Logbook.blank(5, 12, 250), edit own)
  expect read("books", named("ann"))?.book == Logbook.blank(5, 12, 250)
}
