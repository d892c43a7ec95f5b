// The folder of logbooks. Each scout has NAME.logbook there, and an empty NAME.lock.
import file_changes { Snapshot }
import io
import json
import ./logbook { Logbook }

// A scout's name. However it was typed, it's kept in capitals.
pub type Name { pub readonly capitals: Text }

pub Name is Shown {
  fn text(self) -> Text { @capitals }
}

pub Name is FromText {
  misfit = "must be 1 to 20 letters, digits or hyphens, and begin with a letter"

  fn read(text: Str) -> Name? {
    is_valid = 1 <= text.size <= 20
      and text[0].is_letter()
      and text.bytes.all(byte => byte.is_letter() or byte.is_digit() or byte == '-')
    if is_valid { Name { capitals: text.upper_ascii() } } else { none }
  }
}

pub type Refusal = practicing | no_lock(io.Error) | unreadable(io.Error) | damaged(json.Error)

pub fn Refusal.message(self, name: Name) -> Text {
  match self {
    :practicing => "{name} is already practicing"
    :no_lock(e) => "can't lock {name}'s logbook: {e.unquoted()}"
    :unreadable(e) => "can't read {name}'s logbook: {e.unquoted()}"
    :damaged(e) => "{name}'s logbook is damaged: {e}"
  }
}

fn Name.file(self) -> Text { "{@capitals}.logbook" }

// No two scouts share a file.
claim every name: Name {
  every other: Name {
    if name.file() == other.file() { name == other }
  }
}

// Keeps this scout's other runs out until the result is dropped, or the program ends in any way.
// The lock has a file of its own, because each save replaces the logbook's.
pub fn lock(folder: Path, name: Name) -> io.Lock {
  io.make_folders(folder) catch e { fail Refusal.no_lock(e) }
  io.lock("{folder}/{name.capitals}.lock", 0s) catch e {
    fail if e.reason is :busy { Refusal.practicing } else { Refusal.no_lock(e) }
  }
}

// A logbook, and the bytes that it was read from.
pub data Saved { book: Logbook, bytes: List<u8> }

// Returns none if the scout has never been saved. This needs no lock, since a save is atomic.
pub fn read(folder: Path, name: Name) -> Saved? {
  claim never uses files except [files.read]

  found = read_bytes(folder, name) catch e { fail Refusal.unreadable(e) }
  bytes = try found
  book = json.decode_saved<Logbook>(bytes) catch e { fail Refusal.damaged(e) }
  Saved { book, bytes }
}

// Like a save, this refuses a link, which could lead to another scout's logbook or to nothing.
fn read_bytes(folder: Path, name: Name) -> List<u8>? {
  (io.Folder.open_to_read(folder).read(name.file())) catch io.Error { reason: :missing, .. } {
    return none
  }
}

fn path_of(folder: Path, name: Name) -> Path { "{folder}/{name.file()}" }

// Whether a file can be seen in the place of this scout's logbook, whoever put it there.
pub fn is_there(folder: Path, name: Name) -> Bool {
  details = io.stat(path_of(folder, name)) catch _ { return false }
  details?.kind is some(:file)
}

// The bytes that a run last read or wrote in its scout's logbook, which are all that it may
// replace. It has no version for a new scout, and more than one only when there's no telling
// whether a failed save took effect.
pub type OwnBytes { versions: List<List<u8>> }

// `saved` is what the run read as it began.
pub fn OwnBytes.new(saved: Saved?) -> OwnBytes {
  OwnBytes { versions: if saved is some(found) { [found.bytes] } else { [] } }
}

// These bytes of the run's are known to be in place, so no earlier version is its own any more.
fn OwnBytes.confirm(edit self, bytes: List<u8>) { @versions = [bytes] }

// These bytes of the run's may or may not be in place.
fn OwnBytes.allow(edit self, bytes: List<u8>) { @versions.push(bytes) }

// Anything in the logbook's place that isn't the run's own is left alone, and the save fails with
// `:changed`.
pub fn save(folder: Path, name: Name, book: Logbook, edit own: OwnBytes) {
  // The whole logbook goes to this scout's file, in one atomic and durable save.
  claim never uses files except [files.read, io.make_folders, Snapshot.replace_if_unchanged]
  claim before Snapshot.replace_if_unchanged(_, path, contents, _) {
    path.bytes == path_of(folder, name).bytes and contents == json.encode(book).bytes
  }

  claim if succeeds { Snapshot.replace_if_unchanged returned _ }

  // It only replaces what's the run's own, and never takes another's bytes for its own.
  claim before Snapshot.replace_if_unchanged(replaced, _, _, _) {
    if replaced.bytes is some(bytes) { (old own).versions.has(bytes) }
  }

  claim every bytes in own.versions {
    (old own).versions.has(bytes) or bytes == json.encode(book).bytes
  }

  claim if succeeds { own.versions is [only] and only == json.encode(book).bytes }

  io.make_folders(folder)
  found = read_if_own(folder, name, own)
  if found is some(bytes) { own.confirm(bytes) }

  contents = json.encode(book).into_bytes()
  Snapshot { bytes: found }.replace_if_unchanged(path_of(folder, name), contents) catch e {
    match outcome_of_failed_save(folder, name, contents) {
      :in_place => own.confirm(contents)
      :unknown => own.allow(contents)
      :not_in_place => {}
    }

    fail e
  }

  own.confirm(contents)
}

// Returns none if the logbook is missing, and fails with `:changed` if anything else has taken its
// place.
fn read_if_own(folder: Path, name: Name, own: OwnBytes) -> List<u8>? {
  claim if succeeds and result is some(bytes) { own.versions.has(bytes) }

  path = path_of(folder, name)
  found = read_bytes(folder, name) catch e {
    fail if e.reason is :link | :is_folder | :not_file { io.error(path, :changed) } else { e }
  }

  if found is some(bytes) and not own.versions.has(bytes) { fail io.error(path, :changed) }
  found
}

type Outcome = in_place | not_in_place | unknown

// A save can fail after the new logbook is in place, so this reads it back.
fn outcome_of_failed_save(folder: Path, name: Name, contents: List<u8>) -> Outcome {
  left = read_bytes(folder, name) catch _ { return :unknown }
  if left == contents { :in_place } else { :not_in_place }
}

// The scouts who have a logbook, in order of name.
pub fn names(folder: Path) -> List<Name> {
  claim never uses files except [files.read]

  files = io.list_names(folder) catch io.Error { reason: :missing, .. } { return [] }
  found = files.filter_map(file => {
    stem = try file.strip_suffix(".logbook")
    name = try Name.read(stem)
    if name.capitals == stem { name } else { none }
  })

  found.sorted_by(name => name.capitals)
}
