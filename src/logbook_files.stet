// The folder of logbooks. Each scout has NAME.logbook there, and an empty NAME.lock.
import io
import json
import ./logbook { Logbook }

// A scout's name. However it was typed, it's kept in capitals.
pub type Name { pub readonly capitals: Text }

pub Name is Shown {
  fn text(self) -> Text { @capitals }
}

pub Name is FromText {
  misfit = "must be 1 to 20 letters, digits or hyphens, and begin with a letter"

  fn read(text: Str) -> Name? {
    is_valid = 1 <= text.size <= 20
      and text[0].is_letter()
      and text.bytes.all(byte => byte.is_letter() or byte.is_digit() or byte == '-')
    if is_valid { Name { capitals: text.upper_ascii() } } else { none }
  }
}

pub type Refusal = practicing | no_lock(io.Error) | unreadable(io.Error) | damaged(json.Error)

pub fn Refusal.message(self, name: Name) -> Text {
  match self {
    :practicing => "{name} is already practicing"
    :no_lock(e) => "can't lock {name}'s logbook: {e.unquoted()}"
    :unreadable(e) => "can't read {name}'s logbook: {e.unquoted()}"
    :damaged(e) => "{name}'s logbook is damaged: {e}"
  }
}

fn Name.file(self) -> Text { "{@capitals}.logbook" }

// No two scouts share a file.
claim every name: Name {
  every other: Name {
    if name.file() == other.file() { name == other }
  }
}

// Keeps this scout's other runs out until the result is dropped, or the program ends in any way.
// The lock has a file of its own, because each save replaces the logbook's.
pub fn lock(folder: Path, name: Name) -> io.Lock {
  io.make_folders(folder) catch e { fail Refusal.no_lock(e) }
  io.lock("{folder}/{name.capitals}.lock", 0s) catch e {
    fail if e.reason is :busy { Refusal.practicing } else { Refusal.no_lock(e) }
  }
}

// Returns none if the scout has never been saved. This needs no lock, since a save is atomic.
pub fn read(folder: Path, name: Name) -> Logbook? {
  claim never uses files except [files.read]

  // Like a save, this refuses a link, which could lead to another scout's logbook or to nothing.
  saved = (io.Folder.open_to_read(folder).read(name.file())) catch e {
    if e.reason is :missing { return none }
    fail Refusal.unreadable(e)
  }

  json.decode_saved<Logbook>(saved) catch e { fail Refusal.damaged(e) }
}

fn path_of(folder: Path, name: Name) -> Path { "{folder}/{name.file()}" }

pub fn save(folder: Path, name: Name, book: Logbook) {
  // The whole logbook goes to this scout's file, in one atomic and durable save.
  claim never uses files except [io.make_folders, io.save]
  claim before io.save(path, contents, is_durable) {
    path.bytes == path_of(folder, name).bytes and contents == json.encode(book).bytes and is_durable
  }

  claim if succeeds { io.save returned _ }

  io.make_folders(folder)
  io.save(path_of(folder, name), json.encode(book))
}

// The scouts who have a logbook, in order of name.
pub fn names(folder: Path) -> List<Name> {
  claim never uses files except [files.read]

  files = io.list_names(folder) catch io.Error { reason: :missing, .. } { return [] }
  found = files.filter_map(file => {
    stem = try file.strip_suffix(".logbook")
    name = try Name.read(stem)
    if name.capitals == stem { name } else { none }
  })

  found.sorted_by(name => name.capitals)
}
