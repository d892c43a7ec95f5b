// A scout who's practicing, and how the saving of their logbook stands. saving.stet says when it's
// saved.
import ./logbook { Logbook }
import ./logbook_files { Name, OwnBytes, Saved }

pub type Scout {
  pub readonly name: Name,
  pub readonly failure: Text? = none,  // Why the last save failed, if it did.
  is_returning: Bool,                  // The run began by reading a logbook.
  has_saved: Bool = false,
  folder: Path,
  offered: Logbook,  // What the last save tried to write, or else what the run began with.
  own: OwnBytes,
}
  claim every method { @name == old @name }

// The caller has to hold the scout's lock from before it reads their logbook until the last save.
// `saved` is what it read, if there was a logbook.
pub fn Scout.new(folder: Path, name: Name, book: Logbook, saved: Saved?) -> Scout {
  Scout { name, is_returning: saved is not none, folder, offered: book, own: OwnBytes.new(saved) }
}

// Whether the logbook has changed since the last try at saving it.
pub fn Scout.is_behind(self, book: Logbook) -> Bool { book != @offered }

pub fn Scout.save(edit self, book: Logbook) {
  claim before logbook_files.save(_, name, _, _) { name == old @name }

  // The scout is told of every save that fails.
  claim (@failure is none) == (logbook_files.save(_, old @name, book, _) returned _)

  @offered = book
  logbook_files.save(@folder, @name, book, edit @own) catch e {
    @failure = if e.reason is :changed {
      "it changed while you were practicing"
    } else {
      "{e.reason}"
    }

    return
  }

  @has_saved = true
  @failure = none
}

// A new scout may have been given a logbook, or have one from a save that then failed, so this may
// have to look.
pub fn Scout.has_logbook(self) -> Bool {
  @is_returning or @has_saved or logbook_files.is_there(@folder, @name)
}
