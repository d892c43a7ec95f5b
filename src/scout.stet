// A scout who's practicing, and how the saving of their logbook stands.
import ./logbook { Logbook }
import ./logbook_files { Name }

pub type Scout {
  pub readonly name: Name,
  pub readonly has_logbook: Bool,      // They've been saved, in this run or an earlier one.
  pub readonly failure: Text? = none,  // Why the last save failed, if it did.
  folder: Path,
  offered: Logbook,  // What the last save tried to write, or else what the run began with.
}
  claim every method { @name == old @name }

// The caller has to hold the scout's lock from before it reads their logbook until the last save.
pub fn Scout.new(folder: Path, name: Name, book: Logbook, has_logbook: Bool) -> Scout {
  Scout { name, has_logbook, folder, offered: book }
}

// Whether the logbook has changed since the last try at saving it.
pub fn Scout.is_behind(self, book: Logbook) -> Bool { book != @offered }

pub fn Scout.save(edit self, book: Logbook) {
  claim before logbook_files.save(_, name, _) { name == old @name }

  // The scout is told of every save that fails.
  claim (@failure is none) == (logbook_files.save(_, old @name, book) returned _)

  @offered = book
  logbook_files.save(@folder, @name, book) catch e {
    @failure = "{e.reason}"
    return
  }

  @has_logbook = true
  @failure = none
}

// Call this as the run ends, to save whatever hasn't been.
pub fn Scout.finish(edit self, book: Logbook) {
  if @is_behind(book) or @failure is not none { @save(book) }
}
