// The command that a learner can paste into bash, to carry on where they stopped.
import cli
import shlex
import ./lamp
import ./logbook { Logbook }
import ./scout { Scout }

// `logbooks` is the folder that was named on the command line, if one was.
pub fn line(book: Logbook, scout: Scout?, logbooks: cli.File?) -> Text {
  var command = "flashlight"
  if scout is some(named) {
    command.add(" --scout {named.name}")
    if logbooks is some(folder) {
      // As a word of its own, a folder that begins with a dash would be taken for an option.
      separator = if folder.text().starts_with("-") { "=" } else { " " }
      command.add(" --logbooks{separator}{shell_word(folder)}")
    }

    if named.has_logbook() { return command }
  }

  command.add(" --letters {book.progress.letters} --pause {book.progress.pause}")
  if book.short_flash != lamp.default_flash { command.add(" --flash {book.short_flash}") }
  command
}

// Bash reads this back as the folder's very bytes, even after it has been copied from a screen.
fn shell_word(folder: cli.File) -> Text {
  // Bytes that aren't UTF-8 come as characters that are unsafe to print.
  if folder.text().char_list().all(char => char == '\n' or not char.is_unsafe_to_print()) {
    return shlex.quote(folder.text())
  }

  // ' and \ are special inside $'…'. At a prompt, where this is pasted, ! recalls an earlier
  // command. Bash 5 doesn't do that inside these quotes, so escaping it is only a precaution.
  spelled = folder.setting().exact_bytes().map(byte => match byte {
    ' '..='~' if byte is not '\'' | '\\' | '!' => "{Char(byte)}"
    else => "\\x{byte.hex(2)}"
  })

  "$'{spelled.join("")}'"
}
