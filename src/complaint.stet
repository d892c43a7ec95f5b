// How the program says that it won't do what was asked.
import io
import system

// Prints the reason on standard error, and returns the exit code.
pub fn refuse(code: u8, reason: Str) -> u8 {
  io.report(code, "flashlight: {system.unquoted_line(reason)}")
}
