// How a command ends: its exit code, and its complaints on standard error.
import io
import system
import ./inputs { Input }

pub const exit_ok: u8 = 0
pub const exit_breaking: u8 = 1
pub const exit_refused: u8 = 1
pub const exit_trouble: u8 = 2

// A file that couldn't be read or written, or that isn't what the command needs.
pub data Trouble { message: Text }

pub fn trouble(file: Input, reason: Str) -> Trouble { Trouble { message: "{file.name}: {reason}" } }

pub fn complain(exit_code: u8, message: Str) -> u8 {
  io.report(exit_code, "elfreq: {system.unquoted_line(message)}")
}
