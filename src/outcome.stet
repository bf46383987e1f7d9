// How a command ends: its exit code, and its complaints on standard error.
import io
import system
import ./inputs { Input }
import ./report

pub const exit_ok: u8 = 0
pub const exit_breaking: u8 = 1
pub const exit_refused: u8 = 1
pub const exit_trouble: u8 = 2

// A file that couldn't be read or written, or that isn't what the command needs.
pub data Trouble { message: Text }

pub fn trouble(file: Input, reason: Str) -> Trouble { Trouble { message: "{file.name}: {reason}" } }

pub fn complain(exit_code: u8, message: Str) -> u8 {
  io.report(exit_code, "elfreq: {system.unquoted_line(message)}")
}

pub fn verdict(is_breaking: Bool, tally: report.Tally) -> u8 {
  if tally.unreadable > 0 { return exit_trouble }
  if is_breaking or tally.affected > 0 { exit_breaking } else { exit_ok }
}
