// What both kinds of comparison do with the supplied programs, and the exit code that follows.
import /src/inputs { Input }
import /src/outcome { Trouble, complain, exit_breaking, exit_ok, exit_trouble }
import /src/report { Tally }

// `check` returns true if the program is affected. One that can't be read doesn't hide the others.
pub fn tally_programs(programs: [Input], check: fn(Input) -> Bool fails Trouble) -> Tally {
  var tally = Tally {}
  for program in programs {
    is_affected = check(program) catch e {
      _ = complain(exit_trouble, e.message)
      tally.unreadable += 1
      continue
    }

    if is_affected { tally.affected += 1 } else { tally.unaffected += 1 }
  }

  tally
}

pub fn verdict(is_breaking: Bool, tally: Tally) -> u8 {
  if tally.unreadable > 0 { return exit_trouble }
  if is_breaking or tally.affected > 0 { exit_breaking } else { exit_ok }
}
