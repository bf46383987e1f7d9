// The command `compare`, for two builds of one library.
import system
import /src/binary { Binary }
import /src/comparison { Comparison }
import /src/exports { is_lost }
import /src/impact { Impact }
import /src/inputs { Input }
import /src/libraries
import /src/loading { load, parse, was_read }
import /src/outcome { trouble }
import /src/report
import ./verdict { tally_programs, verdict }

pub fn compare_files(old_file: Input, new_file: Input, programs: [Input]) -> u8 {
  claim never panics
  claim never uses files except [files.read]

  // Each export of the old file that the new one doesn't keep is printed, and then the exit code
  // isn't 0, unless it's a marker.
  claim if succeeds {
    any Comparison.new(before, after) returned _ {
      was_read(old_file, before) and was_read(new_file, after) and every symbol in before.symbols {
        if is_lost(symbol, before.symbols, after.symbols) {
          report.is_listed_as_removed(symbol) and (result != 0 or symbol.is_marker())
        }
      }
    }
  }

  // So is each version that only the old file defines, whatever symbols either has.
  claim if succeeds {
    any Comparison.new(before, after) returned _ {
      was_read(old_file, before)
        and was_read(new_file, after)
        and every entry in before.defined_versions {
          if not entry.is_base and not binary.has_version(after, entry.name.bytes) {
            report.is_listed_as_dropped("version", entry.name.bytes) and result != 0
          }
        }
    }
  }

  // Nor is it 0 if the soname or the target changes.
  claim if succeeds and result == 0 {
    every Comparison.new(before, after) returned _ {
      before.soname?.bytes == after.soname?.bytes and before.target == after.target
    }
  }

  // Every supplied program is checked against those two builds. The exit code is only 0 if none is
  // affected, and is 2 if one couldn't be read.
  claim if succeeds {
    every program in programs { print_impact(_, program) called }
  }

  claim before print_impact(changes, _) {
    was_read(old_file, changes.before)
      and was_read(new_file, changes.after)
      and changes.symbol_risks.serving == changes.after.symbols
      and changes.version_risks.old_file_name
        == libraries.file_name(system.raw_name_bytes(old_file.name))
  }

  claim if succeeds and result == 0 { print_impact never returned true }
  claim if succeeds { (result == 2) == (print_impact failed _) }

  // It's only 1 for one of those reasons.
  claim if succeeds and result != 0 and result != 2 {
    result == 1
      and (print_impact returned true
        or any Comparison.new(before, after) returned changes {
          (any symbol in changes.removed { not symbol.is_marker() })
            or changes.drops_version
            or before.soname?.bytes != after.soname?.bytes
            or before.target != after.target
        })
  }

  old_bytes = load(old_file)
  new_bytes = load(new_file)
  before = parse_library(old_file, old_bytes)
  after = parse_library(new_file, new_bytes)
  old_path = system.raw_name_bytes(old_file.name)
  changes = Comparison.new(before, after, old_path: old_path)
  report.changes(changes)

  // Stating these before the loop over the programs keeps the proof short.
  prove was_read(old_file, before) and was_read(new_file, after)
  prove every symbol in before.symbols {
    if is_lost(symbol, before.symbols, after.symbols) {
      report.is_listed_as_removed(symbol) and (changes.is_breaking() or symbol.is_marker())
    }
  }

  prove every entry in before.defined_versions {
    if not entry.is_base and not binary.has_version(after, entry.name.bytes) {
      report.is_listed_as_dropped("version", entry.name.bytes) and changes.is_breaking()
    }
  }

  tally = tally_programs(programs, program => print_impact(changes, program))
  Console.print(report.summary(changes, tally))
  verdict(changes.is_breaking(), tally)
}

// A static program has no exports, so comparing it would wrongly show that nothing was removed.
fn parse_library(file: Input, bytes: [u8]) -> Binary {
  library = parse(file, bytes)
  if not library.is_dynamic { fail trouble(file, "it has no dynamic section") }
  library
}

// Prints what the new build takes from the program, and returns true if it's affected.
fn print_impact(changes: Comparison, file: Input) -> Bool {
  // The file is named with each symbol and version that it loses. It's affected just if there's
  // one, or if it loses the whole library.
  claim if succeeds {
    any Impact.new(_, program) returned _ {
      was_read(file, program)
        and result
          == (not changes.symbol_risks.lost_by(program).is_empty()
            or not changes.version_risks.lost_by(program).is_empty()
            or Impact.new(changes, program).loses_library)
        and (every version in changes.version_risks.lost_by(program) {
          report.is_named_for(system.raw_name_bytes(file.name), version)
        })
        and every symbol in changes.symbol_risks.lost_by(program) {
          report.is_named(system.raw_name_bytes(file.name), symbol)
        }
    }
  }

  bytes = load(file)
  program = parse(file, bytes)
  impact = Impact.new(changes, program)
  report.impact(changes, system.raw_name_bytes(file.name), program, impact)
  impact.is_affected()
}
