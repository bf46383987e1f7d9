// The command `compare`, for two folders that hold builds of a package.
import cli
import system
import /src/binary
import /src/dropped_needs { DroppedNeeds }
import /src/excerpts { Excerpter }
import /src/impact { Impact }
import /src/inputs { Input }
import /src/libraries { Library }
import /src/loading { load, parse, was_read }
import /src/outcome { complain, exit_trouble, trouble }
import /src/report
import /src/upgrade { Upgrade }
import ./verdict { tally_programs, verdict }

pub fn compare_packages(old_folder: cli.File, new_folder: cli.File, programs: [Input]) -> u8 {
  // The summary's sums only count symbols that are in memory, but the prover can't see that they
  // fit.
  claim never panics except [prelude.Slice.sum]
  claim never uses files except [files.read]

  // Either it exits with 2 and prints nothing, or it compares the two folders' libraries.
  claim Upgrade.new called or ((fails or result == 2) and Console.print never called)
  claim before Upgrade.new(before, after) {
    has_libraries_of(old_folder, before) and has_libraries_of(new_folder, after)
  }

  // Each old library is in a pair, and each export or version that it loses is printed.
  claim after Upgrade.new(_, _) returned _ {
    any Upgrade.pairs(_) returned pairs {
      every pair in pairs { report.lists_losses(pair.changes) }
    }
  }

  claim every Upgrade.new(before, after) returned _ {
    every Upgrade.pairs(_) returned pairs { upgrade.are_all_paired(before, after, pairs) }
  }

  // Every program is checked against all the pairs. The exit code is 2 if one couldn't be read, and
  // otherwise it's 1 just if one is affected or a pair fails.
  claim before collect_findings(excerpter, _, _, _) {
    every Upgrade.pairs(_) returned pairs { identical(excerpter.pairs, pairs[..]) }
  }

  claim before collect_findings(_, _, dropped, _) {
    any DroppedNeeds.new(_) returned found { identical(found, dropped) }
  }

  claim if succeeds and result != 2 {
    every program in programs { collect_findings(_, program, _, _) returned _ }
  }

  claim if succeeds {
    every Upgrade.pairs(_) returned pairs {
      result
        == if collect_findings failed _ {
          2
        } else if collect_findings returned true or any pair in pairs { pair.is_breaking() } {
          1
        } else {
          0
        }
    }
  }

  (some(old_files), some(new_files)) =
    (load_libraries(old_folder), load_libraries(new_folder)) else return exit_trouble
  if old_files.is_empty() {
    fail trouble(inputs.named(old_folder), "it has no shared library")
  }

  before = parse_libraries(old_files)
  after = parse_libraries(new_files)
  report_upgrade(Upgrade.new(before, after), programs)
}

// Prints what each pair has changed and whom that affects, and returns the exit code.
fn report_upgrade(package: Upgrade, programs: [Input]) -> u8 {
  claim any Upgrade.pairs(_) returned pairs {
    every pair in pairs { report.lists_losses(pair.changes) }
  }

  claim every Upgrade.pairs(_) returned pairs {
    upgrade.are_all_paired(package.before, package.after, pairs)
  }

  pairs = package.pairs()
  excerpter = Excerpter.new(pairs)
  dropped = DroppedNeeds.new(package)

  var findings = List.filled(pairs.size, List<report.Finding>())
  tally = tally_programs(
    programs,
    program => collect_findings(excerpter, program, dropped, edit findings),
  )

  // The claim on the exit code is about these calls, and the verdict only sees the tally.
  prove (tally.affected > 0) == (collect_findings returned true)
  prove (tally.unreadable > 0) == (collect_findings failed _)

  report.package(pairs, findings, package.newcomers())
  Console.print(report.package_summary(pairs, tally))

  // Stating this after the last print keeps the proof short.
  prove every pair in pairs { report.lists_losses(pair.changes) }
  verdict(pairs.any(pair => pair.is_breaking()), tally)
}

spec fn has_libraries_of(folder: cli.File, found: [Library]) -> Bool {
  any load_libraries(given) returned some(files) { given == folder and are_parsed_as(files, found) }
}

// Adds to the findings of each pair that affects the program, and returns true if there is one.
// Only those are kept, so that the programs needn't all fit in memory.
fn collect_findings(
  excerpter: Excerpter,
  file: Input,
  dropped: DroppedNeeds,
  edit findings: List<List<report.Finding>>,
) -> Bool {
  require findings.size == excerpter.pairs.size and dropped.pair_count == excerpter.pairs.size
  claim findings.size == old findings.size
  claim every at, earlier in old findings {
    every finding in earlier { findings[at].has(finding) }
  }

  // Each pair that affects the program gets a finding that names it with all that it loses, to
  // the library or to its dropped needs. If there's no such pair, the result is false.
  claim if succeeds {
    any Excerpter.excerpts(_, program) returned _ {
      was_read(file, program)
        and (every at, pair in excerpter.pairs {
          if Impact.new(pair.changes, program) returns impact and impact.is_affected() {
            result and any finding in findings[at] {
              finding.tells(system.raw_name_bytes(file.name), impact)
            }
          }
        })
        and any DroppedNeeds.lost_by(asked, checked) returned stranded {
          identical(asked, dropped)
            and checked == program
            and stranded.size == excerpter.pairs.size
            and (every at, lost in stranded {
              if not lost.is_empty() {
                result and any finding in findings[at] {
                  finding.tells_uses(system.raw_name_bytes(file.name), lost)
                }
              }
            })
            and if result {
              (any lost in stranded { not lost.is_empty() }) or any pair in excerpter.pairs {
                if Impact.new(pair.changes, program) returns impact { impact.is_affected() }
              }
            }
        }
    }
  }

  bytes = load(file)
  program = parse(file, bytes)
  name = system.raw_name_bytes(file.name)
  stranded = dropped.lost_by(program)
  var is_affected = false
  for at, excerpt in excerpter.excerpts(program) {
    // The claim holds of the pairs so far. The lemma below carries it from an excerpt to the
    // program.
    invariant every i, pair in excerpter.pairs[..at] {
      if Impact.new(pair.changes, program) returns impact and impact.is_affected() {
        is_affected and any finding in findings[i] { finding.tells(name, impact) }
      }
    }

    invariant every i, lost in stranded[..at] {
      if not lost.is_empty() {
        is_affected and any finding in findings[i] { finding.tells_uses(name, lost) }
      }
    }

    invariant if is_affected {
      (any lost in stranded { not lost.is_empty() }) or any pair in excerpter.pairs {
        if Impact.new(pair.changes, program) returns impact { impact.is_affected() }
      }
    }

    changes = excerpter.pairs[at].changes
    proof excerpts.excerpt_loses_the_same(changes, excerpt, program)
    impact = Impact.new(changes, excerpt).also_losing(stranded[at])
    if impact.is_affected() {
      finding = report.Finding.new(changes, name, excerpt, impact)
      prove if Impact.new(changes, program) returns whole { finding.tells(name, whole) }
      findings[at].push(finding)
      is_affected = true
    }
  }

  is_affected
}

data Loaded { file: Input, bytes: List<u8> }

spec fn is_loaded_if_library(file: Input, found: [Loaded]) -> Bool {
  any load(given) returned bytes {
    given == file
      and binary.read(bytes) returns parsed
      and if libraries.is_library(file.inside, parsed) {
        any loaded in found { loaded.file == file and loaded.bytes == bytes }
      }
  }
}

// Returns the libraries in a folder, or none once it has complained of all that can't be read.
fn load_libraries(folder: cli.File) -> List<Loaded>? {
  // Each file in the folder is read, and each that's a library is among the result.
  claim if result is some(found) {
    any inputs.under(listed) returned files {
      listed == folder and every file in files { is_loaded_if_library(file, found) }
    }
  }

  var found = List<Loaded>(), is_whole = true
  files = inputs.under(folder)
  for at, file in files {
    invariant if is_whole {
      every done in files[..at] { is_loaded_if_library(done, found) }
    }

    {
      bytes = load(file)
      if libraries.is_library(file.inside, parse(file, bytes)) {
        found.push(Loaded { file, bytes })
      }
    } catch e {
      _ = complain(exit_trouble, e.message)
      is_whole = false
    }
  }

  if is_whole { found } else { none }
}

spec fn are_parsed_as(files: [Loaded], found: [Library]) -> Bool {
  files.size == found.size and every at, loaded in files {
    binary.read(loaded.bytes) returns parsed
      and found[at].binary == parsed
      and found[at].name == loaded.file.name
  }
}

// A library borrows its file's bytes, so it's parsed again once those have found their place.
fn parse_libraries(files: [Loaded]) -> List<Library> {
  claim if succeeds { are_parsed_as(files, result) }

  var found = List<Library>()
  for loaded in files {
    file = loaded.file
    found.push(Library { name: file.name, inside: file.inside, binary: parse(file, loaded.bytes) })
  }

  found
}
