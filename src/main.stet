// The command line, and all of the program's writing and loading of files.
import cli
import io
import system
import ./binary
import ./commands/compare/two_files { compare_files }
import ./commands/shorten_file { rewrite_path, shorten_file }
import ./commands/show { show }
import ./commands/write_samples { write_samples }
import ./comparison
import ./dropped_needs { DroppedNeeds }
import ./excerpts { Sorter }
import ./inputs { Input }
import ./libraries { Library }
import ./loading { load, parse, was_read }
import ./outcome { Trouble, complain, exit_trouble, trouble, verdict }
import ./report
import ./samples
import ./upgrade { Upgrade }

// Only `shorten` and `samples` write, and `samples` only makes new files.
claim never uses files except [files.read, rewrite_path, io.make_folders, io.save_new]

// Tells what a shared library needs, provides and has dropped since its last build.
type Command =
  | show(files: Files)  // list the names, search paths, imports and exports of files or folders
  // list what a new build of a library or a folder has dropped, and who uses it
  | compare(old_build: cli.File, new_build: cli.File, programs: List<cli.File>)
  // overwrite the search path with one that fits in its place
  | shorten(file: cli.File, new_path: Text, ShortenOptions)
  | samples(folder: cli.File, SampleOptions)  // write tiny files to try the other commands on

Command is cli.Cli

data ShortenOptions {
  only: binary.PathKind?,  // change just this kind of search path
}

ShortenOptions is cli.Cli { only as "--only" }

data SampleOptions {
  target: samples.SampleTarget = :le64,  // the byte order and word size
}

SampleOptions is cli.Cli { target as "--target" }

type Files = List<cli.File> where it.size > 0

data Loaded { file: Input, bytes: List<u8> }

spec fn is_loaded_if_library(file: Input, found: [Loaded]) -> Bool {
  any load(given) returned bytes {
    given == file
      and binary.read(bytes) returns parsed
      and if libraries.is_library(file.inside, parsed) {
        any loaded in found { loaded.file == file and loaded.bytes == bytes }
      }
  }
}

// Returns the libraries in a folder, or none once it has complained of all that can't be read.
fn load_libraries(folder: cli.File) -> List<Loaded>? {
  // Each file in the folder is read, and each that's a library is among the result.
  claim if result is some(found) {
    any inputs.under(listed) returned files {
      listed == folder and every file in files { is_loaded_if_library(file, found) }
    }
  }

  var found = List<Loaded>(), is_whole = true
  files = inputs.under(folder)
  for at, file in files {
    invariant if is_whole {
      every done in files[..at] { is_loaded_if_library(done, found) }
    }

    {
      bytes = load(file)
      if libraries.is_library(file.inside, parse(file, bytes)) {
        found.push(Loaded { file, bytes })
      }
    } catch e {
      _ = complain(exit_trouble, e.message)
      is_whole = false
    }
  }

  if is_whole { found } else { none }
}

spec fn are_parsed_as(files: [Loaded], found: [Library]) -> Bool {
  files.size == found.size and every at, loaded in files {
    binary.read(loaded.bytes) returns parsed
      and found[at].binary == parsed
      and found[at].name == loaded.file.name
  }
}

// A library borrows its file's bytes, so it's parsed again once those have found their place.
fn parse_libraries(files: [Loaded]) -> List<Library> {
  claim if succeeds { are_parsed_as(files, result) }

  var found = List<Library>()
  for loaded in files {
    file = loaded.file
    found.push(Library { name: file.name, inside: file.inside, binary: parse(file, loaded.bytes) })
  }

  found
}

// Adds to the findings of each pair that affects the program, and returns true if there is one.
// Only those are kept, so that the programs needn't all fit in memory.
fn check_against(
  sorter: Sorter,
  file: Input,
  dropped: DroppedNeeds,
  edit findings: List<List<report.Finding>>,
) -> Bool {
  require findings.size == sorter.pairs.size and dropped.pair_count == sorter.pairs.size
  claim findings.size == old findings.size
  claim every at, earlier in old findings {
    every finding in earlier { findings[at].has(finding) }
  }

  // Each pair that affects the program gets a finding that names it with all that it loses, to
  // the library or to its dropped needs. If there's no such pair, the result is false.
  claim if succeeds {
    any Sorter.excerpts(_, program) returned _ {
      was_read(file, program)
        and (every at, pair in sorter.pairs {
          if pair.changes.impact_on(program) returns impact and impact.is_affected() {
            result and any finding in findings[at] {
              finding.tells(system.raw_name_bytes(file.name), impact)
            }
          }
        })
        and any DroppedNeeds.lost_by(asked, checked) returned stranded {
          identical(asked, dropped)
            and checked == program
            and stranded.size == sorter.pairs.size
            and (every at, lost in stranded {
              if not lost.is_empty() {
                result and any finding in findings[at] {
                  finding.tells_uses(system.raw_name_bytes(file.name), lost)
                }
              }
            })
            and if result {
              (any lost in stranded { not lost.is_empty() }) or any pair in sorter.pairs {
                if pair.changes.impact_on(program) returns impact { impact.is_affected() }
              }
            }
        }
    }
  }

  bytes = load(file)
  program = parse(file, bytes)
  name = system.raw_name_bytes(file.name)
  stranded = dropped.lost_by(program)
  var is_affected = false
  for at, excerpt in sorter.excerpts(program) {
    // The claim holds of the pairs so far. The lemma below carries it from an excerpt to the
    // program.
    invariant every i, pair in sorter.pairs[..at] {
      if pair.changes.impact_on(program) returns impact and impact.is_affected() {
        is_affected and any finding in findings[i] { finding.tells(name, impact) }
      }
    }

    invariant every i, lost in stranded[..at] {
      if not lost.is_empty() {
        is_affected and any finding in findings[i] { finding.tells_uses(name, lost) }
      }
    }

    invariant if is_affected {
      (any lost in stranded { not lost.is_empty() }) or any pair in sorter.pairs {
        if pair.changes.impact_on(program) returns impact { impact.is_affected() }
      }
    }

    changes = sorter.pairs[at].changes
    proof comparison.excerpt_loses_the_same(changes, excerpt, program)
    impact = changes.impact_on(excerpt).also_losing(stranded[at])
    if impact.is_affected() {
      finding = report.Finding.new(changes, name, excerpt, impact)
      prove if changes.impact_on(program) returns whole { finding.tells(name, whole) }
      findings[at].push(finding)
      is_affected = true
    }
  }

  is_affected
}

spec fn has_libraries_of(folder: cli.File, found: [Library]) -> Bool {
  any load_libraries(given) returned some(files) { given == folder and are_parsed_as(files, found) }
}

fn compare_packages(old_folder: cli.File, new_folder: cli.File, programs: [Input]) -> u8 {
  // The summary's sums only count symbols that are in memory, but the prover can't see that they
  // fit.
  claim never panics except [prelude.Slice.sum]
  claim never uses files except [files.read]

  // Either it exits with 2 and prints nothing, or it compares the two folders' libraries.
  claim Upgrade.new called or ((fails or result == 2) and Console.print never called)
  claim before Upgrade.new(before, after) {
    has_libraries_of(old_folder, before) and has_libraries_of(new_folder, after)
  }

  // Each old library is in a pair, and each export or version that it loses is printed.
  claim after Upgrade.new(_, _) returned _ {
    any Upgrade.pairs(_) returned pairs {
      every pair in pairs { report.lists_losses(pair.changes) }
    }
  }

  claim every Upgrade.new(before, after) returned _ {
    every Upgrade.pairs(_) returned pairs { upgrade.are_all_paired(before, after, pairs) }
  }

  // Every program is checked against all the pairs. The exit code is 2 if one couldn't be read, and
  // otherwise it's 1 just if one is affected or a pair fails.
  claim before check_against(sorter, _, _, _) {
    every Upgrade.pairs(_) returned pairs { identical(sorter.pairs, pairs[..]) }
  }

  claim before check_against(_, _, dropped, _) {
    any DroppedNeeds.new(_) returned found { identical(found, dropped) }
  }

  claim if succeeds and result != 2 {
    every program in programs { check_against(_, program, _, _) returned _ }
  }

  claim if succeeds {
    every Upgrade.pairs(_) returned pairs {
      result
        == if check_against failed _ {
          2
        } else if check_against returned true or any pair in pairs { pair.is_breaking() } {
          1
        } else {
          0
        }
    }
  }

  (some(old_files), some(new_files)) =
    (load_libraries(old_folder), load_libraries(new_folder)) else return exit_trouble
  if old_files.is_empty() {
    fail trouble(inputs.named(old_folder), "it has no shared library")
  }

  before = parse_libraries(old_files)
  after = parse_libraries(new_files)
  package = Upgrade.new(before, after)
  pairs = package.pairs()
  sorter = Sorter.new(pairs)
  dropped = DroppedNeeds.new(package)

  var findings = List.filled(pairs.size, List<report.Finding>()), tally = report.Tally {}
  for program in programs {
    invariant (tally.affected > 0) == (check_against returned true)
    invariant (tally.unreadable > 0) == (check_against failed _)

    is_affected = check_against(sorter, program, dropped, edit findings) catch e {
      _ = complain(exit_trouble, e.message)
      tally.unreadable += 1
      continue
    }

    if is_affected { tally.affected += 1 } else { tally.unaffected += 1 }
  }

  report.package(pairs, findings, package.newcomers())
  Console.print(report.package_summary(pairs, tally))

  // Stating this after the last print keeps the proof short.
  prove every pair in pairs { report.lists_losses(pair.changes) }
  verdict(pairs.any(pair => pair.is_breaking()), tally)
}

spec fn was_listed(operands: [cli.File], files: [Input]) -> Bool {
  any inputs.list(given) returned listed { given == operands and listed == files }
}

fn compare_operands(old_build: cli.File, new_build: cli.File, programs: [cli.File]) -> u8 {
  claim never panics except [prelude.Slice.sum]
  claim never uses files except [files.read]

  // Two files or two folders are compared against all the programs that were listed, and that
  // verdict is the result. There's no other.
  claim before compare_files(old_file, new_file, checked) {
    old_file == inputs.named(old_build)
      and new_file == inputs.named(new_build)
      and was_listed(programs, checked)
  }

  claim before compare_packages(old_folder, new_folder, checked) {
    old_folder == old_build and new_folder == new_build and was_listed(programs, checked)
  }

  claim succeeds == (compare_files returned _ or compare_packages returned _)
  claim if succeeds {
    compare_files returned result or compare_packages returned result
  }

  claim compare_files.calls.size + compare_packages.calls.size <= 1

  match (inputs.is_folder(old_build), inputs.is_folder(new_build)) {
    (false, false) =>
      compare_files(inputs.named(old_build), inputs.named(new_build), inputs.list(programs))
    (true, true) => compare_packages(old_build, new_build, inputs.list(programs))
    (true, false) => fail only_one_folder(old_build, new_build)
    (false, true) => fail only_one_folder(new_build, old_build)
  }
}

fn only_one_folder(folder: cli.File, other: cli.File) -> Trouble {
  trouble(inputs.named(folder), "it's a folder, but {other.text()} isn't")
}

// A report that's cut short mustn't pass for a whole one.
fn once_delivered(exit_code: u8) -> u8 {
  :failed(reason) = Stdout.flush() else return exit_code
  complain(exit_trouble, io.Error { path: "standard output", reason }.unquoted())
}

fn run(command: Command) -> u8 {
  match command {
    :show(files) => once_delivered(show(inputs.list(files)))
    :compare(old_build, new_build, programs) =>
      once_delivered(compare_operands(old_build, new_build, programs))
    :shorten(file, new_path, options) => shorten_file(file, options.only, new_path)
    :samples(folder, options) => once_delivered(write_samples(folder.path(), options.target))
  }
}

fn main() -> u8 {
  // The files on the command line are the ones that are compared, and the verdict is the exit code.
  claim after cli.read<Command>(_, _, _, _, _) returned :compare(old_build, new_build, programs) {
    compare_operands(old_build, new_build, programs) called
  }

  claim if Stdout.flush never returned :failed(_) {
    every compare_operands(_, _, _) returned exit_code { result == exit_code }
  }

  claim if compare_operands failed _ { result == 2 }

  // Likewise, an edit is only made as the command line asks, and its outcome is the exit code.
  claim before rewrite_path(file, only, new_path) {
    any cli.read<Command>(_, _, _, _, _) returned :shorten(named, asked_for, options) {
      file == named and only == options.only and new_path == system.raw_name_bytes(asked_for)
    }
  }

  claim after cli.read<Command>(_, _, _, _, _) returned :shorten(_, _, _) { shorten_file called }
  claim rewrite_path.calls.size <= 1
  claim every shorten_file(_, _, _) returned exit_code { result == exit_code }
  claim if rewrite_path failed _ { result != 0 }

  // Printing only fills a buffer, so a verdict stands only if the report has been delivered.
  claim after compare_operands(_, _, _) returned _ { Stdout.flush called }
  claim after show(_) returned _ { Stdout.flush called }
  claim after write_samples(_, _) returned _ { Stdout.flush called }
  claim if Stdout.flush returned :failed(_) { result == 2 }

  // And each file that's named is shown.
  claim after cli.read<Command>(_, _, _, _, _) returned :show(files) {
    any show(shown) returned _ { was_listed(files, shown) }
  }

  command = cli.read<Command>("elfreq") catch e { return cli.report(e) }
  run(command) catch e { complain(exit_trouble, e.message) }
}
