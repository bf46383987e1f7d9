// The command line, and all of the program's reading and writing of files.
import cli
import io
import system
import ./binary
import ./comparison { Comparison }
import ./report
import ./samples

const exit_ok: u8 = 0
const exit_breaking: u8 = 1
const exit_trouble: u8 = 2

// Tells what a shared library needs, provides and has dropped since its last build.
type Command =
  | show(files: Files)  // list each file's names, search paths, imports and exports
  // list what a new build has dropped, and who uses it
  | compare(old_build: cli.File, new_build: cli.File, programs: List<cli.File>)
  | samples(folder: cli.File, SampleOptions)  // write tiny files to try the other commands on

Command is cli.Cli

data SampleOptions {
  target: samples.SampleTarget = :le64,  // the byte order and word size
}

SampleOptions is cli.Cli { target as "--target" }

type Files = List<cli.File> where it.size > 0

// A file that couldn't be read or written, or that isn't what the command needs.
type Trouble { message: Text }

fn trouble(file: cli.File, reason: Str) -> Trouble {
  Trouble { message: "{file.text()}: {reason}" }
}

fn complain(exit_code: u8, message: Str) -> u8 {
  io.report(exit_code, "elfreq: {system.unquoted_line(message)}")
}

fn load(file: cli.File) -> List<u8> {
  io.read(file.path()) catch e { fail Trouble { message: e.unquoted() } }
}

fn parse(file: cli.File, bytes: [u8]) -> binary.Binary {
  binary.read(bytes) catch damage { fail trouble(file, damage.message()) }
}

fn show_file(file: cli.File) {
  bytes = load(file)
  report.show(system.raw_name_bytes(file.text()), parse(file, bytes), line => Console.print(line))
}

// One bad file doesn't hide the others.
fn show(files: [cli.File]) -> u8 {
  var exit_code = exit_ok
  for file in files {
    show_file(file) catch e { exit_code = complain(exit_trouble, e.message) }
  }

  exit_code
}

// A static program has no exports, so comparing it would wrongly show that nothing was removed.
fn parse_library(file: cli.File, bytes: [u8]) -> binary.Binary {
  library = parse(file, bytes)
  if not library.is_dynamic { fail trouble(file, "it has no dynamic section") }
  library
}

// Returns true if the program is affected.
fn check_program(changes: Comparison, file: cli.File) -> Bool {
  bytes = load(file)
  lines = report.effects(changes, system.raw_name_bytes(file.text()), parse(file, bytes))
  for line in lines { Console.print(line) }
  not lines.is_empty()
}

fn compare(old_file: cli.File, new_file: cli.File, programs: [cli.File]) -> u8 {
  old_bytes = load(old_file)
  new_bytes = load(new_file)
  before = parse_library(old_file, old_bytes)
  after = parse_library(new_file, new_bytes)
  changes = Comparison.new(before, after)
  report.changes(changes, line => Console.print(line))

  var tally = report.Tally {}
  for program in programs {
    is_affected = check_program(changes, program) catch e {
      _ = complain(exit_trouble, e.message)
      tally.unreadable += 1
      continue
    }

    if is_affected { tally.affected += 1 } else { tally.unaffected += 1 }
  }

  Console.print(report.summary(changes, tally))
  if tally.unreadable > 0 { return exit_trouble }
  if changes.is_breaking() or tally.affected > 0 { exit_breaking } else { exit_ok }
}

// A file that's already there is never replaced, since it may be a real library.
fn write_samples(folder: Path, target: samples.SampleTarget) -> u8 {
  {
    io.make_folders(folder)
    for (name, bytes) in samples.files(target) {
      path: Path = "{folder}/{name}"
      io.save_new(path, bytes)
      Console.print(path.display())
    }
  } catch e {
    return complain(exit_trouble, e.unquoted())
  }

  exit_ok
}

fn run(command: Command) -> u8 {
  match command {
    :show(files) => show(files)
    :compare(old_build, new_build, programs) => compare(old_build, new_build, programs)
    :samples(folder, options) => write_samples(folder.path(), options.target)
  }
}

fn main() -> u8 {
  command = cli.read<Command>("elfreq") catch e { return cli.report(e) }
  run(command) catch e { complain(exit_trouble, e.message) }
}
