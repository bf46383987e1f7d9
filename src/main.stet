// The command line. Each command's own code is in commands/.
import cli
import io
import system
import ./binary
import ./commands/compare { compare_operands }
import ./commands/shorten_file { rewrite_path, shorten_file }
import ./commands/show { show }
import ./commands/write_samples { write_samples }
import ./inputs { was_listed }
import ./outcome { complain, exit_trouble }
import ./samples

// Only `shorten` and `samples` write, and `samples` only makes new files.
claim never uses files except [files.read, rewrite_path, io.make_folders, io.save_new]

// Tells what a shared library needs, provides and has dropped since its last build.
type Command =
  | show(files: Files)  // list the names, search paths, imports and exports of files or folders
  // list what a new build of a library or a folder has dropped, and who uses it
  | compare(old_build: cli.File, new_build: cli.File, programs: List<cli.File>)
  // overwrite the search path with one that fits in its place
  | shorten(file: cli.File, new_path: Text, ShortenOptions)
  | samples(folder: cli.File, SampleOptions)  // write tiny files to try the other commands on

Command is cli.Cli

data ShortenOptions {
  only: binary.PathKind?,  // change just this kind of search path
}

ShortenOptions is cli.Cli { only as "--only" }

data SampleOptions {
  target: samples.SampleTarget = :le64,  // the byte order and word size
}

SampleOptions is cli.Cli { target as "--target" }

type Files = List<cli.File> where it.size > 0

// A report that's cut short mustn't pass for a whole one.
fn once_delivered(exit_code: u8) -> u8 {
  :failed(reason) = Stdout.flush() else return exit_code
  complain(exit_trouble, io.Error { path: "standard output", reason }.unquoted())
}

fn run(command: Command) -> u8 {
  match command {
    :show(files) => once_delivered(show(inputs.list(files)))
    :compare(old_build, new_build, programs) =>
      once_delivered(compare_operands(old_build, new_build, programs))
    :shorten(file, new_path, options) => shorten_file(file, options.only, new_path)
    :samples(folder, options) => once_delivered(write_samples(folder.path(), options.target))
  }
}

fn main() -> u8 {
  // The files on the command line are the ones that are compared, and the verdict is the exit code.
  claim after cli.read<Command>(_, _, _, _, _) returned :compare(old_build, new_build, programs) {
    compare_operands(old_build, new_build, programs) called
  }

  claim if Stdout.flush never returned :failed(_) {
    every compare_operands(_, _, _) returned exit_code { result == exit_code }
  }

  claim if compare_operands failed _ { result == 2 }

  // Likewise, an edit is only made as the command line asks, and its outcome is the exit code.
  claim before rewrite_path(file, only, new_path) {
    any cli.read<Command>(_, _, _, _, _) returned :shorten(named, asked_for, options) {
      file == named and only == options.only and new_path == system.raw_name_bytes(asked_for)
    }
  }

  claim after cli.read<Command>(_, _, _, _, _) returned :shorten(_, _, _) { shorten_file called }
  claim rewrite_path.calls.size <= 1
  claim every shorten_file(_, _, _) returned exit_code { result == exit_code }
  claim if rewrite_path failed _ { result != 0 }

  // Printing only fills a buffer, so a verdict stands only if the report has been delivered.
  claim after compare_operands(_, _, _) returned _ { Stdout.flush called }
  claim after show(_) returned _ { Stdout.flush called }
  claim after write_samples(_, _) returned _ { Stdout.flush called }
  claim if Stdout.flush returned :failed(_) { result == 2 }

  // And each file that's named is shown.
  claim after cli.read<Command>(_, _, _, _, _) returned :show(files) {
    any show(shown) returned _ { was_listed(files, shown) }
  }

  command = cli.read<Command>("elfreq") catch e { return cli.report(e) }
  run(command) catch e { complain(exit_trouble, e.message) }
}
