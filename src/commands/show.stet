// The command `show`, which lists what each file needs and provides.
import system
import ../inputs { Input }
import ../loading { load, parse, was_read }
import ../outcome { complain, exit_ok, exit_trouble }
import ../report

// One bad file doesn't hide the others.
pub fn show(files: [Input]) -> u8 {
  claim never panics
  claim never uses files except [files.read]
  claim every file in files { show_file(file) called }

  var exit_code = exit_ok
  for file in files {
    show_file(file) catch e { exit_code = complain(exit_trouble, e.message) }
  }

  exit_code
}

fn show_file(file: Input) {
  claim if succeeds {
    any report.show(_, found) returned _ { was_read(file, found) }
  }

  bytes = load(file)
  report.show(system.raw_name_bytes(file.name), parse(file, bytes))
}
