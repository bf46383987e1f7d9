// Puts small programs and libraries on the simulated machine, for the tests of folders.
import file_details
import server/scenarios
import ./builder { Blueprint, PlannedSymbol }
import ./image { Target }
import ./samples { SampleTarget }

pub const arm = Target { ..SampleTarget.le32.target(), machine_code: 40 }

// `table` has symbols with spaces between them, and a ? in front of each that's undefined.
pub fn elf(
  table: Str,
  soname: Text? = none,
  needed: Str = "",
  target: Target = SampleTarget.le32.target(),
) -> List<u8> {
  symbols = table.words().map(word => PlannedSymbol {
    name: word.trim_prefix("?"),
    is_defined: not word.starts_with("?"),
  })

  builder.build(target, Blueprint {
    soname,
    symbols,
    needed: needed.words().map(word => copy word),
  })
}

pub fn with_type(take bytes: List<u8>, file_type: u8) -> List<u8> {
  bytes[16] = file_type
  bytes
}

pub const script: List<u8> = copy "#!/bin/sh\nexec viewer\n".bytes

pub fn put(files: [(Str, List<u8>)]) {
  for (path, bytes) in files { scenarios.write_file(path, bytes) }
}

pub fn link(target: Path, at: Path) {
  scenarios.main_host().run_function(() => {
    file_details.make_symlink(target, at) catch _ { panic("no link") }
  })
}

pub fn set_mode(path: Path, mode: Int) {
  scenarios.main_host().run_function(() => {
    file_details.chmod(path, mode) catch _ { panic("no such file") }
  })
}

pub fn contents(name: Str) -> List<u8> {
  scenarios.read_file_bytes(name) else panic("no such file")
}
