// Finds the files that an operand stands for: itself, or the ELF files under it if it's a folder.
import cli
import io
import system
import ./image

// `name` is what reports call the file, and `inside` is its path in a named folder. If `problem` is
// set, there's nothing to read, and this only stands for a complaint.
pub data Input { name: Text, path: Path, inside: List<u8> = [], problem: Text? = none }

pub fn named(file: cli.File) -> Input { Input { name: file.text(), path: file.path() } }

// What can't be examined is taken for a file, so that reading it says what's wrong.
pub fn is_folder(file: cli.File) -> Bool {
  (io.stat(file.path()) catch _ { return false })?.kind == :folder
}

pub fn list(operands: [cli.File]) -> List<Input> {
  var found = List<Input>()
  for operand in operands {
    if is_folder(operand) { found.append(under(operand)) } else { found.push(named(operand)) }
  }

  found
}

// Returns what's to be read or complained of in a folder, in byte order of the paths.
pub fn under(folder: cli.File) -> List<Input> {
  var found = List<Input>()
  entries = io.walk(folder.path(), _ => true, on_failure: (below, e) => {
    found.push(Input { ..within(folder, below, folder.path()), problem: "{e.reason}" })
  }) catch e {
    return [Input { ..named(folder), problem: "{e.reason}" }]
  }

  for entry in entries {
    if entry.stat.kind is :file and not is_skipped(entry.path) {
      found.push(within(folder, entry.name, entry.path))
    }
  }

  if found.is_empty() {
    return [Input { ..named(folder), problem: "it has no program or shared library" }]
  }

  found.sorted_by(input => input.inside[..])
}

fn within(folder: cli.File, below: Str, path: Path) -> Input {
  slash = if folder.text().ends_with("/") { "" } else { "/" }
  Input { name: "{folder.text()}{slash}{below}", path, inside: system.raw_name_bytes(below) }
}

// A file that can't be read may be a program, so it stays, to be complained of in its turn.
fn is_skipped(path: Path) -> Bool {
  {
    var input = io.reader(path)
    _ = input.fill(image.identity_size)
    image.is_another_kind(input.buffered())
  } catch _ {
    false
  }
}
