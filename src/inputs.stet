// Finds the files that an operand stands for: itself, or the ELF files under it if it's a folder.
import cli
import io
import system
import ./image

// `name` is what reports call the file, and `inside` is its path in a named folder. If `problem` is
// set, there's nothing to read, and this only stands for a complaint.
pub data Input { name: Text, path: Path, inside: List<u8> = [], problem: Text? = none }

pub fn named(file: cli.File) -> Input { Input { name: file.text(), path: file.path() } }

// What can't be examined is taken for a file, so that reading it says what's wrong.
pub fn is_folder(file: cli.File) -> Bool {
  (io.stat(file.path()) catch _ { return false })?.kind == :folder
}

// Returns true if these files include the operand, or else all that was found under it.
spec fn is_covered(operand: cli.File, files: [Input]) -> Bool {
  files.has(named(operand)) or any under(folder) returned inside {
    folder == operand and every file in inside { files.has(file) }
  }
}

pub fn list(operands: [cli.File]) -> List<Input> {
  claim never panics
  claim every operand in operands { is_covered(operand, result) }

  var found = List<Input>()
  for operand in operands {
    if is_folder(operand) { found.append(under(operand)) } else { found.push(named(operand)) }
  }

  found
}

// Returns true if the operands have been listed, and these are the files that they stand for.
pub spec fn was_listed(operands: [cli.File], files: [Input]) -> Bool {
  any list(given) returned listed { given == operands and listed == files }
}

spec fn is_accounted_for(entry: io.WalkEntry, files: [Input]) -> Bool {
  entry.stat.kind is not :file
    or is_skipped(entry.path) returned true
    or any input in files { input.path == entry.path }
}

// Returns what's to be read or complained of in a folder, in byte order of the paths.
pub fn under(folder: cli.File) -> List<Input> {
  // It's the named folder that's walked, and it always yields something.
  claim before io.walk(path, _, _) { path == folder.path() }
  claim not result.is_empty()

  // Each regular file is listed, unless its first bytes showed that it's of another kind.
  claim (any input in result { input.problem is not none })
    or any io.walk(_, _, _) returned entries {
      every entry in entries { is_accounted_for(entry, result) }
    }

  var found = List<Input>()
  entries = io.walk(folder.path(), _ => true, on_failure: (below, e) => {
    found.push(Input { ..within(folder, below, folder.path()), problem: "{e.reason}" })
  }) catch e {
    return [Input { ..named(folder), problem: "{e.reason}" }]
  }

  for at, entry in entries {
    invariant every done in entries[..at] { is_accounted_for(done, found) }

    if entry.stat.kind is :file and not is_skipped(entry.path) {
      found.push(within(folder, entry.name, entry.path))
    }
  }

  if found.is_empty() {
    return [Input { ..named(folder), problem: "it has no program or shared library" }]
  }

  found.sorted_by(input => input.inside[..])
}

fn within(folder: cli.File, below: Str, path: Path) -> Input {
  slash = if folder.text().ends_with("/") { "" } else { "/" }
  Input { name: "{folder.text()}{slash}{below}", path, inside: system.raw_name_bytes(below) }
}

// A file that can't be read may be a program, so it stays, to be complained of in its turn.
fn is_skipped(path: Path) -> Bool {
  claim before io.reader(opened) { opened == path }
  claim if result { image.is_another_kind returned true }

  {
    var input = io.reader(path)
    _ = input.fill(image.identity_size)
    image.is_another_kind(input.buffered())
  } catch _ {
    false
  }
}
