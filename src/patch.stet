// Works out which bytes to overwrite, so that one string gets shorter and no other changes.
import ./region { Name }

// These bytes replace the file's, from position `at`.
pub data Patch { at: Size, bytes: List<u8> }

pub type Refusal = too_long(room: Size) | has_zero_byte | alters(name: List<u8>)

// `others` are the names that mustn't change. A linker stores a name that's the end of another only
// once, so any of them may share the path's bytes.
pub fn plan(path: Name, new_path: [u8], others: [Name]) -> Patch {
  if new_path.size > path.bytes.size { fail Refusal.too_long(path.bytes.size) }
  if new_path.has(0) { fail Refusal.has_zero_byte }

  var bytes = copy new_path
  bytes.grow_to(erasable_size(path, new_path.size, others), 0)

  // A shared ending that happens to stay the same isn't written, and so isn't a reason to refuse.
  while not bytes.is_empty() and bytes[bytes.size - 1] == path.bytes[bytes.size - 1] {
    bytes.truncate(bytes.size - 1)
  }

  patch = Patch { at: path.at, bytes }
  if others.first_where(name => patch.touches(name)) is some(name) {
    fail Refusal.alters(name.bytes)
  }

  patch
}

// The rest of the old path is zeroed, so that it can't be found in the file, up to the first name
// that starts after the new path's terminator.
fn erasable_size(path: Name, new_size: Size, others: [Name]) -> Size {
  var size = path.bytes.size
  for name in others {
    if new_size < name.at - path.at < size { size = name.at - path.at }
  }

  size
}

// A name's terminator counts as part of it.
fn Patch.touches(self, name: Name) -> Bool {
  not @bytes.is_empty() and name.at < @at + @bytes.size and @at <= name.at + name.bytes.size
}

pub fn Patch.applied_to(self, file: [u8]) -> List<u8> {
  require @at + @bytes.size <= file.size

  var edited = copy file
  edited[@at..@at + @bytes.size].copy_from(@bytes)
  edited
}
