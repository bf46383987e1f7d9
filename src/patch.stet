// Works out which bytes to overwrite, so that one string gets shorter and no other changes.
import ./region { Name }

// These bytes replace the file's, from position `at`.
pub data Patch { at: Size, bytes: List<u8> }

pub type Refusal = too_long(room: Size) | has_zero_byte | alters(name: List<u8>)

// `others` are the names that mustn't change. A linker stores a name that's the end of another only
// once, so any of them may share the path's bytes.
pub fn plan(path: Name, new_path: [u8], others: [Name]) -> Patch {
  if new_path.size > path.bytes.size { fail Refusal.too_long(path.bytes.size) }
  if new_path.has(0) { fail Refusal.has_zero_byte }

  var bytes = copy path.bytes
  bytes[..new_path.size].copy_from(new_path)
  bytes[new_path.size..erasable_size(path, new_path.size, others)].fill(0)

  // A shared ending that happens to stay the same isn't a reason to refuse.
  changed = changed_size(path.bytes, bytes)
  for name in others {
    if changed > 0 and name.at < path.at + changed and path.at <= name.at + name.bytes.size {
      fail Refusal.alters(name.bytes)
    }
  }

  // The patch has the whole path and its terminator, even where they're unchanged. After a failed
  // sync, bytes that look right may not be on the disk, so a second run has to write them again.
  bytes.push(0)
  Patch { at: path.at, bytes }
}

// The rest of the old path is zeroed, so that it can't be found in the file, up to the first name
// that starts after the new path's terminator.
fn erasable_size(path: Name, new_size: Size, others: [Name]) -> Size {
  var size = path.bytes.size
  for name in others {
    if new_size < name.at - path.at < size { size = name.at - path.at }
  }

  size
}

// Returns how many bytes there are up to the last that differs.
fn changed_size(before: [u8], after: [u8]) -> Size {
  require before.size == after.size

  var size = before.size
  while size > 0 and before[size - 1] == after[size - 1] { size -= 1 }
  size
}

pub fn Patch.applied_to(self, file: [u8]) -> List<u8> {
  require @at + @bytes.size <= file.size

  var edited = copy file
  edited[@at..@at + @bytes.size].copy_from(@bytes)
  edited
}
