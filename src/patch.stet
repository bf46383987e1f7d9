// Works out which bytes to overwrite, so that one string gets shorter and no other changes.
import ./region { Name }

// These bytes replace the file's, from position `at`.
pub data Patch { at: Size, bytes: List<u8> }

pub type Refusal = too_long(room: Size) | has_zero_byte | alters(name: List<u8>)

// Returns true if the name's bytes and its terminator are the same after the patch.
pub spec fn keeps(patch: Patch, file: [u8], name: Name) -> Bool {
  every i in 0..patch.bytes.size {
    if name.at <= patch.at + i <= name.at + name.bytes.size {
      patch.at + i < file.size and patch.bytes[i] == file[patch.at + i]
    }
  }
}

// `others` are the names that mustn't change. A linker stores a name that's the end of another only
// once, so any of them may share the path's bytes.
pub fn plan(file: [u8], path: Name, new_path: [u8], others: [Name]) -> Patch {
  require file.get(path.at + path.bytes.size) == 0

  claim if succeeds {
    every name in others { keeps(result, file, name) }
  }

  claim if succeeds {
    result.at == path.at and result.bytes.size == path.bytes.size + 1
  }

  claim if succeeds {
    new_path.size <= path.bytes.size
      and result.bytes[..new_path.size] == new_path
      and result.bytes[new_path.size] == 0
  }

  // A path that fits is accepted if no other name shares its bytes.
  claim if new_path.size <= path.bytes.size
      and not new_path.has(0)
      and others.all(
        name => name.at + name.bytes.size < path.at or name.at >= path.at + path.bytes.size
      ) {
    succeeds
  }

  if new_path.size > path.bytes.size { fail Refusal.too_long(path.bytes.size) }
  if new_path.has(0) { fail Refusal.has_zero_byte }

  // The patch has the whole path and its terminator, even where they're unchanged. After a failed
  // sync, bytes that look right may not be on the disk, so a second run has to write them again.
  stored = file[path.at..path.at + path.bytes.size + 1]
  var bytes = copy stored
  bytes[..new_path.size].copy_from(new_path)
  bytes[new_path.size..erasable_size(path, new_path.size, others)].fill(0)

  // A shared ending that happens to stay the same isn't a reason to refuse.
  changed = changed_size(stored, bytes)
  for name in others {
    if changed > 0 and name.at < path.at + changed and path.at <= name.at + name.bytes.size {
      fail Refusal.alters(name.bytes)
    }
  }

  Patch { at: path.at, bytes }
}

// The rest of the old path is zeroed, so that it can't be found in the file, up to the first name
// that starts after the new path's terminator.
fn erasable_size(path: Name, new_size: Size, others: [Name]) -> Size {
  var size = path.bytes.size
  for name in others {
    if new_size < name.at - path.at < size { size = name.at - path.at }
  }

  size
}

// Returns how many bytes there are up to the last that differs.
fn changed_size(before: [u8], after: [u8]) -> Size {
  require before.size == after.size

  var size = before.size
  while size > 0 and before[size - 1] == after[size - 1] { size -= 1 }
  size
}

pub fn Patch.applied_to(self, file: [u8]) -> List<u8> {
  require @at + @bytes.size <= file.size
  claim result.size == file.size
  claim every at in 0..file.size {
    result[at] == if @at <= at < @at + @bytes.size { @bytes[at - @at] } else { file[at] }
  }

  var edited = copy file
  edited[@at..@at + @bytes.size].copy_from(@bytes)
  edited
}
