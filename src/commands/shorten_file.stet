// The command `shorten`, which holds the only code that changes an existing file.
import cli
import file_details
import io
import system
import ../binary { PathKind }
import ../image
import ../inputs
import ../loading { check_start, parse }
import ../outcome { Trouble, complain, exit_ok, exit_refused }
import ../patch
import ../privileges
import ../report
import ../shorten

pub fn shorten_file(file: cli.File, only: PathKind?, new_path: Str) -> u8 {
  claim never panics
  claim never uses files except [rewrite_path]

  // A refusal writes nothing, and the exit code is only 0 once the edit is on the disk.
  claim if succeeds and result != 0 { io.File.write_at never called }
  claim if succeeds and result == 0 {
    rewrite_path(file, only, system.raw_name_bytes(new_path)) returned _
  }

  rewrite_path(file, only, system.raw_name_bytes(new_path)) catch e {
    reason = match e {
      privileges.Refusal(refusal) => report.privilege_refusal(refusal)
      shorten.Refusal(refusal) => report.path_refusal(refusal)
      patch.Refusal(refusal) => report.patch_refusal(refusal)
      io.Error(failure) => fail Trouble { message: failure.unquoted() }
      Trouble(other) => fail other
    }

    return complain(exit_refused, "{file.text()}: not changed: {reason}")
  }

  exit_ok
}

// The file is written in place, so it keeps its hard links and its owner. The lock keeps another
// run from changing it between the read and the write.
pub fn rewrite_path(file: cli.File, only: PathKind?, new_path: [u8]) {
  // All that's written is a patch that was accepted for the bytes that were read, for the names
  // that they hold, and for the path that was asked for.
  claim before io.File.write_at(_, at, written) {
    any shorten.plan(planned_for, names, kind, path) returned accepted {
      at == accepted.at
        and written == accepted.bytes
        and kind == only
        and path == new_path
        and binary.read(planned_for) returns parsed
        and parsed == names
        and any io.File.read_all(_, _) returned stored { stored == planned_for }
    }
  }

  // There's just one write, and it lies inside the file, which so keeps its length.
  claim io.File.write_at.calls.size <= 1
  claim before io.File.write_at(_, at, written) {
    every io.File.read_all(_, _) returned stored { 0 <= at and at + written.size <= stored.size }
  }

  // A write can strip a file's setuid bit, setgid bit and capabilities, so the file that's written
  // has been found to have none. Nothing else that's allowed below can change them.
  claim before io.File.write_at(target, _, _) {
    any file_details.metadata_of<io.File>(asked) returned found {
      identical(asked, target) and (found.mode & 0o6000) == 0
    }
  }

  claim before io.File.write_at(target, _, _) {
    (any file_details.attributes<io.File>(asked) returned names {
      identical(asked, target) and every name in names { name != "security.capability".bytes }
    }) or file_details.attributes failed io.Error { reason: :unsupported, .. }
  }

  // Only the named file is opened. It's locked before it's read, and synced after it's written.
  claim before io.open_to_write(path, create, _) { path == file.path() and not create }
  claim before io.File.read_all(_, _) { io.File.lock returned _ }
  claim before io.File.sync(_) { io.File.write_at returned _ }

  claim never uses files except [
    files.read,
    io.open_to_write,
    io.File.lock,
    io.File.write_at,
    io.File.sync,
  ]
  claim if succeeds { io.File.write_at returned _ and io.File.sync returned _ }

  handle = io.open_to_write(file.path(), create: false)
  if handle.stat().kind is not :file { fail handle.error(:not_file) }
  handle.lock()
  if handle.read_exact(0, image.identity_size) is some(start) {
    check_start(inputs.named(file), start)
  }

  bytes = handle.read_all()
  before = parse(inputs.named(file), bytes)
  privileges.require_none(handle)
  change = shorten.plan(bytes, before, only, new_path)
  {
    handle.write_at(change.at, change.bytes)
    handle.sync()
  } catch e {
    fail Trouble { message: "{e.unquoted()}, so its path may be partly written" }
  }
}
