// Loads and parses an input, and words whatever goes wrong as a complaint about that file.
import io
import system
import ./binary { Binary }
import ./image
import ./inputs { Input }
import ./outcome { Trouble, trouble }

// Another kind of file may be huge or endless, so it's refused before the rest of it is read.
pub fn check_start(file: Input, start: [u8]) {
  _ = image.identify(start) catch damage { fail trouble(file, damage.message()) }
}

pub fn load(file: Input) -> List<u8> {
  // It's the named file that's read, all of it, and with no limit on its size.
  claim before io.reader(path) { path == file.path }
  claim before io.Reader.read_all(_, limit) { limit == system.no_limit }
  claim if succeeds { io.Reader.read_all returned result }

  // What only stands for a complaint is never taken for a file.
  claim if file.problem is not none { fails }

  if file.problem is some(reason) { fail trouble(file, reason) }
  {
    var input = io.reader(file.path)
    _ = input.fill(image.identity_size)
    check_start(file, input.buffered())
    input.read_all()
  } catch io.Error(e) {
    if not file.inside.is_empty() { fail trouble(file, "{e.reason}") }
    fail Trouble { message: e.unquoted() }
  }
}

pub fn parse(file: Input, bytes: [u8]) -> Binary {
  binary.read(bytes) catch damage { fail trouble(file, damage.message()) }
}

// Returns true if the file has been loaded, and this is what the reader makes of its bytes.
pub spec fn was_read(file: Input, found: Binary) -> Bool {
  any load(loaded) returned bytes {
    loaded == file and binary.read(bytes) returns parsed and parsed == found
  }
}
