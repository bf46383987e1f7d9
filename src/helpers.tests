// Builds symbols and files from a short notation, for the other tests.
import ./binary { Binary }
import ./region { Name }
import ./samples { SampleTarget }
import ./symbols { Symbol }
import ./versions { Role, Version }

pub fn name(text: Str) -> Name { Name { at: 0, bytes: text.bytes } }

// Reads f, f@V or f@@V. A ? in front makes the symbol undefined.
pub fn symbol(text: Str) -> Symbol {
  is_undefined = text.starts_with("?")
  (bare, suffix) = text.trim_prefix("?").cut('@')
  var version: Version? = none
  if suffix is some(rest) {
    role: Role = if is_undefined {
      :needed
    } else if rest.starts_with("@") {
      :preferred
    } else {
      :retired
    }

    version = Version { name: name(rest.trim_prefix("@")), role }
  }

  section: u16 = if is_undefined { 0 } else { 1 }
  Symbol {
    name: name(bare),
    version,
    section,
    binding: :global,
    is_hidden: false,
    is_copied: false,
  }
}

// Returns a file that has these symbols, with spaces between them.
pub fn file(table: Str, soname: Str? = "libx.so.1", needed: Str = "") -> Binary {
  Binary {
    target: SampleTarget.le64.target(),
    is_dynamic: true,
    soname: soname.map(text => name(text)),
    needed: needed.words().map(word => name(word)),
    symbols: table.words().map(word => symbol(word)),
  }
}
