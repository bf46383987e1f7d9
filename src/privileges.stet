// What gives a program more rights than its user has. Linux can strip these from a file at any
// write.
import file_details
import io

pub type Privilege = setuid | setgid | capabilities

// The file has these, so it mustn't be written.
pub data Refusal { held: List<Privilege> }

pub fn require_none(file: io.File) {
  mode = file_details.metadata_of(file).mode
  attributes = file_details.attributes(file) catch io.Error { reason: :unsupported, .. } { [] }
  held = Privilege.all.filter(privilege => match privilege {
    :setuid => (mode & 0o4000) != 0
    :setgid => (mode & 0o2000) != 0
    :capabilities => attributes.any(name => name == "security.capability".bytes)
  })

  if not held.is_empty() { fail Refusal { held } }
}
