// Builds symbols and files from a short notation, for the other tests.
import ./binary { Binary }
import ./dynamic { Dynamic, Entry }
import ./image { Image, Segment }
import ./libraries { Library }
import ./region { Name, Region }
import ./report
import ./samples { SampleTarget }
import ./symbols { Symbol }
import ./versions { Definition, Role, Version }

pub fn name(text: Str) -> Name { Name { at: 0, bytes: text.bytes } }

// Reads f, f@, f@V or f@@V. A ? in front makes the symbol undefined. V1 is the first version.
pub fn symbol(text: Str) -> Symbol {
  is_undefined = text.starts_with("?")
  (bare, suffix) = text.trim_prefix("?").cut('@')
  var version: Version? = none
  if suffix is some(rest) and rest != "" {
    role: Role = if is_undefined {
      :needed
    } else if rest.starts_with("@") {
      :preferred
    } else {
      :retired
    }

    title = rest.trim_prefix("@")
    version = Version { name: name(title), role, is_first: title == "V1" and not is_undefined }
  }

  section: u16 = if is_undefined { 0 } else { 1 }
  Symbol {
    name: name(bare),
    version,
    is_legacy: suffix == "",
    section,
    binding: :global,
    is_hidden: false,
    is_copied: false,
  }
}

// Returns a file that has these symbols, with spaces between them.
pub fn file(table: Str, soname: Str? = "libx.so.1", needed: Str = "") -> Binary {
  Binary {
    target: SampleTarget.le64.target(),
    is_dynamic: true,
    soname: soname.map(text => name(text)),
    needed: needed.words().map(word => name(word)),
    symbols: table.words().map(word => symbol(word)),
  }
}

// Returns the library with these versions. A * in front marks a base entry.
pub fn defining(library: Binary, versions: Str) -> Binary {
  defined_versions = versions.words()
    .map(word => Definition { name: name(word.trim_prefix("*")), is_base: word.starts_with("*") })

  Binary { ..library, defined_versions }
}

// Reads "SONAME: SYMBOLS > NEEDS", which may stop after any part. The library's path is its soname,
// unless "PATH=" comes first, and then the soname may be left out. A ! in front gives it another
// target.
pub fn library(text: Str) -> Library {
  (names, contents) = text.trim_prefix("!").cut(':')
  (path, stated) = names.cut('=')
  soname = stated else path
  (table, needed) = (contents else "").cut('>')
  var binary = file(table, if soname.is_empty() { none } else { soname }, needed else "")
  if text.starts_with("!") { binary.target = SampleTarget.be32.target() }
  Library { name: path, inside: path.bytes, binary }
}

// `package` has semicolons between its libraries.
pub fn libraries_of(package: Str) -> List<Library> {
  package.split(';').map(text => library(text.trim()))
}

// Returns the symbols as a report writes them, with spaces between them.
pub fn described(table: [Symbol]) -> Text { table.map(one => report.describe(one)).join(" ") }

// What a build may have of a name: each way to export it, and a mere mention.
const forms: List<Text> = ["NAME", "NAME@", "NAME@V1", "NAME@@V1", "NAME@V2", "NAME@@V2", "?NAME"]

pub const subset_count = 1 << forms.size

// Returns the forms of the name that the bits pick.
pub fn subset(bits: Int, of: Str) -> List<Text> {
  var chosen = List<Text>()
  for index, form in forms {
    if ((bits >> index) & 1) == 1 { chosen.push(form.replace("NAME", of)) }
  }

  chosen
}

// Returns the dynamic section of a file whose only segment has `bytes` at address 0.
pub fn dynamic_section(
  sample: SampleTarget,
  bytes: [u8],
  tags: [(u64, u64)],
  strings: [u8],
) -> Dynamic {
  from bytes, strings

  target = sample.target()
  contents = Region { bytes, layout: target.layout, part: :segment }
  Dynamic {
    image: Image {
      target,
      segments: [Segment { address: 0, contents }],
      dynamic: none,
      sections: [],
    },
    entries: tags.map(((tag, value)) => Entry { tag, value }),
    strings: Region { bytes: strings, layout: target.layout, part: :strings },
  }
}

// Replaces an entry of a file's dynamic section with this tag and value.
pub fn set_entry(edit bytes: List<u8>, index: Size, entry: (u64, u64)) {
  section = image.read(bytes).dynamic else panic("no dynamic section")
  word = section.layout.word_size.bytes
  is_little = section.layout.order is :little
  start = section.at + 2 * word * index
  for position, number in [entry.0, entry.1] {
    at = start + position * word
    bytes[at..at + word].copy_from(number.le_bytes()[..word])
    if not is_little { bytes[at..at + word].reverse() }
  }
}
