// Words the results. Each line begins with a label, so that scripts can pick lines out.
import ./binary { Binary }
import ./symbols { Symbol }

// Names come from files that anyone may have made, so they mustn't be able to forge a line or
// control the terminal. Bytes that aren't safe to print are written as \xNN.
pub fn escape(bytes: [u8]) -> Text {
  var text = "", at = 0
  while at < bytes.size {
    if bytes.decode_char(at) is some((char, size))
        and char >= ' '
        and char != '\\'
        and not char.is_unsafe_to_print() {
      text.push_char(char)
      at += size
    } else {
      text.add("\\x{bytes[at].hex(2)}")
      at += 1
    }
  }

  text
}

fn line(label: Str, value: Str) -> Text { "{label.pad_end(8)} {value}" }

fn describe(symbol: Symbol) -> Text {
  var text = escape(symbol.name.bytes)
  if symbol.version is some(version) {
    text.add(if version.role is :preferred { "@@" } else { "@" })
    text.add(escape(version.name.bytes))
  }

  if symbol.binding is :weak { text.add(" (weak)") }
  text
}

// The order of a symbol table changes from build to build, so symbols are listed by name.
fn describe_all(table: [Symbol]) -> List<Text> { table.map(symbol => describe(symbol)).sorted() }

pub fn show(file_name: [u8], binary: Binary, print: fn(Str)) {
  print(line("file", escape(file_name)))
  print(line("target", binary.target.describe()))
  if not binary.is_dynamic { print(line("note", "no dynamic section")) }
  if binary.soname is some(soname) { print(line("soname", escape(soname.bytes))) }
  for name in binary.needed { print(line("needs", escape(name.bytes))) }
  for path in binary.search_paths { print(line(path.kind.name, escape(path.name.bytes))) }
  for text in describe_all(binary.symbols.filter(symbol => symbol.is_import())) {
    print(line("imports", text))
  }

  for text in describe_all(binary.symbols.filter(symbol => symbol.is_export())) {
    print(line("exports", text))
  }
}
