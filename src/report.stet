// Words the results. Each line begins with a label, so that scripts can pick lines out.
import ./binary { Binary, PathKind }
import ./comparison { Comparison, Impact }
import ./patch
import ./region { Name }
import ./shorten
import ./symbols { Symbol }

// Names come from files that anyone may have made, so they mustn't be able to forge a line or
// control the terminal. Bytes that aren't safe to print are written as \xNN.
pub fn escape(bytes: [u8]) -> Text {
  var text = "", at = 0
  while at < bytes.size {
    if bytes.decode_char(at) is some((char, size))
        and char >= ' '
        and char != '\\'
        and not char.is_unsafe_to_print() {
      text.push_char(char)
      at += size
    } else {
      text.add("\\x{bytes[at].hex(2)}")
      at += 1
    }
  }

  text
}

fn line(label: Str, value: Str) -> Text { "{label.pad_end(8)} {value}" }

pub fn describe(symbol: Symbol) -> Text {
  var text = escape(symbol.name.bytes)
  if symbol.version is some(version) {
    text.add(if version.role is :preferred { "@@" } else { "@" })
    text.add(escape(version.name.bytes))
  }

  if symbol.binding is :weak { text.add(" (weak)") }
  text
}

// The order of a symbol table changes from build to build, so symbols are listed by name. Names can
// overlap, and so add up to far more than the file, which is why each line is made as it's printed.
fn in_order(table: [Symbol]) -> List<Symbol> {
  table.sorted_by(symbol => (symbol.name.bytes, symbol.version?.name.bytes else []))
}

fn list_symbols(label: Str, table: [Symbol], print: fn(Str)) {
  for symbol in in_order(table) { print(line(label, describe(symbol))) }
}

pub fn show(file_name: [u8], binary: Binary, print: fn(Str)) {
  print(line("file", escape(file_name)))
  print(line("target", binary.target.describe()))
  if not binary.is_dynamic { print(line("note", "no dynamic section")) }
  if binary.soname is some(soname) { print(line("soname", escape(soname.bytes))) }
  for name in binary.needed { print(line("needs", escape(name.bytes))) }
  for path in binary.search_paths { print(line(path.kind.name, escape(path.name.bytes))) }
  list_symbols("imports", binary.symbols.filter(symbol => symbol.is_import()), print)
  list_symbols("exports", binary.symbols.filter(symbol => symbol.is_export()), print)
}

pub fn changes(comparison: Comparison, print: fn(Str)) {
  before = comparison.before
  after = comparison.after
  if comparison.changes_target() {
    print(line("target", "{before.target.describe()} -> {after.target.describe()}"))
  }

  if comparison.changes_soname() {
    print(line("soname", "{soname_text(before)} -> {soname_text(after)}"))
  }

  list_differences("needs", before.needed, after.needed, print)
  for kind in PathKind.all {
    list_differences(kind.name, before.paths(kind), after.paths(kind), print)
  }

  list_symbols("removed", comparison.removed, print)
  list_symbols("retired", comparison.retired, print)
  list_symbols("added", comparison.added, print)
}

fn soname_text(binary: Binary) -> Text {
  if binary.soname is some(name) { escape(name.bytes) } else { "(none)" }
}

fn list_differences(label: Str, before: [Name], after: [Name], print: fn(Str)) {
  old_names = Set.of(before.map(name => name.bytes))
  new_names = Set.of(after.map(name => name.bytes))
  for name in old_names.difference(new_names) { print(line(label, "-{escape(name)}")) }
  for name in new_names.difference(old_names) { print(line(label, "+{escape(name)}")) }
}

// Prints a line for each way in which the new build fails the program.
pub fn impact(
  comparison: Comparison,
  file_name: [u8],
  program: Binary,
  found: Impact,
  print: fn(Str),
) {
  name = escape(file_name)
  soname = soname_text(comparison.before)
  caveat = if program.target != comparison.before.target {
    ", but is built for another target"
  } else if comparison.before.soname is not none and not comparison.is_needed_by(program) {
    ", but doesn't list {soname} as needed"
  } else {
    ""
  }

  if found.loses_library {
    print(line("affects", "{name}: needs the old {soname}{caveat}"))
  }

  for symbol in in_order(found.lost) {
    print(line("affects", "{name}: uses {describe(symbol)}{caveat}"))
  }
}

// How many of the supplied programs had each outcome.
pub data Tally { affected: Int = 0, unaffected: Int = 0, unreadable: Int = 0 }

pub fn summary(comparison: Comparison, tally: Tally) -> Text {
  var text = "{comparison.removed.size.with_noun("export", "exports")} removed, {comparison.added.size.with_commas()} added"
  checked = tally.affected + tally.unaffected
  if checked > 0 {
    text.add(
      ", {tally.affected.with_commas()} of {checked.with_noun("program", "programs")} affected"
    )
  }

  if tally.unreadable > 0 {
    text.add(", {tally.unreadable.with_noun("file", "files")} not checked")
  }

  line("summary", text)
}

pub table path_refusal(refusal: shorten.Refusal) -> Str {
  :no_path         => "it has no such search path"
  :several_paths   => "it has several search paths, and --only has to pick out one"
  :unread_names    => "its sections keep their own names in the dynamic string table"
  :overlaps_tables => "the path's bytes are also part of a header or a table"
}

pub fn patch_refusal(refusal: patch.Refusal) -> Text {
  match refusal {
    :too_long(room) => "there's only room for a path of {room.with_noun("byte", "bytes")}"
    :has_zero_byte => "a path can't hold a zero byte"
    :alters(name) => "that would alter the name {escape(name)}, which shares the path's bytes"
  }
}
