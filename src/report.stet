// Words the results. Each line begins with a label, so that scripts can pick lines out.
import system
import ./binary { Binary, PathKind, has_version }
import ./comparison { Comparison }
import ./exports { is_lost }
import ./impact { Impact }
import ./moves { Move }
import ./patch
import ./privileges
import ./region { Name }
import ./shorten
import ./symbols { Symbol }
import ./upgrade { Pair }

// Names come from files that anyone may have made, so they mustn't be able to forge a line or
// control the terminal. Bytes that aren't safe to print are written as \xNN.
pub fn escape(bytes: [u8]) -> Text {
  var text = "", at = 0
  while at < bytes.size {
    if bytes.decode_char(at) is some((char, size))
        and char >= ' '
        and char != '\\'
        and not char.is_unsafe_to_print() {
      text.push_char(char)
      at += size
    } else {
      text.add("\\x{bytes[at].hex(2)}")
      at += 1
    }
  }

  text
}

fn line(label: Str, value: Str) -> Text {
  claim result.starts_with(label) and result.ends_with(value)

  "{label.pad_end(8)} {value}"
}

fn print_all(lines: [Text]) {
  claim every text in lines { Console.print(text) called }

  for text in lines { Console.print(text) }
}

pub fn describe(symbol: Symbol) -> Text {
  claim result.starts_with(escape(symbol.name.bytes))

  var text = escape(symbol.name.bytes)
  if symbol.version is some(version) {
    text.add(if version.role is :preferred { "@@" } else { "@" })
    text.add(escape(version.name.bytes))
  } else if symbol.is_legacy and symbol.is_export() {
    text.add("@")
  }

  if symbol.binding is :weak { text.add(" (weak)") }
  text
}

// The order of a symbol table changes from build to build, so symbols are listed by name. Names can
// overlap, and so add up to many times the file, which is why each line is made as it's printed.
fn in_order(table: [Symbol]) -> List<Symbol> {
  claim every symbol in table { result.has(symbol) }

  table.sorted_by(symbol => sort_key(symbol))
}

fn sort_key(symbol: Symbol) -> ([u8], [u8], Bool) {
  (symbol.name.bytes, symbol.version?.name.bytes else [], symbol.is_legacy)
}

// Returns true if the symbol has had a line with this label.
pub spec fn is_listed(label: Str, symbol: Symbol) -> Bool {
  Console.print(line(label, describe(symbol))) called
}

fn list_symbols(label: Str, table: [Symbol]) {
  claim every symbol in table { is_listed(label, symbol) }

  for symbol in in_order(table) { Console.print(line(label, describe(symbol))) }
}

fn removed_line(symbol: Symbol) -> Text {
  line("removed", if symbol.is_marker() { "{describe(symbol)} (marker)" } else { describe(symbol) })
}

pub spec fn is_listed_as_removed(symbol: Symbol) -> Bool {
  Console.print(removed_line(symbol)) called
}

fn list_removed(table: [Symbol]) {
  claim every symbol in table { is_listed_as_removed(symbol) }

  for symbol in in_order(table) { Console.print(removed_line(symbol)) }
}

fn move_line(move: Move) -> Text {
  line("moved", "{describe(move.symbol)} -> {escape(move.keeper.bytes)}")
}

pub spec fn is_listed_as_moved(move: Move) -> Bool { Console.print(move_line(move)) called }

fn list_moves(moved: [Move]) {
  claim every move in moved { is_listed_as_moved(move) }

  for move in moved.sorted_by(move => sort_key(move.symbol)) { Console.print(move_line(move)) }
}

pub fn show(file_name: [u8], binary: Binary) {
  // Every export is listed as one, and no undefined symbol is.
  claim every symbol in binary.symbols {
    if symbol.is_export() { is_listed("exports", symbol) }
  }

  claim before list_symbols(label, table) {
    label == "imports" or every symbol in table { symbol.section != 0 }
  }

  Console.print(line("file", escape(file_name)))
  Console.print(line("target", binary.target.describe()))
  if not binary.is_dynamic { Console.print(line("note", "no dynamic section")) }
  if binary.soname is some(soname) { Console.print(line("soname", escape(soname.bytes))) }
  for name in binary.needed { Console.print(line("needs", escape(name.bytes))) }
  for path in binary.search_paths { Console.print(line(path.kind.name, escape(path.name.bytes))) }
  list_symbols("imports", binary.symbols.filter(symbol => symbol.is_import()))
  list_symbols("exports", binary.symbols.filter(symbol => symbol.is_export()))
}

pub fn changes(comparison: Comparison) {
  claim every symbol in comparison.removed { is_listed_as_removed(symbol) }
  claim every move in comparison.moved { is_listed_as_moved(move) }
  claim every entry in comparison.before.defined_versions {
    if not entry.is_base and not has_version(comparison.after, entry.name.bytes) {
      is_listed_as_dropped("version", entry.name.bytes)
    }
  }

  print_all(dynamic_changes(comparison))
  list_removed(comparison.removed)
  list_moves(comparison.moved)
  list_symbols("retired", comparison.retired)
  list_symbols("added", comparison.added)
}

// Returns true if `changes` prints anything.
fn has_changes(comparison: Comparison) -> Bool {
  not (comparison.removed.is_empty()
    and comparison.moved.is_empty()
    and comparison.retired.is_empty()
    and comparison.added.is_empty()
    and dynamic_changes(comparison).is_empty())
}

// Returns the lines for all that has changed apart from the exports.
fn dynamic_changes(comparison: Comparison) -> List<Text> {
  claim every entry in comparison.before.defined_versions {
    if not entry.is_base and not has_version(comparison.after, entry.name.bytes) {
      result.has(dropped_line("version", entry.name.bytes))
    }
  }

  before = comparison.before
  after = comparison.after
  var lines = List<Text>()
  if comparison.changes_target() {
    lines.push(line("target", "{before.target.describe()} -> {after.target.describe()}"))
  }

  if comparison.changes_soname() {
    lines.push(line("soname", "{soname_text(before)} -> {soname_text(after)}"))
  }

  lines.append(differences("needs", before.needed, after.needed))
  for kind in PathKind.all {
    lines.append(differences(kind.name, before.paths(kind), after.paths(kind)))
  }

  lines + differences("version", before.versions(), after.versions())
}

fn soname_text(binary: Binary) -> Text {
  if binary.soname is some(name) { escape(name.bytes) } else { "(none)" }
}

// Returns true if a line with this label has said that only the old build has the name.
pub spec fn is_listed_as_dropped(label: Str, name: [u8]) -> Bool {
  Console.print(dropped_line(label, name)) called
}

fn dropped_line(label: Str, name: [u8]) -> Text { line(label, "-{escape(name)}") }

fn differences(label: Str, before: [Name], after: [Name]) -> List<Text> {
  claim every name in before {
    result.has(dropped_line(label, name.bytes)) or any kept in after { kept.bytes == name.bytes }
  }

  old_names = Set.of(before.map(name => name.bytes))
  new_names = Set.of(after.map(name => name.bytes))
  old_names.difference(new_names).map(name => dropped_line(label, name))
    + new_names.difference(old_names).map(name => line(label, "+{escape(name)}"))
}

// Returns true if a line has said that this file uses the symbol. Only a caveat may follow it.
pub spec fn is_named(file_name: [u8], symbol: Symbol) -> Bool {
  has_begun_a_line(use_line(file_name, symbol))
}

spec fn has_begun_a_line(start: Str) -> Bool {
  any Console.print(text) returned _ {
    text.starts_with(start) and (text.size == start.size or text[start.size] == ',')
  }
}

fn use_line(file_name: [u8], symbol: Symbol) -> Text {
  line("affects", "{escape(file_name)}: uses {describe(symbol)}")
}

// Returns true if a line has said that this file needs the version.
pub spec fn is_named_for(file_name: [u8], version: Name) -> Bool {
  Console.print(need_line(file_name, version)) called
}

fn need_line(file_name: [u8], version: Name) -> Text {
  line("affects", "{escape(file_name)}: needs the version {escape(version.bytes)}")
}

// The lines for each way in which a new build fails a program. They outlast the program's bytes.
// `caveat` ends each of `use_lines`, and is only kept once, since a soname can be very long.
pub type Finding { lines: List<Text>, use_lines: List<Text>, caveat: Text }
  claim @caveat.is_empty() or @caveat[0] == ','

// Returns true if the finding has a line for each symbol and version that the program loses.
pub spec fn Finding.tells(self, file_name: [u8], found: Impact) -> Bool {
  @tells_uses(file_name, found.lost)
    and every version in found.lost_versions { @lines.has(need_line(file_name, version)) }
}

pub spec fn Finding.tells_uses(self, file_name: [u8], lost: [Symbol]) -> Bool {
  every symbol in lost { @use_lines.has(use_line(file_name, symbol)) }
}

pub spec fn Finding.is_printed(self) -> Bool {
  (every text in @lines { Console.print(text) called })
    and every start in @use_lines { has_begun_a_line(start) }
}

pub fn Finding.new(
  comparison: Comparison,
  file_name: [u8],
  program: Binary,
  found: Impact,
) -> Finding {
  claim result.tells(file_name, found)

  soname = soname_text(comparison.before)
  caveat = if program.target != comparison.before.target {
    ", but is built for another target"
  } else if comparison.before.soname is not none and not comparison.before.is_needed_by(program) {
    ", but doesn't list {soname} as needed"
  } else {
    ""
  }

  var lines = List<Text>()
  if found.loses_library {
    lines.push(line("affects", "{escape(file_name)}: needs the old {soname}{caveat}"))
  }

  Finding {
    lines: lines + found.lost_versions.map(version => need_line(file_name, version)),
    use_lines: in_order(found.lost).map(symbol => use_line(file_name, symbol)),
    caveat,
  }
}

fn Finding.print(self) {
  claim @is_printed()

  print_all(@lines)
  for start in @use_lines { Console.print(start + @caveat) }
}

pub fn impact(comparison: Comparison, file_name: [u8], program: Binary, found: Impact) {
  claim every symbol in found.lost { is_named(file_name, symbol) }
  claim every version in found.lost_versions { is_named_for(file_name, version) }

  Finding.new(comparison, file_name, program, found).print()
}

// Returns true if each export that the new build loses has had a line, and so has each dropped
// version.
pub spec fn lists_losses(comparison: Comparison) -> Bool {
  (every symbol in comparison.before.symbols {
    if is_lost(symbol, comparison.before.symbols, comparison.after.symbols) {
      is_listed_as_removed(symbol)
        or any move in comparison.moved { move.symbol == symbol and is_listed_as_moved(move) }
    }
  })
    and every entry in comparison.before.defined_versions {
      if not entry.is_base and not has_version(comparison.after, entry.name.bytes) {
        is_listed_as_dropped("version", entry.name.bytes)
      }
    }
}

// `findings` has a list for each pair, and `newcomers` are the new libraries that are in none.
pub fn package(pairs: [Pair], findings: [List<Finding>], newcomers: [Str]) {
  require findings.size == pairs.size
  claim every compared in pairs { lists_losses(compared.changes) }
  claim every found in findings {
    every finding in found { finding.is_printed() }
  }

  for at, compared in pairs {
    invariant every done in pairs[..at] { lists_losses(done.changes) }
    invariant every found in findings[..at] {
      every finding in found { finding.is_printed() }
    }

    pair(compared, findings[at])
  }

  for name in newcomers { library_line(none, name) }
}

// Prints what has changed in one of a package's libraries and whom it affects, if there's anything.
// A twin is always printed, since it may be a leftover.
fn pair(compared: Pair, findings: [Finding]) {
  claim lists_losses(compared.changes)
  claim every finding in findings { finding.is_printed() }

  if compared.new_name is not none
      and not compared.is_twin
      and not has_changes(compared.changes)
      and findings.is_empty() {
    return
  }

  library_line(compared.old_name, compared.new_name)
  changes(compared.changes)
  for finding in findings { finding.print() }
}

fn library_line(old_name: Str?, new_name: Str?) {
  Console.print(line("library", "{file_text(old_name)} -> {file_text(new_name)}"))
}

fn file_text(name: Str?) -> Text {
  if name is some(text) { escape(system.raw_name_bytes(text)) } else { "(none)" }
}

// How many of the supplied programs had each outcome.
pub data Tally { affected: Size = 0, unaffected: Size = 0, unreadable: Size = 0 }

pub fn summary(comparison: Comparison, tally: Tally) -> Text {
  removed = comparison.removed_count().with_noun("export", "exports")
  summary_line("{removed} removed, {comparison.added.size.with_commas()} added", tally)
}

pub fn package_summary(pairs: [Pair], tally: Tally) -> Text {
  libraries = pairs.count(one => not one.is_twin).with_noun("library", "libraries")
  removed = pairs.sum(one => one.changes.removed_count()).with_noun("export", "exports")
  moved = pairs.sum(one => one.changes.moved.size).with_commas()
  added = pairs.sum(one => one.changes.added.size).with_commas()
  summary_line("{libraries}, {removed} removed, {moved} moved, {added} added", tally)
}

fn summary_line(take text: Text, tally: Tally) -> Text {
  checked = tally.affected + tally.unaffected
  if checked > 0 {
    text.add(
      ", {tally.affected.with_commas()} of {checked.with_noun("program", "programs")} affected"
    )
  }

  if tally.unreadable > 0 {
    text.add(", {tally.unreadable.with_noun("file", "files")} not checked")
  }

  line("summary", text)
}

pub fn privilege_refusal(refusal: privileges.Refusal) -> Text {
  held = refusal.held.map(privilege => privilege.name).join(" and ")
  "it has {held}, which a write can strip, so shorten the path before setting them"
}

pub table path_refusal(refusal: shorten.Refusal) -> Str {
  :no_path         => "it has no such search path"
  :several_paths   => "it has several search paths, and --only has to pick out one"
  :unread_names    => "its sections keep their own names in the dynamic string table"
  :overlaps_tables => "the path's bytes are also part of a header or a table"
}

pub fn patch_refusal(refusal: patch.Refusal) -> Text {
  match refusal {
    :too_long(room) => "there's only room for a path of {room.with_noun("byte", "bytes")}"
    :has_zero_byte => "a path can't hold a zero byte"
    :alters(name) => "that would alter the name {escape(name)}, which shares the path's bytes"
  }
}
