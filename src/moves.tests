import ./comparison { Comparison }
import ./helpers { described, file, libraries_of, subset, subset_count }
import ./report

// Compares the old build of x with its partner, which is the package's first library.
fn with_comparison<T: Owned>(before: Str, package: Str, ask: fn(Comparison) -> T) -> T {
  old_build = file(before, "x")
  after = libraries_of(package)
  keepers = Keepers.new(after)
  ask(Comparison.new(old_build, after[0].binary, keepers.find_moves(old_build.symbols, 0)))
}

fn moved(before: Str, package: Str) -> Text {
  with_comparison(
    before,
    package,
    changes => changes.moved
      .map(move => "{report.describe(move.symbol)}>{move.keeper.bytes.utf8_lossy()}")
      .join(" "),
  )
}

test "an export only moves to a library that's needed, and that defines it" {
  expect moved("f g", "x: ?f > a; a: f") == "f>a"
  expect moved("f", each("x:; a: f > x", "x: > a; a: ?f", "x: > b; a: f", "x: > a; !a: f")) == ""
  expect moved("?f", "x: > a; a: f") == ""
}

test "an export hasn't moved while the partner has one of its name" {
  expect moved("f@@V1", each("x: f@@V1 > a; a: f@@V1", "x: f@V2 > a; a: f@@V1")) == ""
}

test "a marker never moves" {
  table = "_end _edata@@V1 V1@@V1 V1@V2 f"
  expect moved(table, "x: > a; a: {table}") == "V1@V2>a f>a"
}

test "a keeper has to keep the version, and not retire it" {
  expect moved("f", "x: > a b; a: f@V1; b: f@@V1") == "f>b"
  expect moved("f@@V1", "x: > a b c d; a: f; b: f@@V2; c: f@V1; d: f@V1 f@@V2") == "f@@V1>d"
  expect moved("f@V1 f@@V2", "x: > a b; a: f@@V2; b: f@V1 f@@V2") == "f@V1>b f@@V2>a"
}

test "a legacy export only keeps a plain one beside a preferred version, and needs its like" {
  expect moved("f", "x: > a b; a: f@; b: f@ f@@V2") == "f>b"
  expect moved("f@ f@@V2", "x: > a b; a: f@@V2; b: f") == "f@>b f@@V2>a"
}

test "needs are followed breadth first, in their order, and through cycles" {
  expect moved("f g h", "x: > b a; deep: f g h > b x; a: f g; b: g > deep b") == "f>a g>b h>deep"
}

test "a need leads to the first library with that soname and the partner's target" {
  expect moved("f g", "x: > a; !a: g; a: f; a: g") == "f>a"
  expect moved("f g", "!x: > a; a: g; !a: f") == "f>a"
  expect moved("f", "x: > a; !a: > b; b: f") == ""
}

fn lost(before: Str, package: Str, uses: Str) -> Text {
  program = file(uses, soname: none, needed: "x")
  with_comparison(before, package, changes => described(changes.symbol_risks.lost_by(program)))
}

test "a move only affects the uses that the keeper doesn't serve" {
  uses = "?f ?f@V1 ?f@V2"
  expect lost("f", "x: > a; a: f", uses) == ""
  expect lost("f", "x: > a b; a: f@@V2; b: f", uses) == "f@V1"
  expect lost("f@V1 f@@V2", "x: > a b; a: f@V1; b: f@@V2", uses) == ""
}

test "a removed version's users are named, though another version has moved" {
  uses = "?f ?f@V1 ?f@V2"
  expect lost("f@V1 f@@V2", "x: > a; a: f@@V2", uses) == "f f@V1"
  expect lost("f@@V1 f@V2", "x: > a; a: f@@V1", uses) == "f@V2"
  expect lost("f@@V1 f@V2", "x: > a; a: f@V1 f@V2", uses) == "f f@V1"
  expect lost("f@ f@@V2", "x: > a; a: f@@V2", uses) == "f"
  expect lost("f f@V2", "x: > a; a: f@ f@V2", uses) == "f f@V1"
}

test "an export moves just if the keeper would keep it as the partner, and then serves as well" {
  uses = "?f ?f@V1 ?f@V2 ?g"
  before = subset(each(0..subset_count), of: "f").join(" ")
  for bits in 0..subset_count {
    table = subset(bits, of: "f").join(" ")
    old_build = file(before, "x")
    keeper = file(table, "x")
    direct = Comparison.new(old_build, keeper)
    kept = old_build.symbols.filter(
      symbol => symbol.is_export()
        and not direct.removed.has(symbol)
        and not direct.retired.has(symbol)
    )

    expect moved(before, "x: > a; a: {table}")
      == kept.map(symbol => "{report.describe(symbol)}>a").join(" ")
    if direct.removed.is_empty() and direct.retired.is_empty() {
      expect lost(before, "x: > a; a: {table}", uses) == lost(before, "x: {table}", uses)
    }
  }
}

// Returns the label of each line that the export gets.
fn labels(changes: Comparison, symbol: Symbol) -> List<Text> {
  var found = List<Text>()
  if changes.removed.has(symbol) { found.push("removed") }
  if changes.moved.any(move => move.symbol == symbol) { found.push("moved") }
  if changes.retired.has(symbol) { found.push("retired") }
  found
}

test "an export that moves isn't retired by the loss of a marker of its name" {
  with_comparison("V1@V1 V1@@V2", "x: > a; a: V1@@V1 V1@V2", changes => {
    expect changes.before.symbols.map(symbol => labels(changes, symbol).join(" "))
      == ["removed", "moved"]
  })
}

test "each export that the partner lacks gets just one line, even if a version has its name" {
  name = each("f", "V1", "V2")
  before = subset(each(0..subset_count), of: name).join(" ")
  for bits in 0..subset_count {
    with_comparison(before, "x: > a; a: {subset(bits, of: name).join(" ")}", changes => {
      for symbol in changes.before.symbols {
        expect labels(changes, symbol).size == if symbol.is_export() { 1 } else { 0 }
      }
    })
  }
}
