import ./binary { SearchPath }
import ./helpers { defining, file }
import ./samples { SampleTarget }

expect escape("/opt/café lib") == "/opt/café lib"
expect escape("a\nb\t\\") == `a\x0ab\x09\x5c`
expect escape([0x1b, 0xff, 0x7f, 0xc2, 0x9b]) == `\x1b\xff\x7f\xc2\x9b`

test "different names never print alike" (first: List<u8>, second: List<u8>) {
  expect (escape(first) == escape(second)) == (first == second)
}

fn printed_by(work: fn()) -> List<Text> {
  earlier = Console.print.calls.size
  work()
  Console.print.calls[earlier..].map(call => copy call.args.t)
}

fn impact_lines(comparison: Comparison, program: Binary) -> List<Text> {
  found = Impact.new(comparison, program)
  lines = printed_by(() => impact(comparison, "p", program, found))
  expect found.is_affected() == (lines.size > 0)
  lines
}

test "a program's lines say why it's affected, and why it might not be" {
  before = file("a b")
  after = file("b", soname: "libx.so.2")
  renamed = Comparison.new(before, after)
  expect impact_lines(renamed, file("?b", needed: "libx.so.1"))
    == ["affects  p: needs the old libx.so.1"]
  expect impact_lines(renamed, file("?a"))
    == ["affects  p: uses a, but doesn't list libx.so.1 as needed"]
  expect impact_lines(renamed, Binary { ..file("?a"), target: SampleTarget.be32.target() })
    == ["affects  p: uses a, but is built for another target"]
  expect impact_lines(renamed, file("?b")).is_empty()

  nameless = file("a", soname: none)
  expect impact_lines(Comparison.new(nameless, after), file("?a")) == ["affects  p: uses a"]
}

test "symbols are listed by name and then by version, and a weak one says so" {
  var library = file("b a@@V2 ?z a@V1 ?y@V3 a@ a ?x@", soname: none)
  library.symbols[2].binding = :weak
  expect printed_by(() => show("lib\n", library)) == [
    `file     lib\x0a`,
    "target   64-bit little-endian x86-64",
    "imports  x",
    "imports  y@V3",
    "imports  z (weak)",
    "exports  a",
    "exports  a@",
    "exports  a@V1",
    "exports  a@@V2",
    "exports  b",
  ]
}

test "a static program says that it has no dynamic section" {
  static = Binary { target: SampleTarget.le32.target(), is_dynamic: false }
  expect printed_by(() => show("p", static))
    == ["file     p", "target   32-bit little-endian i386", "note     no dynamic section"]
}

test "each kind of change has its own label" {
  before = with_path(file("a b@@V1 c", needed: "libc.so.6 libz.so"), :rpath, "/a")
  after = with_path(file("b@V1 c d", needed: "libm.so libc.so.6"), :runpath, "/a")
  old_build = defining(before, "V1 V2")
  new_build = defining(after, "V1 V3")
  expect printed_by(() => changes(Comparison.new(old_build, new_build))) == [
    "needs    -libz.so",
    "needs    +libm.so",
    "rpath    -/a",
    "runpath  +/a",
    "version  -V2",
    "version  +V3",
    "removed  a",
    "retired  b@@V1",
    "added    d",
  ]
}

test "each changed version is listed once, escaped and in its file's order, and no base entry is" {
  before = defining(file(""), "*x Z K x Z A\u{1b}")
  after = defining(file(""), "*y Y K B\u{1b} Y")
  expect printed_by(() => changes(Comparison.new(before, after)))
    == ["version  -Z", "version  -x", `version  -A\x1b`, "version  +Y", `version  +B\x1b`]
}

fn with_path(library: Binary, kind: PathKind, path: Str) -> Binary {
  Binary { ..library, search_paths: [SearchPath { kind, name: helpers.name(path) }] }
}

test "no name from a file can forge a line" {
  // The notation splits symbols and needed names at spaces, so theirs have an escape character.
  before = with_path(file("a\u{1b}@@V\u{1b}", "x\n", needed: "n\u{1b}"), :rpath, "/a\n")
  after = file("", "y\n")
  program = file("?a\u{1b}@V\u{1b}")
  comparison = Comparison.new(before, after)
  lines = printed_by(() => {
    show("f\n", before)
    changes(comparison)
    impact(comparison, "p\n", program, Impact {
      ..Impact.new(comparison, program),
      lost_versions: [helpers.name("V\n")],
      loses_library: true,
    })
  })

  expect lines.size == 13
  expect lines.all(text => text.bytes.all(byte => byte >= ' '))
  expect not patch_refusal(:alters([0x1b])).has(0x1b)
}

fn pair_lines(before: Binary, after: Binary, program: Binary) -> List<Text> {
  comparison = Comparison.new(before, after)
  found = Impact.new(comparison, program)
  var findings = List<Finding>()
  if found.is_affected() { findings.push(Finding.new(comparison, "p", program, found)) }
  printed_by(() => pair(Pair { old_name: "a\n", new_name: "b\n", changes: comparison }, findings))
}

test "a pair is printed if it has any line, even just a program's" {
  heading = `library  a\x0a -> b\x0a`
  expect pair_lines(file("f"), file("f"), file("?f")).is_empty()
  expect pair_lines(file("f@@V1"), file("f@V1"), file("")) == [heading, "retired  f@@V1"]
  expect pair_lines(file(""), with_path(file(""), :rpath, "/a"), file(""))
    == [heading, "rpath    +/a"]

  var reordered = file("f@V1 f@@V2")
  if edit reordered.symbols[0].version is some(version) { version.is_first = false }
  expect pair_lines(file("f@V1 f@@V2"), reordered, file("?f", needed: "libx.so.1"))
    == [heading, "affects  p: uses f"]
}

test "moved exports come between the removed and the retired ones, in the same order" {
  var before = file("z b@@V2 b@V1 r@@V1 gone")
  before.symbols[0].binding = :weak
  moved = before.symbols[..3].map(symbol => Move {
    symbol,
    keeper: helpers.name("core\n"),
    namesakes: [],
  })

  expect printed_by(() => changes(Comparison.new(before, file("r@V1"), moved))) == [
    "removed  gone",
    `moved    b@V1 -> core\x0a`,
    `moved    b@@V2 -> core\x0a`,
    `moved    z (weak) -> core\x0a`,
    "retired  r@@V1",
  ]
}

test "only a removed line says that a symbol is a marker, and at its very end" {
  var before = file("f _end V1@@V1 V1@V2")
  before.symbols[1].binding = :weak
  expect printed_by(() => changes(Comparison.new(before, file(""))))
    == ["removed  V1@@V1 (marker)", "removed  V1@V2", "removed  _end (weak) (marker)", "removed  f"]

  expect printed_by(() => show("p", before))[3..]
    == ["exports  V1@@V1", "exports  V1@V2", "exports  _end (weak)", "exports  f"]
}
