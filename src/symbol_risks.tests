import ./comparison { Comparison }
import ./helpers { described, file }

// Returns the program's symbols that it loses by the new build.
pub fn lost(before: Str, after: Str, program: Str, needed: Str = "libx.so.1") -> Text {
  described(
    Comparison.new(file(before), file(after)).symbol_risks
      .lost_by(file(program, soname: none, needed))
  )
}

test "a program loses the removed symbols that it imports, even without linking to the library" {
  needed = each("libx.so.1", "")
  expect lost("a b c", "b", "?a ?b c ?d", needed) == "a"
  expect lost("a@V1 a@@V2", "a@@V2", "?a@V1 ?a@V2 ?a", needed) == "a@V1 a"
  expect lost("a@@V1", "a@@V2", "?a", needed) == "a"
  expect lost("a@@V1", "a@V1", "?a@V1 ?a", needed) == "a"
  expect lost("a@V1", "", "?a", needed) == "a"
}

test "a program that asks for no version is unharmed by an upgrade, or by a version it never got" {
  expect lost("a@@V1", "a@V1 a@@V2", "?a") == ""
  expect lost("a@@V2", "a@V2 a@@V3", "?a") == ""
  expect lost("a@V2 a@@V3", "a@@V3", "?a") == ""
  expect lost("a@@V1", "a", "?a") == ""
}

test "another library's version of a name isn't lost" {
  expect lost("a@@V1", "", "?a@LIBC") == ""
  expect lost("a", "", "?a@LIBC", needed: "libc.so.6") == ""
  expect lost("a", "", "?a@V1") == "a@V1"
}

test "an import of one version is lost if the plain export that served it gains another" {
  expect lost("a", "a@@V2", "?a@V1 ?a@V2 ?a") == "a@V1"
  expect lost("a a@V2", "a@@V2", "?a@V1") == "a@V1"
  expect lost("a", "a a@V2", "?a@V1") == ""
}

test "on an unknown machine, a defined symbol may be a copy" {
  var program = file("counter other")
  program.target.machine_code = 9999
  expect described(Comparison.new(file("counter"), file("")).symbol_risks.lost_by(program))
    == "counter"
}

test "a program that imports a removed marker loses it" {
  needed = each("libx.so.1", "")
  expect lost("_end _edata V1@@V1", "_edata", "?_end ?_edata ?V1@V1", needed) == "_end V1@V1"
  expect lost("_end@@V1", "_end@@V2", "?_end ?_end@V1 ?_end@V2", needed) == "_end _end@V1"
}

test "a marker that's still there affects no program" {
  expect lost("_end@@V1 V1@@V1", "_end@V1 V1@V1", "?_end ?V1") == ""
  expect lost("_end", "_end@@V2", "?_end ?_end@V1") == ""

  var reordered = file("V1@V1")
  if edit reordered.symbols[0].version is some(version) { version.is_first = false }
  expect Comparison.new(file("V1@V1"), reordered).symbol_risks.lost_by(file("?V1")).is_empty()
}

test "a program's own markers aren't copies, even on an unknown machine" {
  var program = file("_end V1@@V1 counter")
  program.target.machine_code = 9999
  expect described(
    Comparison.new(file("_end V1@@V1 counter"), file("")).symbol_risks.lost_by(program)
  ) == "counter"
}

test "an import that the old build never had isn't lost" {
  needed = each("libx.so.1", "")
  expect lost("a", "", "?malloc ?free@LIBC ?a", needed) == "a"
  expect lost("?malloc a", "a", "?malloc ?a", needed) == ""
}

test "a library with no soname may be the one that any program links to" {
  before = file("a", soname: none)
  after = file("", soname: none)
  expect described(Comparison.new(before, after).symbol_risks.lost_by(file("?a@V1"))) == "a@V1"
}
