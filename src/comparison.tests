import ./helpers { file }
import ./report
import ./samples { SampleTarget }

fn words(table: [Symbol]) -> Text { table.map(symbol => report.describe(symbol)).join(" ") }

fn removed(before: Str, after: Str) -> Text {
  words(Comparison.new(file(before), file(after)).removed)
}

fn retired(before: Str, after: Str) -> Text {
  words(Comparison.new(file(before), file(after)).retired)
}

fn added(before: Str, after: Str) -> Text { words(Comparison.new(file(before), file(after)).added) }

test "an export that's gone, or only undefined, is removed" {
  expect removed("a b c", "c ?b") == "a b"
  expect removed("a@@V1", "?a@V1") == "a@@V1"
  expect removed("?a b", "b") == ""
  expect removed("", "") == ""
  expect added("?a b", "a b ?c") == "a"
}

test "a version has to stay, and a symbol may gain one" {
  expect removed("a@@V1", "a@@V2") == "a@@V1"
  expect removed("a@@V1", "a") == "a@@V1"
  expect removed("a@V1 a@@V2", "a@@V2") == "a@V1"
  expect removed("a@@V1", "a@V1 a@@V2") == ""
  expect removed("a", "a@@V1") == ""
  expect removed("a", "a@V1") == "a"
}

test "a symbol is retired when no version of it is preferred any more" {
  expect retired("a@@V1", "a@V1") == "a@@V1"
  expect retired("a@@V1", "a@V1 a@@V2") == ""
  expect retired("a@@V1", "") == ""
}

test "a removal, a new soname or a new target is breaking" {
  expect not Comparison.new(file("a"), file("a b")).is_breaking()
  expect Comparison.new(file("a b"), file("a")).is_breaking()
  expect Comparison.new(file("a"), file("a", soname: "libx.so.2")).is_breaking()
  expect Comparison.new(file("a"), file("a", soname: none)).is_breaking()
  expect Comparison.new(file("a"), Binary { ..file("a"), target: SampleTarget.be64.target() })
    .is_breaking()
}

fn lost(before: Str, after: Str, program: Str, needed: Str = "libx.so.1") -> Text {
  words(Comparison.new(file(before), file(after)).lost_by(file(program, soname: none, needed)))
}

test "a program loses the removed symbols that it imports, even without linking to the library" {
  needed = each("libx.so.1", "")
  expect lost("a b c", "b", "?a ?b c ?d", needed) == "a"
  expect lost("a@V1 a@@V2", "a@@V2", "?a@V1 ?a@V2 ?a", needed) == "a@V1"
  expect lost("a@@V1", "a@V1", "?a@V1 ?a", needed) == "a"
  expect lost("a@V1", "", "?a", needed) == "a"
}

test "another library's version of a name isn't lost" {
  expect lost("a@@V1", "", "?a@LIBC") == ""
  expect lost("a", "", "?a@LIBC", needed: "libc.so.6") == ""
  expect lost("a", "", "?a@V1") == "a@V1"
}

test "on an unknown machine, a defined symbol may be a copy" {
  var program = file("counter other")
  program.target.machine_code = 9999
  expect words(Comparison.new(file("counter"), file("")).lost_by(program)) == "counter"
}
