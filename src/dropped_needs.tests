import ./helpers { described, file, libraries_of, name }
import ./libraries { Library }
import ./samples { SampleTarget }
import ./versions { Need }

// The program needs V1 and V2 from x.so.1, and C1 from libc.
fn program(table: Str, needed: Str = "x.so.1") -> Binary {
  needed_versions = [
    Need { library: name("x.so.1"), versions: [name("V1"), name("V2")] },
    Need { library: name("libc"), versions: [name("C1")] },
  ]

  Binary { ..file(table, soname: none, needed), needed_versions }
}

// Returns what the first pair's dropped needs take from the program.
fn lost(before: Str, after: Str, user: Binary) -> Text {
  old_libraries = libraries_of(before)
  new_libraries = libraries_of(after)
  package = Upgrade.new(old_libraries, new_libraries)
  described(DroppedNeeds.new(package).lost_by(user)[0])
}

// The library stops needing one with the `dropped` exports, and has the `own` ones itself.
fn lost_from(dropped: Str, own: Str, user: Binary = program("?f ?f@V1 ?f@V2 ?f@C1")) -> Text {
  lost("x.so.1: > core; core: {dropped}", "x.so.1: {own}; core: {dropped}", user)
}

test "an import is lost if a dropped library provided it, or the loader fell back on that" {
  expect lost_from("f@@V2", "") == "f f@V2"
  expect lost_from("f@V2", "") == "f@V2"
  expect lost_from("f@V1", "") == "f f@V1"
  expect lost_from("f@", "") == "f"
  expect lost_from("f", "") == "f f@V1 f@V2"
  expect lost_from("f@@C1", "") == "f f@C1"
  expect lost_from("?f", "") == ""
}

test "it isn't lost if it's still provided, and a fallback only makes up for another" {
  form = each("f", "f@", "f@V1", "f@@V1", "f@V2", "f@@V2")
  expect lost_from(form, form) == ""
  expect lost_from("f", "f@@V2") == "f@V1"
  expect lost_from("f", "f@") == "f@V1 f@V2"
  expect lost_from("f@@V2", "f") == "f@V2"
  expect lost_from("f@@V1", "f@V1") == "f"
  expect lost_from("f@V2", "?f@V2") == "f@V2"
}

test "a marker is never lost to a dropped need, but may provide what another export did" {
  user = program("?_end ?_end@V1 ?V1 ?V1@V1")
  expect lost_from("_end V1@@V1", "", user) == ""
  expect lost_from("V1@@V2", "", user) == "V1" and lost_from("V1@@V2", "V1@@V1", user) == ""
}

test "a copied variable is lost too, and on an unknown machine so is what may be one" {
  var user = program("copied own")
  user.symbols[0].is_copied = true
  expect lost_from("copied own", "", user) == "copied"

  var before = libraries_of("x.so.1: > core; core: own"), after = libraries_of("x.so.1:")
  for edit library in before { library.binary.target.machine_code = 9999 }
  for edit library in after { library.binary.target.machine_code = 9999 }
  user.target.machine_code = 9999
  package = Upgrade.new(before, after)
  expect DroppedNeeds.new(package).lost_by(user)[0] == [user.symbols[1]]
}

test "the pair's new library stands in for the old, whatever its soname, or else nothing does" {
  before = "x.so.1: > core.so.1; core.so.1: f"
  expect lost(before, "x.so.2: > core.so.2; core.so.2: f", program("?f")) == ""
  expect lost(before, "x.so.2: f", program("?f")) == ""
  expect lost(before, each("x.so.2:; core.so.1: f", "core.so.1: f"), program("?f")) == "f"
  expect lost(before, "core.so.1: f", program("?f", needed: "x.so.1 core.so.1")) == ""
}

test "a library that's only loaded indirectly counts if it's beside the one that needs lead to" {
  (path, expected) = each(("mid.1", 1), ("opt/mid", 0))
  before = libraries_of("mid: > core; x.so.1: > mid; core: f")
  var after = libraries_of("mid: > core; x.so.1: > mid; core: f; mid:")
  after[3].inside = path.bytes
  old_libraries = before + [Library { ..before[0], inside: path.bytes }]
  package = Upgrade.new(old_libraries, after)
  expect DroppedNeeds.new(package).lost_by(program("?f"))[3].size == expected
}

test "a need that leads nowhere in NEW counts as dropped" {
  expect lost("x.so.1: > core; core: f", "x.so.1: > core", program("?f")) == "f"
}

test "the program has to list the library, and have its target" {
  expect lost_from("f", "", program("?f", needed: each("", "core", "x.so"))) == ""
  expect lost_from("f", "", Binary { ..program("?f"), target: SampleTarget.be64.target() }) == ""
}
