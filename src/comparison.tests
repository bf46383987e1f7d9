import ./helpers { defining, described, file, subset, subset_count }
import ./samples { SampleTarget }
import ./symbol_risks { lost }

fn removed(before: Str, after: Str) -> Text {
  described(Comparison.new(file(before), file(after)).removed)
}

fn retired(before: Str, after: Str) -> Text {
  described(Comparison.new(file(before), file(after)).retired)
}

fn added(before: Str, after: Str) -> Text {
  described(Comparison.new(file(before), file(after)).added)
}

test "an export that's gone, or only undefined, is removed" {
  expect removed("a b c", "c ?b") == "a b"
  expect removed("a@@V1", "?a@V1") == "a@@V1"
  expect removed("?a b", "b") == ""
  expect removed("", "") == ""
  expect added("?a b", "a b ?c") == "a"
}

test "a version has to stay, and a symbol may gain one" {
  expect removed("a@@V1", "a@@V2") == "a@@V1"
  expect removed("a@@V1", "a") == "a@@V1"
  expect removed("a@V1 a@@V2", "a@@V2") == "a@V1"
  expect removed("a@@V1", "a@V1 a@@V2") == ""
  expect removed("a", "a@@V1") == ""
  expect removed("a", "a@V1") == "a"
}

test "a symbol is retired when no version of it is preferred any more" {
  expect retired("a@@V1", "a@V1") == "a@@V1"
  expect retired("a@@V1", "a@V1 a@@V2") == ""
  expect retired("a@@V1", "") == ""
}

test "a legacy export, or a plain one beside a preferred version, is only kept without a version" {
  early = each("a@", "a")
  expect removed("{early} a@@V2", each("a@@V2", "a@V2 a@@V3")) == early
  expect removed("{early} a@@V2", each("a@ a@@V2", "a a@@V2")) == ""
  expect lost("{early} a@@V2", "a@@V2", "?a ?a@V2", needed: each("libx.so.1", "")) == "a"
  expect removed("a@", "a@@V2") == "a@"
  expect removed("a a@V1", "a@V1 a@@V2") == ""
}

test "a legacy export serves only a plain import, and no new link" {
  expect removed("a", "a@") == "" and added("a", "a@") == ""
  expect retired("a", "a@") == "a" and retired("a", "a@ a@@V2") == ""
  expect retired("a@@V1", "a@ a@V1") == "a@@V1"
  expect not Comparison.new(file("a"), file("a@")).is_breaking()
  expect lost("a", "a@", "?a ?a@V2") == "a@V2"
  expect lost("a@", "", "?a ?a@V2") == "a"
}

test "a removal, a new soname or a new target is breaking" {
  expect not Comparison.new(file("a"), file("a b")).is_breaking()
  expect Comparison.new(file("a b"), file("a")).is_breaking()
  expect Comparison.new(file("a"), file("a", soname: "libx.so.2")).is_breaking()
  expect Comparison.new(file("a"), file("a", soname: none)).is_breaking()
  expect Comparison.new(file("a"), Binary { ..file("a"), target: SampleTarget.be64.target() })
    .is_breaking()
}

test "a lost marker is removed, but isn't counted or breaking" {
  (before, after) = each(("_end", ""), ("_end@@V1", "_end"), ("V1@@V1", "?V1@V1"))
  expect removed(before, after) == before
  expect not Comparison.new(file(before), file(after)).is_breaking()
  expect Comparison.new(file("{before} f"), file(after)).removed_count() == 1
}

test "a marker is never added or retired" {
  expect added("", "_end _edata@V1 V1@@V1 V1@V2 f") == "V1@V2 f"
  expect retired("_end@@V1 V1@@V1 f@@V1", "_end@V1 V1@V1 f@V1") == "f@@V1"
  expect removed("_end@@V1 V1@@V1 _edata", "_end@V1 V1@V1 _edata@@V1") == ""
}

test "an export that shares a marker's name is compared as any other is" {
  expect removed("V1", "V1@@V1") == "" and added("V1@@V1", "V1") == ""
  expect Comparison.new(file("V1 V1@V1"), file("V1@V1")).is_breaking()
}

test "a dropped version is breaking, but a new one or another base entry isn't" {
  (before, after, is_breaking) = each(
    ("*x V1 V2", "*x V1", true),
    ("*x V1", "", true),
    ("*x x", "*x", true),
    ("*x V1", "*x V2 V1", false),
    ("*x V1", "*y V1", false),
    ("*x", "", false),
  )

  expect Comparison.new(defining(file("a"), before), defining(file("a"), after)).is_breaking()
    == is_breaking
}

// The rules in README.md and NOTES.md, on the notation alone. Returns true if the build has what a
// program asks for, which is a, a@V1 or a@V2.
fn serves(build: [Text], wanted: Str) -> Bool {
  if wanted == "a" { return has_bare(build) or has_preferred(build) }
  build.any(form => form.replace("@@", "@") == wanted)
}

fn has_bare(build: [Text]) -> Bool { build.has("a") or build.has("a@") }
fn has_preferred(build: [Text]) -> Bool { build.any(form => form.contains("@@")) }

fn unserved(from: [Text], to: [Text]) -> List<Text> {
  from.filter(form => form != "?a" and not serves(to, form.replace("@@", "@").trim_suffix("@")))
}

fn dropped(from: [Text], to: [Text]) -> List<Text> {
  from.filter(form => if form == "a@" or (form == "a" and has_preferred(from)) {
    not has_bare(to)
  } else {
    unserved(from, to).has(form)
  })
}

test "every pair of small builds is compared as the notes say" {
  before = subset(each(0..subset_count), of: "a")
  for bits in 0..subset_count {
    after = subset(bits, of: "a")
    gone = dropped(before, after)
    can_link = after.has("a") or has_preferred(after)
    put_away = before.filter(
      form => (form == "a" or form.contains("@@")) and not gone.has(form) and not can_link
    )

    old_table = before.join(" ")
    new_table = after.join(" ")
    expect removed(old_table, new_table) == gone.join(" ")
    expect retired(old_table, new_table) == put_away.join(" ")
    expect added(old_table, new_table) == unserved(after, before).join(" ")

    for needed in ["libx.so.1", "libc.so.6"] {
      var expected = List<Text>()
      finds_none = not serves(after, "a") and gone.size + put_away.size > 0
      gets_another = not has_bare(after) and gone.any(form => form != "a@V2")
      if finds_none or gets_another { expected.push("a") }
      for wanted in ["a@V1", "a@V2"] {
        loses_fallback = needed == "libx.so.1" and before.has("a") and not after.has("a")
        had = serves(before, wanted) or loses_fallback
        if had and not serves(after, wanted) { expected.push(wanted) }
      }

      expect lost(old_table, new_table, "?a ?a@V1 ?a@V2 ?b ?b@V1 a", needed) == expected.join(" ")
    }
  }
}

test "every pair of builds of one marker is compared as the notes say" {
  marker = each("_end", "_edata", "__bss_start")
  before = subset(each(0..subset_count), of: "a")
  for bits in 0..subset_count {
    after = subset(bits, of: "a")
    gone = dropped(before, after)
    old_table = before.join(" ").replace("a", marker)
    new_table = after.join(" ").replace("a", marker)
    expect removed(old_table, new_table) == gone.join(" ").replace("a", marker)
    expect retired(old_table, new_table) == "" and added(old_table, new_table) == ""
    expect not Comparison.new(file(old_table), file(new_table)).is_breaking()

    // A program loses what it would of any other export, but only by the forms that are removed.
    // A removed plain form that a preferred version could otherwise keep is lost as a legacy one
    // is.
    uses = "?a ?a@V1 ?a@V2 a"
    beside = if gone.has("a") and has_preferred(after) { " a@" } else { "" }
    expect lost(old_table, new_table, uses.replace("a", marker))
      == lost(gone.join(" ") + beside, after.join(" "), uses).replace("a", marker)
  }
}
