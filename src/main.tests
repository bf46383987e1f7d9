// These tests run the real main on a simulated machine.
import server/scenarios { CommandResult, run_command, write_file }
import ./crafted { Crafted, CraftedSymbol }
import ./trees { contents, elf, put, script }

pub fn with_tool(scene: fn()) {
  scenarios.run(main, autostart: false, files: [("script", "#!/bin/sh\n")], scene)
}

test "a wrong command line exits with 2" with scenarios {
  with_tool(() => {
    expect run_command(each("", "show", "list a")).exit_code == 2
  })
}

test "every command reports a damaged file, and leaves it alone" with scenarios {
  arguments = each("show cut", "compare cut viewer", "compare viewer cut", "shorten cut /a")
  with_tool(() => {
    _ = run_command("samples .")
    cut = copy contents("viewer")[..300]
    write_file("cut", cut)
    expect run_command(arguments) == CommandResult {
      exit_code: 2,
      stderr: "elfreq: cut: damaged: a loaded segment is cut short or out of bounds\n",
    }

    expect contents("cut") == cut
  })
}

fn overlap_error(name: Str) -> Text { "elfreq: {name}: damaged: its names overlap too much\n" }

test "names may add up to 16 times the file's size, and no more" with scenarios {
  full = Crafted { text: "n".repeat(512), entries: List.filled(40, (1, 512)), size: 1280 }
  over = Crafted { ..full, entries: full.entries + [(15, 1)] }
  expect full.bytes().size == 1280 and over.bytes().size == 1280
  with_tool(() => {
    write_file("full.so", full.bytes())
    write_file("over.so", over.bytes())
    expect run_command("compare full.so full.so")
      == CommandResult { stdout: "summary  0 exports removed, 0 added\n" }
    expect run_command("show over.so")
      == CommandResult { exit_code: 2, stderr: overlap_error("over.so") }
  })
}

test "every command reports exports that overlap too much, and goes on as for other damage"
    with scenarios {
  endings = Crafted {
    text: "a".repeat(1600),
    entries: [(29, 17)],
    symbols: List.filled_by(40, at => CraftedSymbol { name: 1600 - at }),
  }.bytes()

  with_tool(() => {
    write_file("endings.so", endings)
    refused = CommandResult { exit_code: 2, stderr: overlap_error("endings.so") }
    expect run_command("compare endings.so endings.so") == refused
    expect run_command("shorten endings.so /usr/lib") == refused
    expect contents("endings.so") == endings

    _ = run_command("samples demo --target le32")
    report = """
      needs    +libm.so.6
      runpath  +/home/builder/demo_plugins
      removed  demo_draw
      added    demo_render
      affects  demo/viewer: uses demo_draw
      summary  1 export removed, 1 added, 1 of 1 program affected, 1 file not checked

      """
    expect run_command("compare demo/libdemo-old.so demo/libdemo-new.so endings.so demo/viewer")
      == CommandResult { ..refused, stdout: report }

    expect run_command("shorten demo/viewer /usr/lib") == CommandResult {}
    listing = """
      file     demo/viewer
      target   32-bit little-endian i386
      needs    libdemo.so.1
      rpath    /usr/lib
      imports  demo_draw
      imports  demo_open

      """
    expect run_command("show demo/viewer") == CommandResult { stdout: listing }
  })
}

test "a leftover library doesn't hide the new one beside it" with scenarios {
  with_tool(() => {
    put([
      ("old/lib/libx.so.1.0", elf("f g", "libx.so.1")),
      ("new/lib/libx.so.1.0", elf("f g", "libx.so.1")),
      ("new/lib/libx.so.1.1", elf("g h", "libx.so.1")),
      ("bin/viewer", elf("?f", needed: "libx.so.1")),
      ("bin/calm", elf("?g", needed: "libx.so.1")),
    ])

    stdout = """
      library  old/lib/libx.so.1.0 -> new/lib/libx.so.1.1
      removed  f
      added    h
      affects  bin/viewer: uses f
      summary  1 library, 1 export removed, 0 moved, 1 added, 1 of 2 programs affected

      """
    expect run_command("compare old new bin") == CommandResult { exit_code: 1, stdout }
  })
}

test "a partner's twins follow it, even without lines, and other libraries are only new"
    with scenarios {
  with_tool(() => {
    put([
      ("old/lib/a.so", elf("a")),
      ("old/lib/libx.so.1.9", elf("f", "libx.so.1")),
      ("old/lib/liby.so.1", elf("y", "liby.so.1")),
      ("new/lib/a.so", elf("a")),
      ("new/lib/b.so", elf("b")),
      ("new/lib/libx.so.1.9", elf("f k", "libx.so.1")),
      ("new/lib/libx.so.1.10", elf("f", "libx.so.1")),
      ("new/lib/libx.so.1.11", elf("f k", "libx.so.1")),
      ("new/lib/libx-arm.so.1", elf("q", "libx.so.1", target: trees.arm)),
      ("new/lib/sub/libx.so.1", elf("q", "libx.so.1")),
      ("new/lib/libx.so.2", elf("q", "libx.so.2")),
      ("new/lib/liby.so.1", elf("y z", "liby.so.1")),
    ])

    stdout = """
      library  old/lib/libx.so.1.9 -> new/lib/libx.so.1.9
      added    k
      library  old/lib/libx.so.1.9 -> new/lib/libx.so.1.10
      library  old/lib/libx.so.1.9 -> new/lib/libx.so.1.11
      added    k
      library  old/lib/liby.so.1 -> new/lib/liby.so.1
      added    z
      library  (none) -> new/lib/b.so
      library  (none) -> new/lib/libx-arm.so.1
      library  (none) -> new/lib/libx.so.2
      library  (none) -> new/lib/sub/libx.so.1
      summary  3 libraries, 0 exports removed, 0 moved, 3 added

      """
    expect run_command("compare old new") == CommandResult { stdout }
  })
}

test "a twin may be shared, but is nobody's partner" with scenarios {
  with_tool(() => {
    put([
      ("old/libx.so.1.0", elf("f", "libx.so.1")),
      ("old/libx.so.1.1", elf("f g", "libx.so.1")),
      ("new/libx.so.1.0", elf("f", "libx.so.1")),
      ("new/libx.so.1.1", elf("f g", "libx.so.1")),
      ("new/libx.so.1.2", elf("f", "libx.so.1")),
    ])

    stdout = """
      library  old/libx.so.1.0 -> new/libx.so.1.2
      library  old/libx.so.1.1 -> new/libx.so.1.2
      removed  g
      summary  2 libraries, 1 export removed, 0 moved, 0 added

      """
    expect run_command("compare old new") == CommandResult { exit_code: 1, stdout }
  })
}

test "an export can move out of a twin, but not back to the leftover library" with scenarios {
  with_tool(() => {
    put([
      ("old/libx.so.1.0", elf("f g", "libx.so.1")),
      ("new/libx.so.1.0", elf("f g", "libx.so.1")),
      ("new/libx.so.1.1", elf("", "libx.so.1", needed: "libcore.so.1")),
      ("new/libcore.so.1", elf("g", "libcore.so.1", needed: "libx.so.1")),
    ])

    stdout = """
      library  old/libx.so.1.0 -> new/libx.so.1.1
      needs    +libcore.so.1
      removed  f
      moved    g -> libcore.so.1
      library  (none) -> new/libcore.so.1
      summary  1 library, 1 export removed, 1 moved, 0 added

      """
    expect run_command("compare old new") == CommandResult { exit_code: 1, stdout }

    write_file("viewer", elf("?f ?g", needed: "libx.so.1"))
    with_viewer = """
      library  old/libx.so.1.0 -> new/libx.so.1.1
      needs    +libcore.so.1
      removed  f
      moved    g -> libcore.so.1
      affects  viewer: uses f
      library  (none) -> new/libcore.so.1
      summary  1 library, 1 export removed, 1 moved, 0 added, 1 of 1 program affected

      """
    expect run_command("compare old new viewer")
      == CommandResult { exit_code: 1, stdout: with_viewer }
  })
}

test "a program is named if a dropped need takes a function from it" with scenarios {
  with_tool(() => {
    put([
      ("old/liba.so.1", elf("g k", "liba.so.1", needed: "libcore.so.1")),
      ("old/libcore.so.1", elf("f m", "libcore.so.1")),
      ("new/liba.so.1", elf("g", "liba.so.1")),
      ("new/libcore.so.1", elf("f m", "libcore.so.1")),
      ("bin/viewer", elf("?m ?k ?f ?g ?puts", needed: "liba.so.1")),
      ("bin/direct", elf("?f", needed: "liba.so.1 libcore.so.1")),
      ("bin/calm", elf("?g", needed: "liba.so.1")),
      ("bin/stranger", elf("?f", needed: "libc.so.6")),
      ("bin/arm", elf("?f", needed: "liba.so.1", target: trees.arm)),
    ])

    stdout = """
      library  old/liba.so.1 -> new/liba.so.1
      needs    -libcore.so.1
      removed  k
      affects  bin/viewer: uses f
      affects  bin/viewer: uses k
      affects  bin/viewer: uses m
      summary  2 libraries, 1 export removed, 0 moved, 0 added, 1 of 5 programs affected

      """
    expect run_command("compare old new bin") == CommandResult { exit_code: 1, stdout }
  })
}

test "a need that's dropped further down is told under the library that the program lists"
    with scenarios {
  with_tool(() => {
    for build in ["old", "new"] {
      put([
        ("{build}/liba.so.1", elf("a", "liba.so.1", needed: "libmid.so.1")),
        ("{build}/libb.so.1", elf("b", "libb.so.1", needed: "libcore.so.1")),
        ("{build}/libcore.so.1", elf("f", "libcore.so.1")),
      ])
    }

    put([
      ("old/libmid.so.1", elf("m", "libmid.so.1", needed: "libcore.so.1")),
      ("new/libmid.so.1", elf("m", "libmid.so.1")),
      ("bin/viewer", elf("?f", needed: "liba.so.1")),
      ("bin/other", elf("?f", needed: "liba.so.1 libb.so.1")),
    ])

    stdout = """
      library  old/liba.so.1 -> new/liba.so.1
      affects  bin/viewer: uses f
      library  old/libmid.so.1 -> new/libmid.so.1
      needs    -libcore.so.1
      summary  4 libraries, 0 exports removed, 0 moved, 0 added, 1 of 2 programs affected

      """
    expect run_command("compare old new bin") == CommandResult { exit_code: 1, stdout }
  })
}

test "a dropped need takes nothing that's still provided, is a marker or is outside the package"
    with scenarios {
  with_tool(() => {
    put([
      ("old/liba.so.1", elf("g", "liba.so.1", needed: "libcore.so.1 libc.so.6")),
      ("old/libcore.so.1", elf("_end f h", "libcore.so.1")),
      ("new/liba.so.1", elf("f g", "liba.so.1", needed: "libnew.so.1")),
      ("new/libcore.so.1", elf("_end f h", "libcore.so.1")),
      ("new/libnew.so.1", elf("h", "libnew.so.1")),
      ("bin/viewer", elf("?_end ?f ?h ?puts", needed: "liba.so.1")),
    ])

    stdout = """
      library  old/liba.so.1 -> new/liba.so.1
      needs    -libcore.so.1
      needs    -libc.so.6
      needs    +libnew.so.1
      added    f
      library  (none) -> new/libnew.so.1
      summary  2 libraries, 0 exports removed, 0 moved, 1 added, 0 of 1 program affected

      """
    expect run_command("compare old new bin") == CommandResult { stdout }
  })
}

test "what a library that's still needed removes is only told under that one" with scenarios {
  with_tool(() => {
    put([
      ("old/liba.so.1", elf("g", "liba.so.1", needed: "libcore.so.1")),
      ("old/libcore.so.1", elf("f h", "libcore.so.1")),
      ("new/liba.so.1", elf("g", "liba.so.1", needed: "libcore.so.1")),
      ("new/libcore.so.1", elf("h", "libcore.so.1")),
      ("bin/viewer", elf("?f", needed: "liba.so.1")),
    ])

    stdout = """
      library  old/libcore.so.1 -> new/libcore.so.1
      removed  f
      affects  bin/viewer: uses f, but doesn't list libcore.so.1 as needed
      summary  2 libraries, 1 export removed, 0 moved, 0 added, 1 of 1 program affected

      """
    expect run_command("compare old new bin") == CommandResult { exit_code: 1, stdout }
  })
}

test "a leftover library doesn't make up for a need that its twin drops" with scenarios {
  with_tool(() => {
    put([
      ("old/liba.so.1.0", elf("g", "liba.so.1", needed: "libcore.so.1")),
      ("old/libcore.so.1", elf("f", "libcore.so.1")),
      ("new/liba.so.1.0", elf("g", "liba.so.1", needed: "libcore.so.1")),
      ("new/liba.so.1.1", elf("g", "liba.so.1")),
      ("new/libcore.so.1", elf("f", "libcore.so.1")),
      ("bin/viewer", elf("?f ?g", needed: "liba.so.1")),
    ])

    stdout = """
      library  old/liba.so.1.0 -> new/liba.so.1.1
      needs    -libcore.so.1
      affects  bin/viewer: uses f
      summary  2 libraries, 0 exports removed, 0 moved, 0 added, 1 of 1 program affected

      """
    expect run_command("compare old new bin") == CommandResult { exit_code: 1, stdout }
  })
}

type Member = a | b | c | d

table Function | text: Str {
  f            | "f"
  g            | "g"
  marker       | "_end"
}

// A library only gains exports here, so nothing but its needs can take one from a program.
data Rebuild {
  exports: List<Function>,
  gained: List<Function>,
  old_needs: List<Member>,
  new_needs: List<Member>,
}

data Built { symbols: List<Function>, needs: List<Member> }

fn Built.bytes(self, member: Member) -> List<u8> {
  elf(
    @symbols.map(one => one.text).join(" "),
    copy member.name,
    @needs.map(one => one.name).join(" "),
  )
}

// Returns these libraries and all that they need.
fn loaded_with(package: [Built], roots: [Member]) -> Set<Member> {
  var found = Set.of(roots)
  for _ in Member.all {
    for member in found.keys() { found.extend(package[Int(member)].needs) }
  }

  found
}

fn Built.finds(self, function: Function, package: [Built]) -> Bool {
  loaded_with(package, @needs).any(one => package[Int(one)].symbols.has(function))
}

// The rule in README.md, for one library's pair. `firsts` are the libraries that needs lead to in
// NEW, and `after` has the pair's new library in its place among them.
fn dropped_uses(
  before: [Built],
  firsts: [Built],
  after: [Built],
  member: Member,
  program: Built,
) -> List<Text> {
  is_listed = program.needs.has(member)
  caveat = if is_listed { "" } else { ", but doesn't list {member.name} as needed" }
  dropped = loaded_with(before, [member]).difference(loaded_with(after, [member]))
  Function.all
    .filter(
      function => function != :marker
        and program.symbols.has(function)
        and (is_listed or program.finds(function, firsts))
        and dropped.any(one => before[Int(one)].symbols.has(function))
        and not program.finds(function, after)
    )
    .map(function => "affects  program: uses {function.text}{caveat}")
}

test "a program is named for just what it loses to dropped needs" (
  rebuilds: [Rebuild; 4],
  twin: (Member, List<Member>),
  program: Built,
) with scenarios {
  before = rebuilds.map(one => Built { symbols: one.exports, needs: one.old_needs })
  after = rebuilds.map(one => Built { symbols: one.exports + one.gained, needs: one.new_needs })
  var with_twin = copy after
  with_twin[Int(twin.0)].needs = twin.1

  var expected = List<Text>()
  for member in Member.all {
    pair = "library  old/{member.name} -> new/{member.name}"
    expected.append(dropped_uses(before, after, after, member, program).map(use => "{pair}: {use}"))
    if member == twin.0 {
      expected.append(
        dropped_uses(before, after, with_twin, member, program).map(use => "{pair}.1: {use}")
      )
    }
  }

  with_tool(() => {
    for at, member in Member.all {
      write_file("old/{member.name}", before[at].bytes(member))
      write_file("new/{member.name}", after[at].bytes(member))
    }

    write_file("new/{twin.0.name}.1", with_twin[Int(twin.0)].bytes(twin.0))
    uses = Function.all.filter(one => program.symbols.has(one)).map(one => "?{one.text}").join(" ")
    write_file("program", elf(uses, needed: program.needs.map(one => one.name).join(" ")))

    result = run_command("compare old new program")
    var found = List<Text>(), pair = ""
    for line in result.stdout.lines() {
      if line.starts_with("library") { pair = line }
      if line.starts_with("affects") { found.push("{pair}: {line}") }
    }

    expect found == expected
    expect result.exit_code == if expected.is_empty() { 0 } else { 1 }

    // Whatever the rule, a program that would stop with the first libraries is named.
    for function in program.symbols {
      if function != :marker and program.finds(function, before) {
        expect program.finds(function, after) or result.stdout.contains("uses {function.text}")
      }
    }
  })
}

test "a need that only a twin further down drops is told under the twin" with scenarios {
  with_tool(() => {
    for build in ["old", "new"] {
      put([
        ("{build}/liba.so.1", elf("a", "liba.so.1", needed: "libmid.so.1")),
        ("{build}/libmid.so.1.0", elf("m", "libmid.so.1", needed: "libcore.so.1")),
        ("{build}/libcore.so.1", elf("f", "libcore.so.1")),
      ])
    }

    put([
      ("new/libmid.so.1.1", elf("m", "libmid.so.1")),
      ("viewer", elf("?f", needed: "liba.so.1")),
    ])
    stdout = """
      library  old/libmid.so.1.0 -> new/libmid.so.1.1
      needs    -libcore.so.1
      affects  viewer: uses f, but doesn't list libmid.so.1 as needed
      summary  3 libraries, 0 exports removed, 0 moved, 0 added, 1 of 1 program affected

      """
    expect run_command("compare old new viewer") == CommandResult { exit_code: 1, stdout }
  })
}

test "a use that's both removed and lost to dropped needs has one line" with scenarios {
  with_tool(() => {
    put([("old/a", elf("f", "a", needed: "b c")), ("new/a", elf("", "a"))])
    put([("old/b", elf("f", "b")), ("old/c", elf("f", "c")), ("viewer", elf("?f", needed: "a"))])
    put([("new/b", elf("f", "b")), ("new/c", elf("f", "c"))])
    expect run_command("compare old new viewer").stdout.lines()[3..] == [
      "removed  f",
      "affects  viewer: uses f",
      "summary  3 libraries, 1 export removed, 0 moved, 0 added, 1 of 1 program affected",
    ]
  })
}

test "a library with no partner drops all of its needs" with scenarios {
  with_tool(() => {
    put([
      ("old/liba.so.1", elf("a", "liba.so.1", needed: "libcore.so.1")),
      ("old/libcore.so.1", elf("f", "libcore.so.1")),
      ("new/libcore.so.1", elf("f", "libcore.so.1")),
      ("viewer", elf("?a ?f", needed: "liba.so.1")),
      ("direct", elf("?f", needed: "liba.so.1 libcore.so.1")),
    ])

    stdout = """
      library  old/liba.so.1 -> (none)
      soname   liba.so.1 -> (none)
      needs    -libcore.so.1
      removed  a
      affects  viewer: needs the old liba.so.1
      affects  viewer: uses a
      affects  viewer: uses f
      affects  direct: needs the old liba.so.1
      summary  2 libraries, 1 export removed, 0 moved, 0 added, 2 of 2 programs affected

      """
    expect run_command("compare old new viewer direct") == CommandResult { exit_code: 1, stdout }
  })
}
