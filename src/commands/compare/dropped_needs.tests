// Which programs `compare` names when a library stops needing another.
import server/scenarios { CommandResult, run_command }
import /src/main { with_tool }
import /src/trees { elf, put }

test "a program is named if a dropped need takes a function from it" with scenarios {
  with_tool(() => {
    put([
      ("old/liba.so.1", elf("g k", "liba.so.1", needed: "libcore.so.1")),
      ("old/libcore.so.1", elf("f m", "libcore.so.1")),
      ("new/liba.so.1", elf("g", "liba.so.1")),
      ("new/libcore.so.1", elf("f m", "libcore.so.1")),
      ("bin/viewer", elf("?m ?k ?f ?g ?puts", needed: "liba.so.1")),
      ("bin/direct", elf("?f", needed: "liba.so.1 libcore.so.1")),
      ("bin/calm", elf("?g", needed: "liba.so.1")),
      ("bin/stranger", elf("?f", needed: "libc.so.6")),
      ("bin/arm", elf("?f", needed: "liba.so.1", target: trees.arm)),
    ])

    stdout = """
      library  old/liba.so.1 -> new/liba.so.1
      needs    -libcore.so.1
      removed  k
      affects  bin/viewer: uses f
      affects  bin/viewer: uses k
      affects  bin/viewer: uses m
      summary  2 libraries, 1 export removed, 0 moved, 0 added, 1 of 5 programs affected

      """
    expect run_command("compare old new bin") == CommandResult { exit_code: 1, stdout }
  })
}

test "a need that's dropped further down is told under the library that the program lists"
    with scenarios {
  with_tool(() => {
    for build in ["old", "new"] {
      put([
        ("{build}/liba.so.1", elf("a", "liba.so.1", needed: "libmid.so.1")),
        ("{build}/libb.so.1", elf("b", "libb.so.1", needed: "libcore.so.1")),
        ("{build}/libcore.so.1", elf("f", "libcore.so.1")),
      ])
    }

    put([
      ("old/libmid.so.1", elf("m", "libmid.so.1", needed: "libcore.so.1")),
      ("new/libmid.so.1", elf("m", "libmid.so.1")),
      ("bin/viewer", elf("?f", needed: "liba.so.1")),
      ("bin/other", elf("?f", needed: "liba.so.1 libb.so.1")),
    ])

    stdout = """
      library  old/liba.so.1 -> new/liba.so.1
      affects  bin/viewer: uses f
      library  old/libmid.so.1 -> new/libmid.so.1
      needs    -libcore.so.1
      summary  4 libraries, 0 exports removed, 0 moved, 0 added, 1 of 2 programs affected

      """
    expect run_command("compare old new bin") == CommandResult { exit_code: 1, stdout }
  })
}

test "a library with no partner drops all of its needs" with scenarios {
  with_tool(() => {
    put([
      ("old/liba.so.1", elf("a", "liba.so.1", needed: "libcore.so.1")),
      ("old/libcore.so.1", elf("f", "libcore.so.1")),
      ("new/libcore.so.1", elf("f", "libcore.so.1")),
      ("viewer", elf("?a ?f", needed: "liba.so.1")),
      ("direct", elf("?f", needed: "liba.so.1 libcore.so.1")),
    ])

    stdout = """
      library  old/liba.so.1 -> (none)
      soname   liba.so.1 -> (none)
      needs    -libcore.so.1
      removed  a
      affects  viewer: needs the old liba.so.1
      affects  viewer: uses a
      affects  viewer: uses f
      affects  direct: needs the old liba.so.1
      summary  2 libraries, 1 export removed, 0 moved, 0 added, 2 of 2 programs affected

      """
    expect run_command("compare old new viewer direct") == CommandResult { exit_code: 1, stdout }
  })
}

test "a dropped need takes nothing that's still provided, is a marker or is outside the package"
    with scenarios {
  with_tool(() => {
    put([
      ("old/liba.so.1", elf("g", "liba.so.1", needed: "libcore.so.1 libc.so.6")),
      ("old/libcore.so.1", elf("_end f h", "libcore.so.1")),
      ("new/liba.so.1", elf("f g", "liba.so.1", needed: "libnew.so.1")),
      ("new/libcore.so.1", elf("_end f h", "libcore.so.1")),
      ("new/libnew.so.1", elf("h", "libnew.so.1")),
      ("bin/viewer", elf("?_end ?f ?h ?puts", needed: "liba.so.1")),
    ])

    stdout = """
      library  old/liba.so.1 -> new/liba.so.1
      needs    -libcore.so.1
      needs    -libc.so.6
      needs    +libnew.so.1
      added    f
      library  (none) -> new/libnew.so.1
      summary  2 libraries, 0 exports removed, 0 moved, 1 added, 0 of 1 program affected

      """
    expect run_command("compare old new bin") == CommandResult { stdout }
  })
}

test "what a library that's still needed removes is only told under that one" with scenarios {
  with_tool(() => {
    put([
      ("old/liba.so.1", elf("g", "liba.so.1", needed: "libcore.so.1")),
      ("old/libcore.so.1", elf("f h", "libcore.so.1")),
      ("new/liba.so.1", elf("g", "liba.so.1", needed: "libcore.so.1")),
      ("new/libcore.so.1", elf("h", "libcore.so.1")),
      ("bin/viewer", elf("?f", needed: "liba.so.1")),
    ])

    stdout = """
      library  old/libcore.so.1 -> new/libcore.so.1
      removed  f
      affects  bin/viewer: uses f, but doesn't list libcore.so.1 as needed
      summary  2 libraries, 1 export removed, 0 moved, 0 added, 1 of 1 program affected

      """
    expect run_command("compare old new bin") == CommandResult { exit_code: 1, stdout }
  })
}

test "a use that's both removed and lost to dropped needs has one line" with scenarios {
  with_tool(() => {
    put([("old/a", elf("f", "a", needed: "b c")), ("new/a", elf("", "a"))])
    put([("old/b", elf("f", "b")), ("old/c", elf("f", "c")), ("viewer", elf("?f", needed: "a"))])
    put([("new/b", elf("f", "b")), ("new/c", elf("f", "c"))])
    expect run_command("compare old new viewer").stdout.lines()[3..] == [
      "removed  f",
      "affects  viewer: uses f",
      "summary  3 libraries, 1 export removed, 0 moved, 0 added, 1 of 1 program affected",
    ]
  })
}

test "a leftover library doesn't make up for a need that its twin drops" with scenarios {
  with_tool(() => {
    put([
      ("old/liba.so.1.0", elf("g", "liba.so.1", needed: "libcore.so.1")),
      ("old/libcore.so.1", elf("f", "libcore.so.1")),
      ("new/liba.so.1.0", elf("g", "liba.so.1", needed: "libcore.so.1")),
      ("new/liba.so.1.1", elf("g", "liba.so.1")),
      ("new/libcore.so.1", elf("f", "libcore.so.1")),
      ("bin/viewer", elf("?f ?g", needed: "liba.so.1")),
    ])

    stdout = """
      library  old/liba.so.1.0 -> new/liba.so.1.1
      needs    -libcore.so.1
      affects  bin/viewer: uses f
      summary  2 libraries, 0 exports removed, 0 moved, 0 added, 1 of 1 program affected

      """
    expect run_command("compare old new bin") == CommandResult { exit_code: 1, stdout }
  })
}

test "a need that only a twin further down drops is told under the twin" with scenarios {
  with_tool(() => {
    for build in ["old", "new"] {
      put([
        ("{build}/liba.so.1", elf("a", "liba.so.1", needed: "libmid.so.1")),
        ("{build}/libmid.so.1.0", elf("m", "libmid.so.1", needed: "libcore.so.1")),
        ("{build}/libcore.so.1", elf("f", "libcore.so.1")),
      ])
    }

    put([
      ("new/libmid.so.1.1", elf("m", "libmid.so.1")),
      ("viewer", elf("?f", needed: "liba.so.1")),
    ])
    stdout = """
      library  old/libmid.so.1.0 -> new/libmid.so.1.1
      needs    -libcore.so.1
      affects  viewer: uses f, but doesn't list libmid.so.1 as needed
      summary  3 libraries, 0 exports removed, 0 moved, 0 added, 1 of 1 program affected

      """
    expect run_command("compare old new viewer") == CommandResult { exit_code: 1, stdout }
  })
}
