// What `compare` makes of a new library that's installed beside a leftover one.
import server/scenarios { CommandResult, run_command, write_file }
import /src/main { with_tool }
import /src/trees { elf, put }

test "a leftover library doesn't hide the new one beside it" with scenarios {
  with_tool(() => {
    put([
      ("old/lib/libx.so.1.0", elf("f g", "libx.so.1")),
      ("new/lib/libx.so.1.0", elf("f g", "libx.so.1")),
      ("new/lib/libx.so.1.1", elf("g h", "libx.so.1")),
      ("bin/viewer", elf("?f", needed: "libx.so.1")),
      ("bin/calm", elf("?g", needed: "libx.so.1")),
    ])

    stdout = """
      library  old/lib/libx.so.1.0 -> new/lib/libx.so.1.1
      removed  f
      added    h
      affects  bin/viewer: uses f
      summary  1 library, 1 export removed, 0 moved, 1 added, 1 of 2 programs affected

      """
    expect run_command("compare old new bin") == CommandResult { exit_code: 1, stdout }
  })
}

test "a partner's twins follow it, even without lines, and other libraries are only new"
    with scenarios {
  with_tool(() => {
    put([
      ("old/lib/a.so", elf("a")),
      ("old/lib/libx.so.1.9", elf("f", "libx.so.1")),
      ("old/lib/liby.so.1", elf("y", "liby.so.1")),
      ("new/lib/a.so", elf("a")),
      ("new/lib/b.so", elf("b")),
      ("new/lib/libx.so.1.9", elf("f k", "libx.so.1")),
      ("new/lib/libx.so.1.10", elf("f", "libx.so.1")),
      ("new/lib/libx.so.1.11", elf("f k", "libx.so.1")),
      ("new/lib/libx-arm.so.1", elf("q", "libx.so.1", target: trees.arm)),
      ("new/lib/sub/libx.so.1", elf("q", "libx.so.1")),
      ("new/lib/libx.so.2", elf("q", "libx.so.2")),
      ("new/lib/liby.so.1", elf("y z", "liby.so.1")),
    ])

    stdout = """
      library  old/lib/libx.so.1.9 -> new/lib/libx.so.1.9
      added    k
      library  old/lib/libx.so.1.9 -> new/lib/libx.so.1.10
      library  old/lib/libx.so.1.9 -> new/lib/libx.so.1.11
      added    k
      library  old/lib/liby.so.1 -> new/lib/liby.so.1
      added    z
      library  (none) -> new/lib/b.so
      library  (none) -> new/lib/libx-arm.so.1
      library  (none) -> new/lib/libx.so.2
      library  (none) -> new/lib/sub/libx.so.1
      summary  3 libraries, 0 exports removed, 0 moved, 3 added

      """
    expect run_command("compare old new") == CommandResult { stdout }
  })
}

test "a twin may be shared, but is nobody's partner" with scenarios {
  with_tool(() => {
    put([
      ("old/libx.so.1.0", elf("f", "libx.so.1")),
      ("old/libx.so.1.1", elf("f g", "libx.so.1")),
      ("new/libx.so.1.0", elf("f", "libx.so.1")),
      ("new/libx.so.1.1", elf("f g", "libx.so.1")),
      ("new/libx.so.1.2", elf("f", "libx.so.1")),
    ])

    stdout = """
      library  old/libx.so.1.0 -> new/libx.so.1.2
      library  old/libx.so.1.1 -> new/libx.so.1.2
      removed  g
      summary  2 libraries, 1 export removed, 0 moved, 0 added

      """
    expect run_command("compare old new") == CommandResult { exit_code: 1, stdout }
  })
}

test "an export can move out of a twin, but not back to the leftover library" with scenarios {
  with_tool(() => {
    put([
      ("old/libx.so.1.0", elf("f g", "libx.so.1")),
      ("new/libx.so.1.0", elf("f g", "libx.so.1")),
      ("new/libx.so.1.1", elf("", "libx.so.1", needed: "libcore.so.1")),
      ("new/libcore.so.1", elf("g", "libcore.so.1", needed: "libx.so.1")),
    ])

    stdout = """
      library  old/libx.so.1.0 -> new/libx.so.1.1
      needs    +libcore.so.1
      removed  f
      moved    g -> libcore.so.1
      library  (none) -> new/libcore.so.1
      summary  1 library, 1 export removed, 1 moved, 0 added

      """
    expect run_command("compare old new") == CommandResult { exit_code: 1, stdout }

    write_file("viewer", elf("?f ?g", needed: "libx.so.1"))
    with_viewer = """
      library  old/libx.so.1.0 -> new/libx.so.1.1
      needs    +libcore.so.1
      removed  f
      moved    g -> libcore.so.1
      affects  viewer: uses f
      library  (none) -> new/libcore.so.1
      summary  1 library, 1 export removed, 1 moved, 0 added, 1 of 1 program affected

      """
    expect run_command("compare old new viewer")
      == CommandResult { exit_code: 1, stdout: with_viewer }
  })
}
