// What `compare` makes of markers, between files and between packages.
import server/scenarios { CommandResult, run_command }
import /src/main { with_tool }
import /src/trees { elf, put }

test "a rebuild that only loses markers lists them, and passes" with scenarios {
  with_tool(() => {
    put([
      ("old.so", elf("f _end _edata __bss_start", "liba.so.1")),
      ("new.so", elf("f", "liba.so.1")),
      ("viewer", elf("?f", needed: "liba.so.1")),
    ])

    stdout = """
      removed  __bss_start (marker)
      removed  _edata (marker)
      removed  _end (marker)
      summary  0 exports removed, 0 added, 0 of 1 program affected

      """
    expect run_command("compare old.so new.so viewer") == CommandResult { stdout }
    expect run_command("show old.so").stdout.ends_with("exports  _end\nexports  f\n")
  })
}

test "a rebuild's new markers aren't added" with scenarios {
  with_tool(() => {
    put([
      ("old.so", elf("f", "liba.so.1")),
      ("new.so", elf("f g _end _edata __bss_start", "liba.so.1")),
    ])

    expect run_command("compare old.so new.so")
      == CommandResult { stdout: "added    g\nsummary  0 exports removed, 1 added\n" }
  })
}

test "a name that's only like a marker's still counts" with scenarios {
  with_tool(() => {
    put([
      ("old.so", elf("end _init _end2 _end __end _END", "liba.so.1")),
      ("new.so", elf("edata _edata", "liba.so.1")),
    ])

    stdout = """
      removed  _END
      removed  __end
      removed  _end (marker)
      removed  _end2
      removed  _init
      removed  end
      added    edata
      summary  5 exports removed, 1 added

      """
    expect run_command("compare old.so new.so") == CommandResult { exit_code: 1, stdout }
  })
}

test "a lost marker hides no real failure" with scenarios {
  with_tool(() => {
    put([
      ("old.so", elf("f g _edata _end", "liba.so.1")),
      ("new.so", elf("f _edata", "liba.so.1")),
      ("viewer", elf("?g", needed: "liba.so.1")),
      ("converter", elf("?f", needed: "liba.so.1")),
    ])

    stdout = """
      removed  _end (marker)
      removed  g
      affects  viewer: uses g
      summary  1 export removed, 0 added, 1 of 2 programs affected

      """
    expect run_command("compare old.so new.so viewer converter")
      == CommandResult { exit_code: 1, stdout }
  })
}

test "a pair that only loses markers is printed, and one that only gains them isn't"
    with scenarios {
  with_tool(() => {
    put([
      ("old/liba.so.1", elf("f", "liba.so.1")),
      ("new/liba.so.1", elf("f _end _edata __bss_start", "liba.so.1")),
      ("old/libb.so.1", elf("g _edata", "libb.so.1")),
      ("new/libb.so.1", elf("g", "libb.so.1")),
    ])

    stdout = """
      library  old/libb.so.1 -> new/libb.so.1
      removed  _edata (marker)
      summary  2 libraries, 0 exports removed, 0 moved, 0 added

      """
    expect run_command("compare old new") == CommandResult { stdout }
  })
}

test "a library with no partner fails, though it has only a marker" with scenarios {
  with_tool(() => {
    library = elf("f", "liba.so.1")
    put([("old/liba.so.1", library), ("new/liba.so.1", library), ("old/plugin.so", elf("_end"))])
    stdout = """
      library  old/plugin.so -> (none)
      removed  _end (marker)
      summary  2 libraries, 0 exports removed, 0 moved, 0 added

      """
    expect run_command("compare old new") == CommandResult { exit_code: 1, stdout }
  })
}

test "a split library's marker is removed, though the other half has one too" with scenarios {
  with_tool(() => {
    put([
      ("old/liba.so.1", elf("f g _end", "liba.so.1")),
      ("new/liba.so.1", elf("f", "liba.so.1", needed: "libcore.so.1")),
      ("new/libcore.so.1", elf("g _end", "libcore.so.1")),
      ("bin/viewer", elf("?f ?g", needed: "liba.so.1")),
    ])

    stdout = """
      library  old/liba.so.1 -> new/liba.so.1
      needs    +libcore.so.1
      removed  _end (marker)
      moved    g -> libcore.so.1
      library  (none) -> new/libcore.so.1
      summary  1 library, 0 exports removed, 1 moved, 0 added, 0 of 1 program affected

      """
    expect run_command("compare old new bin") == CommandResult { stdout }
  })
}

test "a program that imports a removed marker is named, but not one that has its own"
    with scenarios {
  with_tool(() => {
    put([
      ("old/liba.so.1", elf("f _end", "liba.so.1")),
      ("new/liba.so.1", elf("f", "liba.so.1")),
      ("bin/owner", elf("?f _end", needed: "liba.so.1")),
      ("bin/user", elf("?f ?_end", needed: "liba.so.1")),
    ])

    lines = "removed  _end (marker)\naffects  bin/user: uses _end"
    expect run_command("compare old/liba.so.1 new/liba.so.1 bin") == CommandResult {
      exit_code: 1,
      stdout: "{lines}\nsummary  0 exports removed, 0 added, 1 of 2 programs affected\n",
    }

    folders = run_command("compare old new bin")
    expect folders.exit_code == 1 and folders.stdout.lines()[1..3] == lines.lines()
    expect run_command("compare old new bin/owner").exit_code == 0
  })
}
