import server/scenarios { CommandResult, run_command }
import /src/main { with_tool }
import /src/trees { elf, put, script }

test "each library in a package is compared with its partner, and a program counts once"
    with scenarios {
  with_tool(() => {
    put([
      ("old/liba.so.1", elf("f", "liba.so.1")),
      ("old/libb.so.1", elf("b", "libb.so.1", needed: "libc.so.6")),
      ("old/plugins/png.so", elf("load save")),
      ("new/liba.so.2", elf("f", "liba.so.2")),
      ("new/plugins/png.so", elf("load")),
      ("new/plugins/webp.so", elf("load save")),
      ("bin/viewer", elf("?b ?f", needed: "liba.so.1 libb.so.1")),
      ("bin/other", elf("?malloc", needed: "libc.so.6")),
    ])

    lines = """
      library  old/liba.so.1 -> new/liba.so.2
      soname   liba.so.1 -> liba.so.2
      affects  bin/viewer: needs the old liba.so.1
      library  old/libb.so.1 -> (none)
      soname   libb.so.1 -> (none)
      needs    -libc.so.6
      removed  b
      affects  bin/viewer: needs the old libb.so.1
      affects  bin/viewer: uses b
      library  old/plugins/png.so -> new/plugins/png.so
      removed  save
      library  (none) -> new/plugins/webp.so
      summary  3 libraries, 2 exports removed, 0 moved, 0 added, 1 of 2 programs affected
      """
    expect run_command("compare old new bin") == CommandResult { exit_code: 1, stdout: "{lines}\n" }

    // So does one that can't be read.
    expect run_command("compare old/ new/ script bin") == CommandResult {
      exit_code: 2,
      stdout: "{lines}, 1 file not checked\n",
      stderr: "elfreq: script: not an ELF file\n",
    }
  })
}

test "a partner is chosen by target, path and order, and may be shared" with scenarios {
  with_tool(() => {
    put([
      ("old/arm/libx.so.1", elf("f", "libx.so.1", target: trees.arm)),
      ("old/lib/libx.so.1", elf("f", "libx.so.1")),
      ("old/opt/libx.so.1", elf("f", "libx.so.1")),
      ("old/lib/libx.so.0", elf("f", "libx.so.0")),
      ("new/arm/libx.so.1", elf("f first", "libx.so.1")),
      ("new/lib/libx.so.1", elf("f same_path", "libx.so.1")),
      ("new/z/libx.so.1", elf("f same_target", "libx.so.1", target: trees.arm)),
    ])

    stdout = """
      library  old/arm/libx.so.1 -> new/z/libx.so.1
      added    same_target
      library  old/lib/libx.so.0 -> new/arm/libx.so.1
      soname   libx.so.0 -> libx.so.1
      added    first
      library  old/lib/libx.so.1 -> new/lib/libx.so.1
      added    same_path
      library  old/opt/libx.so.1 -> new/arm/libx.so.1
      added    first
      summary  4 libraries, 0 exports removed, 0 moved, 4 added

      """
    expect run_command("compare old new") == CommandResult { exit_code: 1, stdout }
    expect run_command("compare old old")
      == CommandResult { stdout: "summary  4 libraries, 0 exports removed, 0 moved, 0 added\n" }
  })
}

test "a library with no partner is printed and fails, though it has nothing to lose"
    with scenarios {
  with_tool(() => {
    put([("old/hook.so", elf("?register")), ("new/tool", elf("main"))])
    expect run_command("compare old new") == CommandResult {
      exit_code: 1,
      stdout: "library  old/hook.so -> (none)\nsummary  1 library, 0 exports removed, 0 moved, 0 added\n",
    }
  })
}

test "there's no verdict on packages unless both are folders that can be read" with scenarios {
  cut = "new/sub/libcut.so.1: damaged: the program header table is cut short or out of bounds"
  empty = "doc: it has no program or shared library"
  (operands, complaints) = each(
    ("old new", cut),
    ("new old", cut),
    ("doc new", "{empty}\n{cut}"),
    ("old doc", empty),
    ("bin old", "bin: it has no shared library"),
    ("old old/liba.so.1", "old: it's a folder, but old/liba.so.1 isn't"),
    ("missing old", "old: it's a folder, but missing isn't"),
  )

  with_tool(() => {
    library = elf("f g", "liba.so.1")
    put([
      ("old/liba.so.1", library),
      ("new/liba.so.1", library),
      ("new/sub/libcut.so.1", copy library[..100]),
      ("doc/README", script),
      ("bin/tool", elf("main")),
    ])

    stderr = complaints.lines().map(text => "elfreq: {text}\n").join("")
    expect run_command("compare {operands} bin") == CommandResult { exit_code: 2, stderr }
  })
}

test "a library that's split breaks no program" with scenarios {
  with_tool(() => {
    put([
      ("old/lib/liba.so.1.0", elf("f g h", "liba.so.1")),
      ("old/lib/libsame.so.1", elf("s", "libsame.so.1")),
      ("old/bin/tool", elf("main")),
      ("old/README", script),
      ("new/lib64/liba.so.1.1", elf("f k", "liba.so.1", needed: "libmid.so.1 libutil.so.1")),
      ("new/lib64/libsame.so.1", elf("s", "libsame.so.1")),
      ("new/lib64/libmid.so.1", elf("?g", "libmid.so.1", needed: "libc.so.6 libdeep.so.1")),
      ("new/lib64/libdeep.so.1", elf("g h", "libdeep.so.1", needed: "libmid.so.1")),
      ("new/lib64/libutil.so.1", elf("g", "libutil.so.1")),
      ("bin/viewer", elf("?f ?g ?h", needed: "liba.so.1")),
      ("bin/run", script),
    ])

    stdout = """
      library  old/lib/liba.so.1.0 -> new/lib64/liba.so.1.1
      needs    +libmid.so.1
      needs    +libutil.so.1
      moved    g -> libutil.so.1
      moved    h -> libdeep.so.1
      added    k
      library  (none) -> new/lib64/libdeep.so.1
      library  (none) -> new/lib64/libmid.so.1
      library  (none) -> new/lib64/libutil.so.1
      summary  2 libraries, 0 exports removed, 2 moved, 1 added, 0 of 1 program affected

      """
    expect run_command("compare old new bin") == CommandResult { stdout }

    // Between files, nothing moves.
    files = run_command("compare old/lib/liba.so.1.0 new/lib64/liba.so.1.1")
    expect files.exit_code == 1 and files.stdout.contains("removed  g\nremoved  h\n")
  })
}

test "an export is removed if it's only imported, or in a library that can't be reached"
    with scenarios {
  with_tool(() => {
    put([
      ("old/liba.so.1", elf("f g h k", "liba.so.1")),
      ("new/liba.so.1", elf("", "liba.so.1", needed: "libcore.so.1 libarm.so.1")),
      ("new/libcore.so.1", elf("?f k", "libcore.so.1")),
      ("new/libaside.so.1", elf("g", "libaside.so.1", needed: "liba.so.1")),
      ("new/libarm.so.1", elf("h", "libarm.so.1", target: trees.arm)),
      ("bin/viewer", elf("?g ?k", needed: "liba.so.1")),
      ("bin/calm", elf("?k", needed: "liba.so.1")),
    ])

    stdout = """
      library  old/liba.so.1 -> new/liba.so.1
      needs    +libcore.so.1
      needs    +libarm.so.1
      removed  f
      removed  g
      removed  h
      moved    k -> libcore.so.1
      affects  bin/viewer: uses g
      library  (none) -> new/libarm.so.1
      library  (none) -> new/libaside.so.1
      library  (none) -> new/libcore.so.1
      summary  1 library, 3 exports removed, 1 moved, 0 added, 1 of 2 programs affected

      """
    expect run_command("compare old new bin") == CommandResult { exit_code: 1, stdout }
  })
}
