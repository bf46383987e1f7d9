// Folders that stand for the files under them, as `show` and `compare` take them.
import server/scenarios { CommandResult, run_command }
import ./builder
import ./main { with_tool }
import ./samples { SampleTarget }
import ./trees { elf, put, script, set_mode, with_type }

test "show takes a folder for the programs and libraries under it" with scenarios {
  folder = each("root", "root/")
  with_tool(() => {
    tool = builder.Blueprint {
      needed: ["libz.so.1"],
      runpath: "/home/builder/z",
      symbols: [builder.PlannedSymbol { name: "zip", is_defined: false }],
    }

    put([
      ("root/lib/libz.so.1", elf("zip", "libz.so.1")),
      ("root/lib-old/libz.so.0", elf("", "libz.so.0")),
      ("root/bin/run", script),
      ("root/bin/Tool", builder.build(SampleTarget.le32.target(), tool)),
      ("root/lib/crt.o", with_type(elf(""), 1)),
      ("root/core", with_type(elf(""), 4)),
      ("root/empty", []),
    ])

    expected = """
      file     root/bin/Tool
      target   32-bit little-endian i386
      needs    libz.so.1
      runpath  /home/builder/z
      imports  zip
      file     root/lib-old/libz.so.0
      target   32-bit little-endian i386
      soname   libz.so.0
      file     root/lib/libz.so.1
      target   32-bit little-endian i386
      soname   libz.so.1
      exports  zip

      """
    expect run_command("show {folder}") == CommandResult { stdout: expected }
  })
}

test "compare checks folders of programs, and counts a bad file and an empty folder"
    with scenarios {
  with_tool(() => {
    put([
      ("old.so", elf("f g", "liba.so.1")),
      ("new.so", elf("?g f", "liba.so.1")),
      ("bin/viewer", elf("?g", needed: "liba.so.1")),
      ("bin/deep/er/edit", elf("?f ?g", needed: "liba.so.1")),
      ("bin/ok", elf("?f", needed: "liba.so.1")),
      ("bin/run", script),
      ("bin/cut", copy elf("?f")[..100]),
      ("doc/README", copy "Hello\n".bytes),
    ])

    stdout = """
      removed  g
      affects  bin/deep/er/edit: uses g
      affects  bin/viewer: uses g
      summary  1 export removed, 0 added, 2 of 3 programs affected, 2 files not checked

      """
    stderr = """
      elfreq: bin/cut: damaged: the program header table is cut short or out of bounds
      elfreq: doc: it has no program or shared library

      """
    expect run_command("compare old.so new.so bin doc")
      == CommandResult { exit_code: 2, stdout, stderr }
  })
}

fn shown_files(output: Str) -> List<Text> {
  output.lines().filter_map(line => line.strip_prefix("file     ").map(name => copy name))
}

test "a link in a folder is skipped, but one that's named is followed" with scenarios {
  with_tool(() => {
    put([("bin/a", elf("")), ("other/b", elf(""))])
    trees.link("a", "bin/alias")
    trees.link("../other", "bin/out")
    trees.link(".", "bin/loop")
    trees.link("nowhere", "bin/dangling")
    trees.link("bin", "named")
    result = run_command("show bin named")
    expect result.exit_code == 0 and result.stderr == ""
    expect shown_files(result.stdout) == ["bin/a", "named/a"]
  })
}

test "what can't be read in a folder is complained of in its turn, and hides nothing else"
    with scenarios {
  with_tool(() => {
    put([
      ("bin/a", elf("")),
      ("bin/b", script),
      ("bin/c/hidden", elf("")),
      ("bin/d", with_type(elf(""), 0)),
      ("bin/e", copy elf("")[..17]),
      ("bin/f/hidden", elf("")),
      ("bin/g", elf("")),
      ("shut/hidden", elf("")),
    ])

    set_mode("bin/b", 0)
    set_mode("bin/c", 0)
    set_mode("bin/f", 0o400)
    set_mode("shut", 0)
    result = run_command("show bin/ shut")
    expect result.exit_code == 2 and shown_files(result.stdout) == ["bin/a", "bin/g"]
    expect result.stderr.lines() == [
      "elfreq: bin/b: access is denied",
      "elfreq: bin/c: access is denied",
      "elfreq: bin/d: not a program or a shared library",
      "elfreq: bin/e: damaged: the ELF header is cut short or out of bounds",
      "elfreq: bin/f: access is denied",
      "elfreq: shut: access is denied",
    ]
  })
}

test "whichever call fails, each program in a folder is checked or the exit code is 2"
    with scenarios {
  with_tool(() => {
    put([("old.so", elf("f")), ("new.so", elf("")), ("bin/a", elf("?f")), ("bin/b/c", elf("?f"))])
    whole = run_command("compare old.so new.so bin")
    var exit_codes = List<Int>()
    for failing in 0..100 {
      scenarios.main_host().edit_disk(disk => { disk.failing_calls = [failing] })
      result = run_command("compare old.so new.so bin")
      expect result == whole or (result.exit_code == 2 and result.stderr != "")
      exit_codes.push(result.exit_code)
    }

    // The failures were met, and the last came after the command's last call.
    expect exit_codes.has(2) and exit_codes[90..].all(code => code == 1)
  })
}
