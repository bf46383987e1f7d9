import server/scenarios { CommandResult, run_command, write_file }
import /src/builder { Blueprint, PlannedSymbol }
import /src/main { with_tool }
import /src/samples { SampleTarget }
import /src/trees { elf, put }

test "compare exits with 1 if the new build may break a program" with scenarios {
  with_tool(() => {
    _ = run_command("samples .")
    expected = """
      needs    +libm.so.6
      runpath  +/home/builder/demo_plugins
      removed  demo_draw
      added    demo_render
      summary  1 export removed, 1 added

      """
    expect run_command("compare libdemo-old.so libdemo-new.so")
      == CommandResult { exit_code: 1, stdout: expected }
    expect run_command("compare libdemo-old.so libdemo-old.so")
      == CommandResult { stdout: "summary  0 exports removed, 0 added\n" }
  })
}

test "compare names the programs that use a removed symbol, and goes on past a bad one"
    with scenarios {
  sample = each(SampleTarget.all)
  with_tool(() => {
    _ = run_command("samples . --target {sample.name}")
    verdict = "affects  viewer: uses demo_draw\nsummary  1 export removed, 1 added, 1 of 2 programs affected"
    good = run_command("compare libdemo-old.so libdemo-new.so converter viewer")
    expect good.exit_code == 1 and good.stdout.ends_with("demo_render\n{verdict}\n")

    mixed = run_command("compare libdemo-old.so libdemo-new.so script converter viewer")
    expect mixed.exit_code == 2 and mixed.stdout.ends_with("{verdict}, 1 file not checked\n")
    expect mixed.stderr == "elfreq: script: not an ELF file\n"
  })
}

test "compare shows a change of target or soname" with scenarios {
  with_tool(() => {
    _ = run_command("samples a")
    _ = run_command("samples b --target be32")
    output = run_command("compare a/libdemo-old.so b/viewer").stdout
    expect output.lines()[..3] == [
      "target   64-bit little-endian x86-64 -> 32-bit big-endian PowerPC",
      "soname   libdemo.so.1 -> (none)",
      "needs    -libc.so.6",
    ]
  })
}

test "a new target affects the programs that need the old one, and others only by their uses"
    with scenarios {
  (f, g) = (PlannedSymbol { name: "f" }, PlannedSymbol { name: "g" })
  before = Blueprint { soname: "libx.so.1", rpath: "/build", symbols: [f, g] }
  after = Blueprint { soname: "libx.so.1", runpath: "/build", symbols: [f] }
  with_tool(() => {
    put([
      ("old.so", builder.build(SampleTarget.le32.target(), before)),
      ("new.so", builder.build(trees.arm, after)),
      ("viewer", elf("?f", needed: "libx.so.1")),
      ("arm", elf("?g", target: trees.arm)),
    ])

    stdout = """
      target   32-bit little-endian i386 -> 32-bit little-endian ARM
      rpath    -/build
      runpath  +/build
      removed  g
      affects  viewer: needs the old libx.so.1
      affects  arm: uses g, but is built for another target
      summary  1 export removed, 0 added, 2 of 2 programs affected

      """
    expect run_command("compare old.so new.so viewer arm") == CommandResult { exit_code: 1, stdout }
  })
}

test "a new soname fails the comparison, though no export is removed" with scenarios {
  target = SampleTarget.le64.target()
  with_tool(() => {
    _ = run_command("samples .")
    write_file("one", builder.build(target, Blueprint { soname: "libdemo.so.1" }))
    write_file("two", builder.build(target, Blueprint { soname: "libdemo.so.2" }))
    expect run_command("compare one two").exit_code == 1

    expected = """
      soname   libdemo.so.1 -> libdemo.so.2
      affects  converter: needs the old libdemo.so.1
      summary  0 exports removed, 0 added, 1 of 2 programs affected

      """
    expect run_command("compare one two converter libdemo-old.so")
      == CommandResult { exit_code: 1, stdout: expected }
    expect run_command("compare one one converter").exit_code == 0
  })
}

test "compare gives no verdict on a file that isn't a dynamic one" with scenarios {
  with_tool(() => {
    _ = run_command("samples .")
    var bytes = scenarios.read_file_bytes("viewer") else panic("no sample")
    bytes[120] = 0  // This was PT_DYNAMIC.
    write_file("static", bytes)
    expect run_command("compare static viewer")
      == CommandResult { exit_code: 2, stderr: "elfreq: static: it has no dynamic section\n" }
    expect run_command("compare viewer script")
      == CommandResult { exit_code: 2, stderr: "elfreq: script: not an ELF file\n" }
  })
}
