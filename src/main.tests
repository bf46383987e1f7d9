// Runs the real main on a simulated machine. These tests are of what all the commands share, and
// each command's own are beside its code in commands/.
import server/scenarios { CommandResult, run_command, write_file }
import ./crafted { Crafted, CraftedSymbol }
import ./trees { contents }

pub fn with_tool(scene: fn()) {
  scenarios.run(main, autostart: false, files: [("script", "#!/bin/sh\n")], scene)
}

test "a wrong command line exits with 2" with scenarios {
  with_tool(() => {
    expect run_command(each("", "show", "list a")).exit_code == 2
  })
}

test "every command reports a damaged file, and leaves it alone" with scenarios {
  arguments = each("show cut", "compare cut viewer", "compare viewer cut", "shorten cut /a")
  with_tool(() => {
    _ = run_command("samples .")
    cut = copy contents("viewer")[..300]
    write_file("cut", cut)
    expect run_command(arguments) == CommandResult {
      exit_code: 2,
      stderr: "elfreq: cut: damaged: a loaded segment is cut short or out of bounds\n",
    }

    expect contents("cut") == cut
  })
}

fn overlap_error(name: Str) -> Text { "elfreq: {name}: damaged: its names overlap too much\n" }

test "names may add up to 16 times the file's size, and no more" with scenarios {
  full = Crafted { text: "n".repeat(512), entries: List.filled(40, (1, 512)), size: 1280 }
  over = Crafted { ..full, entries: full.entries + [(15, 1)] }
  expect full.bytes().size == 1280 and over.bytes().size == 1280
  with_tool(() => {
    write_file("full.so", full.bytes())
    write_file("over.so", over.bytes())
    expect run_command("compare full.so full.so")
      == CommandResult { stdout: "summary  0 exports removed, 0 added\n" }
    expect run_command("show over.so")
      == CommandResult { exit_code: 2, stderr: overlap_error("over.so") }
  })
}

test "every command reports exports that overlap too much, and goes on as for other damage"
    with scenarios {
  endings = Crafted {
    text: "a".repeat(1600),
    entries: [(29, 17)],
    symbols: List.filled_by(40, at => CraftedSymbol { name: 1600 - at }),
  }.bytes()

  with_tool(() => {
    write_file("endings.so", endings)
    refused = CommandResult { exit_code: 2, stderr: overlap_error("endings.so") }
    expect run_command("compare endings.so endings.so") == refused
    expect run_command("shorten endings.so /usr/lib") == refused
    expect contents("endings.so") == endings

    _ = run_command("samples demo --target le32")
    report = """
      needs    +libm.so.6
      runpath  +/home/builder/demo_plugins
      removed  demo_draw
      added    demo_render
      affects  demo/viewer: uses demo_draw
      summary  1 export removed, 1 added, 1 of 1 program affected, 1 file not checked

      """
    expect run_command("compare demo/libdemo-old.so demo/libdemo-new.so endings.so demo/viewer")
      == CommandResult { ..refused, stdout: report }

    expect run_command("shorten demo/viewer /usr/lib") == CommandResult {}
    listing = """
      file     demo/viewer
      target   32-bit little-endian i386
      needs    libdemo.so.1
      rpath    /usr/lib
      imports  demo_draw
      imports  demo_open

      """
    expect run_command("show demo/viewer") == CommandResult { stdout: listing }
  })
}
