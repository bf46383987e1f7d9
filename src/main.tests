// These tests run the real main on a simulated machine.
import server/scenarios { CommandResult, run_command, write_file }

fn with_tool(scene: fn()) {
  scenarios.run(main, autostart: false, files: [("script", "#!/bin/sh\n")], scene)
}

test "show reports a bad file and goes on to the next" with scenarios {
  with_tool(() => {
    write_file("a", concat([image.magic, [2, 1, 1], [u8(0); 9], [3, 0, 62, 0], [u8(0); 44]]))
    expect run_command("show script missing a") == CommandResult {
      exit_code: 2,
      stdout: "file     a\ntarget   64-bit little-endian x86-64\n",
      stderr: "elfreq: script: not an ELF file\nelfreq: missing: no such file or folder\n",
    }
  })
}

test "a wrong command line exits with 2" with scenarios {
  with_tool(() => {
    expect run_command(each("", "show", "list a")).exit_code == 2
  })
}

test "samples writes four files, and replaces none" with scenarios {
  with_tool(() => {
    expect run_command("samples demo --target be32") == CommandResult {
      stdout: "demo/libdemo-old.so\ndemo/libdemo-new.so\ndemo/viewer\ndemo/converter\n",
    }

    expect run_command("show demo/viewer").stdout.contains("32-bit big-endian PowerPC")

    write_file("demo/libdemo-old.so", "mine")
    expect run_command("samples demo")
      == CommandResult { exit_code: 2, stderr: "elfreq: demo/libdemo-old.so: it already exists\n" }
    expect scenarios.read_file("demo/libdemo-old.so") == "mine"
  })
}
