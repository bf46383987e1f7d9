import server/scenarios { CommandResult, run_command, write_file }
import ../main { with_tool }

test "samples writes four files, and replaces none" with scenarios {
  with_tool(() => {
    expect run_command("samples demo --target be32") == CommandResult {
      stdout: "demo/libdemo-old.so\ndemo/libdemo-new.so\ndemo/viewer\ndemo/converter\n",
    }

    expect run_command("show demo/viewer").stdout.contains("32-bit big-endian PowerPC")

    write_file("demo/libdemo-old.so", "mine")
    expect run_command("samples demo")
      == CommandResult { exit_code: 2, stderr: "elfreq: demo/libdemo-old.so: it already exists\n" }
    expect scenarios.read_file("demo/libdemo-old.so") == "mine"
  })
}
