import server/scenarios { CommandResult, run_command }
import ../main { with_tool }
import ../samples { SampleTarget }

test "show lists the same things in each word size and byte order" with scenarios {
  sample = each(SampleTarget.all)
  with_tool(() => {
    _ = run_command("samples . --target {sample.name}")
    expected = """
      file     libdemo-new.so
      target   {sample.target().describe()}
      soname   libdemo.so.1
      needs    libc.so.6
      needs    libm.so.6
      runpath  /home/builder/demo_plugins
      imports  demo_draw
      imports  malloc
      exports  demo_open
      exports  demo_plugins
      exports  demo_render

      """
    expect run_command("show libdemo-new.so") == CommandResult { stdout: expected }
  })
}

test "show reports a bad file and goes on to the next" with scenarios {
  with_tool(() => {
    _ = run_command("samples .")
    expect run_command("show script missing viewer") == CommandResult {
      exit_code: 2,
      stdout: run_command("show viewer").stdout,
      stderr: "elfreq: script: not an ELF file\nelfreq: missing: no such file or folder\n",
    }
  })
}
