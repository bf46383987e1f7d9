import server/scenarios { CommandResult, run_command, write_file }
import ../builder { Blueprint, PlannedSymbol }
import ../main { with_tool }
import ../samples { SampleTarget }
import ../trees { contents, set_mode }

test "shorten changes just the path's bytes" with scenarios {
  sample = each(SampleTarget.all)
  with_tool(() => {
    _ = run_command("samples . --target {sample.name}")
    expected = contents("libdemo-new.so").replace("/home/builder/", "/usr/lib\0\0\0\0\0\0")
    expect run_command("shorten libdemo-new.so /usr/lib") == CommandResult {}
    expect contents("libdemo-new.so") == expected
  })
}

test "a refused edit exits with 1, and writes nothing" with scenarios {
  (arguments, reason) = each(
    ("/usr/lib64/demo", "that would alter the name demo_plugins, which shares the path's bytes"),
    ("/a/path/that/is/longer/than/before", "there's only room for a path of 26 bytes"),
    ("/usr --only rpath", "it has no such search path"),
  )

  with_tool(() => {
    _ = run_command("samples .")
    before = contents("libdemo-new.so")
    expect run_command("shorten libdemo-new.so {arguments}")
      == CommandResult { exit_code: 1, stderr: "elfreq: libdemo-new.so: not changed: {reason}\n" }
    expect contents("libdemo-new.so") == before
  })
}

test "a new path is refused if it or its terminator would alter a name" with scenarios {
  before = builder.build(SampleTarget.le32.target(), Blueprint {
    soname: "libx.so.1",
    runpath: "/build/plugins",
    symbols: [PlannedSymbol { name: "plugins" }],
  })

  new_path = each("/usr/lib", "/opt/ab")
  with_tool(() => {
    write_file("tail.so", before)
    expect run_command("shorten tail.so {new_path}") == CommandResult {
      exit_code: 1,
      stderr: "elfreq: tail.so: not changed: that would alter the name plugins, which shares the path's bytes\n",
    }

    expect contents("tail.so") == before
  })
}

test "a file with two paths needs --only, and then keeps the other" with scenarios {
  blueprint = Blueprint { rpath: "/build/a", runpath: "/build/b" }
  before = builder.build(SampleTarget.le64.target(), blueprint)
  (kind, chosen) = each(("rpath", "/build/a"), ("runpath", "/build/b"))
  with_tool(() => {
    write_file("both", before)
    expect run_command("shorten both /opt") == CommandResult {
      exit_code: 1,
      stderr: "elfreq: both: not changed: it has several search paths, and --only has to pick out one\n",
    }

    expect run_command("shorten both /opt --only {kind}") == CommandResult {}
    expect contents("both") == before.replace(chosen, "/opt\0\0\0\0")
  })
}

test "after one of two paths is shortened, the file shows the same names" with scenarios {
  before = builder.build(SampleTarget.le32.target(), Blueprint {
    soname: "libx.so.1",
    rpath: "/build/a",
    runpath: "/build/b",
    symbols: [PlannedSymbol { name: "f" }, PlannedSymbol { name: "a\\b\nc" }],
  })

  with_tool(() => {
    write_file("both.so", before)
    refused = run_command("shorten both.so /opt")
    expect refused.exit_code == 1 and refused.stdout == "" and refused.stderr.contains("--only")
    expect contents("both.so") == before

    expect run_command("shorten both.so /opt --only runpath") == CommandResult {}
    expect contents("both.so") == before.replace("/build/b", "/opt\0\0\0\0")
    stdout = """
      file     both.so
      target   32-bit little-endian i386
      soname   libx.so.1
      rpath    /build/a
      runpath  /opt
      exports  a\\x5cb\\x0ac
      exports  f

      """
    expect run_command("show both.so") == CommandResult { stdout }
  })
}

test "shorten makes no file, and leaves other kinds alone" with scenarios {
  with_tool(() => {
    expect run_command("shorten missing /a")
      == CommandResult { exit_code: 2, stderr: "elfreq: missing: no such file or folder\n" }
    expect scenarios.read_file("missing") is none
    expect run_command("shorten script /a")
      == CommandResult { exit_code: 2, stderr: "elfreq: script: not an ELF file\n" }
  })
}

// The fake disk can't store security attributes, so they're given as the answer to the next query.
fn report_attributes(names: [Text]) {
  FileInfo.read_attributes.answer_next(:ok(names.map(name => copy name.bytes)))
}

test "shorten refuses a file that has privileges, and says which" with scenarios {
  capabilities: List<Text> = ["user.a", "security.capability"]
  (mode, attributes, privileges) = each(
    (0o4755, List<Text>(), "setuid"),
    (0o2755, [], "setgid"),
    (0o2644, [], "setgid"),
    (0o6755, [], "setuid and setgid"),
    (0o755, capabilities, "capabilities"),
    (0o7755, capabilities, "setuid and setgid and capabilities"),
  )

  // This refusal comes before the others.
  new_path = each("/usr/lib", "/a/path/that/is/longer/than/before")
  with_tool(() => {
    _ = run_command("samples .")
    before = contents("viewer")
    set_mode("viewer", mode)
    report_attributes(attributes)
    expect run_command("shorten viewer {new_path}") == CommandResult {
      exit_code: 1,
      stderr: "elfreq: viewer: not changed: it has {privileges}, which a write can strip, so shorten the path before setting them\n",
    }

    expect contents("viewer") == before
  })
}

test "a file with privileges that's damaged or isn't ELF still exits with 2" with scenarios {
  with_tool(() => {
    _ = run_command("samples .")
    write_file("cut", contents("viewer")[..300])
    set_mode("cut", 0o6755)
    set_mode("script", 0o6755)
    expect run_command("shorten cut /a") == CommandResult {
      exit_code: 2,
      stderr: "elfreq: cut: damaged: a loaded segment is cut short or out of bounds\n",
    }

    expect run_command("shorten script /a")
      == CommandResult { exit_code: 2, stderr: "elfreq: script: not an ELF file\n" }
  })
}

test "the sticky bit and other attributes don't stop an edit" with scenarios {
  with_tool(() => {
    _ = run_command("samples .")
    set_mode("viewer", 0o1777)
    report_attributes(["security.selinux", "user.security.capability"])
    expect run_command("shorten viewer /usr/lib") == CommandResult {}
    expect run_command("show viewer").stdout.contains("rpath    /usr/lib\n")
  })
}

test "a file system without attributes doesn't stop an edit, but a failure to list them does"
    with scenarios {
  with_tool(() => {
    _ = run_command("samples .")
    before = contents("viewer")
    FileInfo.read_attributes.answer_next(:failed(:denied))
    expect run_command("shorten viewer /usr/lib").exit_code == 2
    expect contents("viewer") == before

    FileInfo.read_attributes.answer_next(:failed(:unsupported))
    expect run_command("shorten viewer /usr/lib") == CommandResult {}
    expect contents("viewer") != before
  })
}

table Concurrent | arguments: Str {
  longer         | "shorten viewer /usr/lib/demo"
  shorter        | "shorten viewer /opt"
  reader         | "show viewer"
}

test "two commands at once act as if one ran after the other" with scenarios {
  first = each(Concurrent.all)
  second = each(Concurrent.all)
  with_tool(() => {
    _ = run_command("samples .")
    scenarios.check_concurrent(first.arguments, second.arguments)
  })
}

// A write in place can be torn, so this can't ask for all or nothing (see README.md).
test "whatever fails, only the path's bytes change, and a second run finishes the edit"
    with scenarios {
  with_tool(() => {
    _ = run_command("samples .")
    before = contents("viewer")
    after = before.replace("/home/builder/demo/.libs", "/usr/lib" + "\0".repeat(16))
    first_run = simulate(() => run_command("shorten viewer /usr/lib"))

    left = contents("viewer")
    if first_run.exit_code == 0 { expect left == after }
    expect left.size == before.size
    for at, byte in left { expect byte == before[at] or byte == after[at] }

    expect run_command("shorten viewer /usr/lib") == CommandResult {}
    scenarios.power_loss()
    expect run_command("show viewer").stdout.contains("rpath    /usr/lib\n")
  })
}
