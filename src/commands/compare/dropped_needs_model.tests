// A plain model of what dropped needs take from a program, which `compare` has to agree with.
import server/scenarios { run_command, write_file }
import /src/main { with_tool }
import /src/trees { elf }

type Member = a | b | c | d

table Function | text: Str {
  f            | "f"
  g            | "g"
  marker       | "_end"
}

// A library only gains exports here, so nothing but its needs can take one from a program.
data Rebuild {
  exports: List<Function>,
  gained: List<Function>,
  old_needs: List<Member>,
  new_needs: List<Member>,
}

data Built { symbols: List<Function>, needs: List<Member> }

fn Built.bytes(self, member: Member) -> List<u8> {
  elf(
    @symbols.map(one => one.text).join(" "),
    copy member.name,
    @needs.map(one => one.name).join(" "),
  )
}

// Returns these libraries and all that they need.
fn loaded_with(package: [Built], roots: [Member]) -> Set<Member> {
  var found = Set.of(roots)
  for _ in Member.all {
    for member in found.keys() { found.extend(package[Int(member)].needs) }
  }

  found
}

fn Built.finds(self, function: Function, package: [Built]) -> Bool {
  loaded_with(package, @needs).any(one => package[Int(one)].symbols.has(function))
}

// The rule in README.md, for one library's pair. `firsts` are the libraries that needs lead to in
// NEW, and `after` has the pair's new library in its place among them.
fn dropped_uses(
  before: [Built],
  firsts: [Built],
  after: [Built],
  member: Member,
  program: Built,
) -> List<Text> {
  is_listed = program.needs.has(member)
  caveat = if is_listed { "" } else { ", but doesn't list {member.name} as needed" }
  dropped = loaded_with(before, [member]).difference(loaded_with(after, [member]))
  Function.all
    .filter(
      function => function != :marker
        and program.symbols.has(function)
        and (is_listed or program.finds(function, firsts))
        and dropped.any(one => before[Int(one)].symbols.has(function))
        and not program.finds(function, after)
    )
    .map(function => "affects  program: uses {function.text}{caveat}")
}

test "a program is named for just what it loses to dropped needs" (
  rebuilds: [Rebuild; 4],
  twin: (Member, List<Member>),
  program: Built,
) with scenarios {
  before = rebuilds.map(one => Built { symbols: one.exports, needs: one.old_needs })
  after = rebuilds.map(one => Built { symbols: one.exports + one.gained, needs: one.new_needs })
  var with_twin = copy after
  with_twin[Int(twin.0)].needs = twin.1

  var expected = List<Text>()
  for member in Member.all {
    pair = "library  old/{member.name} -> new/{member.name}"
    expected.append(dropped_uses(before, after, after, member, program).map(use => "{pair}: {use}"))
    if member == twin.0 {
      expected.append(
        dropped_uses(before, after, with_twin, member, program).map(use => "{pair}.1: {use}")
      )
    }
  }

  with_tool(() => {
    for at, member in Member.all {
      write_file("old/{member.name}", before[at].bytes(member))
      write_file("new/{member.name}", after[at].bytes(member))
    }

    write_file("new/{twin.0.name}.1", with_twin[Int(twin.0)].bytes(twin.0))
    uses = Function.all.filter(one => program.symbols.has(one)).map(one => "?{one.text}").join(" ")
    write_file("program", elf(uses, needed: program.needs.map(one => one.name).join(" ")))

    result = run_command("compare old new program")
    var found = List<Text>(), pair = ""
    for line in result.stdout.lines() {
      if line.starts_with("library") { pair = line }
      if line.starts_with("affects") { found.push("{pair}: {line}") }
    }

    expect found == expected
    expect result.exit_code == if expected.is_empty() { 0 } else { 1 }

    // Whatever the rule, a program that would stop with the first libraries is named.
    for function in program.symbols {
      if function != :marker and program.finds(function, before) {
        expect program.finds(function, after) or result.stdout.contains("uses {function.text}")
      }
    }
  })
}
