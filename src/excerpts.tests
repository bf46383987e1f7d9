import ./helpers { defining, file, name }
import ./versions { Need }

// There are few names to draw from, so that libraries and programs have some in common.
table Form         | text: Str {
  plain            | "f"
  legacy           | "f@"
  first            | "f@V1"
  first_preferred  | "f@@V1"
  second           | "f@V2"
  second_preferred | "f@@V2"
  other            | "g"
  wanted           | "?f"
  wanted_first     | "?f@V1"
  wanted_second    | "?f@V2"
  wanted_other     | "?g"
}

type Soname = x | y

table Needed | path: Str {
  x          | "x"
  y          | "y"
  x_by_path  | "lib/x"
}

type VersionName = v1 | v2

data Build { soname: Soname?, symbols: List<Form>, versions: List<VersionName> }

fn Build.binary(self) -> Binary {
  var built = file("", @soname.map(soname => soname.name))
  built.symbols = @symbols.map(form => helpers.symbol(form.text))
  built.defined_versions =
    @versions.flat_map(version => defining(file(""), version.name).defined_versions)
  built
}

test "each pair affects its excerpt just as it does the whole program" (
  builds: List<(Build, Build)>,
  uses: List<Form>,
  needed: List<Soname>,
  needs: List<(Needed, List<VersionName>)>,
  is_machine_known: Bool,
) {
  var program = Build { soname: none, symbols: uses, versions: [] }.binary()
  program.needed = needed.map(soname => name(soname.name))
  program.needed_versions = needs.map(((library, versions)) => Need {
    library: name(library.path),
    versions: versions.map(version => name(version.name)),
  })

  if not is_machine_known { program.target.machine_code = 9999 }
  binaries = builds.map(((before, after)) => (before.binary(), after.binary()))
  pairs = binaries.map(both => Pair {
    old_name: "a",
    new_name: "b",
    changes: Comparison.new(both.0, both.1, old_path: "old/x"),
  })

  parts = Excerpter.new(pairs).excerpts(program)
  for at, pair in pairs {
    expect Impact.new(pair.changes, parts[at]) == Impact.new(pair.changes, program)
    expect pair.changes.before.is_needed_by(parts[at]) == pair.changes.before.is_needed_by(program)
    expect parts[at].target == program.target
  }
}
