// Cuts a program down to what each pair of libraries could take from it. Checking the whole program
// against each pair would take minutes for a thousand of each.
import ./binary { Binary }
import ./name_index { NameIndex }
import ./upgrade { Pair }

pub type Sorter { pub readonly pairs: [Pair], by_symbol: NameIndex, by_soname: NameIndex }
  claim every name: [u8] {
    every at in @by_symbol.find(name) { at < @pairs.size }
  }
  claim every name: [u8] {
    every at in @by_soname.find(name) { at < @pairs.size }
  }

pub fn Sorter.new(pairs: [Pair]) -> Sorter {
  Sorter {
    pairs,
    by_symbol: NameIndex.new(pairs.map(pair => pair.changes.names_at_risk())),
    by_soname: NameIndex.new(pairs.map(pair => sonames(pair.changes.before))),
  }
}

fn sonames(library: Binary) -> List<[u8]> {
  if library.soname is some(soname) { [soname.bytes] } else { [] }
}

// Returns an excerpt for each pair, which that pair affects just as it does the whole program.
pub fn Sorter.excerpts(self, program: Binary) -> List<Binary> {
  from program
  claim result.size == @pairs.size

  var parts =
    List.filled(@pairs.size, Binary { target: program.target, is_dynamic: program.is_dynamic })
  for symbol in program.symbols {
    for at in @by_symbol.find(symbol.name.bytes) { parts[at].symbols.push(symbol) }
  }

  for name in program.needed {
    for at in @by_soname.find(name.bytes) { parts[at].needed.push(name) }
  }

  for need in program.needed_versions {
    for at in @by_soname.find(need.library.bytes) { parts[at].needed_versions.push(need) }
  }

  // The program may know a library that has no soname by any name.
  for at, pair in @pairs {
    library = pair.changes.before
    if library.soname is none and not library.defined_versions.is_empty() {
      parts[at].needed_versions = program.needed_versions
    }
  }

  parts
}
