// Cuts a program down to what each pair of libraries could take from it. Checking the whole program
// against each pair would take minutes for a thousand of each.
import ./binary { Binary }
import ./comparison { Comparison }
import ./libraries { file_name }
import ./name_index { NameIndex }
import ./upgrade { Pair }

pub type Sorter {
  pub readonly pairs: [Pair],
  by_symbol: NameIndex,
  by_soname: NameIndex,
  by_file_name: NameIndex,
}
  claim @by_symbol.count == @pairs.size and @by_soname.count == @pairs.size
  claim @by_file_name.count == @pairs.size
  claim every at, pair in @pairs {
    every name: [u8] {
      if pair.changes.is_at_risk(name) { @by_symbol.find(name).has(at) }
    }
  }
  claim every at, pair in @pairs {
    if pair.changes.before.soname is some(soname) { @by_soname.find(soname.bytes).has(at) }
  }
  claim every at, pair in @pairs {
    if pair.changes.before.soname is none { @by_file_name.find(pair.changes.old_file_name).has(at) }
  }

pub fn Sorter.new(pairs: [Pair]) -> Sorter {
  Sorter {
    pairs,
    by_symbol: NameIndex.new(pairs.map(pair => pair.changes.names_at_risk())),
    by_soname: NameIndex.new(pairs.map(pair => sonames(pair.changes.before))),
    by_file_name: NameIndex.new(pairs.map(pair => file_names(pair.changes))),
  }
}

fn sonames(library: Binary) -> List<[u8]> {
  if library.soname is some(soname) { [soname.bytes] } else { [] }
}

// Only a library that has no soname is looked up by its file's name.
fn file_names(changes: Comparison) -> List<[u8]> {
  from changes

  if changes.before.soname is none { [changes.old_file_name] } else { [] }
}

// Returns an excerpt for each pair, which that pair affects just as it does the whole program.
pub fn Sorter.excerpts(self, program: Binary) -> List<Binary> {
  from program
  claim result.size == @pairs.size
  claim every at, pair in @pairs { pair.changes.is_excerpt(result[at], program) }

  symbols = @by_symbol.deal(program.symbols, symbol => symbol.name.bytes)
  needed = @by_soname.deal(program.needed, name => name.bytes)
  needs = @by_soname.deal(program.needed_versions, need => need.library.bytes)
  file_needs = @by_file_name.deal(program.needed_versions, need => file_name(need.library.bytes))
  List.filled_by(@pairs.size, at => {
    // The program may need the versions of a library that has no soname under any name.
    library = @pairs[at].changes.before
    Binary {
      target: program.target,
      is_dynamic: program.is_dynamic,
      symbols: symbols[at],
      needed: needed[at],
      needed_versions: if library.soname is not none {
        needs[at]
      } else if library.defined_versions.is_empty() {
        file_needs[at]
      } else {
        program.needed_versions
      },
    }
  })
}
