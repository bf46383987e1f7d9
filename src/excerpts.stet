// Cuts a program down to what each pair of libraries could take from it. Checking the whole program
// against each pair would take minutes for a thousand of each.
import ./binary { Binary }
import ./comparison { Comparison }
import ./impact { Impact }
import ./libraries { file_name }
import ./library_index { LibraryIndex }
import ./region { Name }
import ./symbols { Symbol }
import ./upgrade { Pair }

pub type Excerpter {
  pub readonly pairs: [Pair],
  by_symbol: LibraryIndex<[u8]>,
  by_soname: LibraryIndex<[u8]>,
  by_file_name: LibraryIndex<[u8]>,
}
  claim @by_symbol.count == @pairs.size and @by_soname.count == @pairs.size
  claim @by_file_name.count == @pairs.size
  claim every at, pair in @pairs {
    every name: [u8] {
      if pair.changes.symbol_risks.is_at_risk(name) { @by_symbol.find(name).has(at) }
    }
  }
  claim every at, pair in @pairs {
    if pair.changes.before.soname is some(soname) { @by_soname.find(soname.bytes).has(at) }
  }
  claim every at, pair in @pairs {
    if pair.changes.version_risks.needed_as() is :file_name(name) {
      @by_file_name.find(name).has(at)
    }
  }

pub fn Excerpter.new(pairs: [Pair]) -> Excerpter {
  Excerpter {
    pairs,
    by_symbol: LibraryIndex.new(pairs.map(pair => pair.changes.symbol_risks.names_at_risk())),
    by_soname: LibraryIndex.new(pairs.map(pair => sonames(pair.changes.before))),
    by_file_name: LibraryIndex.new(pairs.map(pair => file_names(pair.changes))),
  }
}

fn sonames(library: Binary) -> List<[u8]> {
  if library.soname is some(soname) { [soname.bytes] } else { [] }
}

fn file_names(changes: Comparison) -> List<[u8]> {
  from changes

  if changes.version_risks.needed_as() is :file_name(name) { [name] } else { [] }
}

// Returns an excerpt for each pair, which that pair affects just as it does the whole program.
pub fn Excerpter.excerpts(self, program: Binary) -> List<Binary> {
  from program
  claim result.size == @pairs.size
  claim every at, pair in @pairs { is_excerpt(pair.changes, result[at], program) }

  symbols = @by_symbol.deal(program.symbols, symbol => symbol.name.bytes)
  needed = @by_soname.deal(program.needed, name => name.bytes)
  soname_needs = @by_soname.deal(program.needed_versions, need => need.library.bytes)
  file_needs = @by_file_name.deal(program.needed_versions, need => file_name(need.library.bytes))
  List.filled_by(@pairs.size, at => Binary {
    target: program.target,
    is_dynamic: program.is_dynamic,
    symbols: symbols[at],
    needed: needed[at],
    needed_versions: match @pairs[at].changes.version_risks.needed_as() {
      :soname(_) => soname_needs[at]
      :file_name(_) => file_needs[at]
      :any_name => program.needed_versions
    },
  })
}

// Returns true if `part` has all of the program that the comparison could affect, and no more than
// the program has.
pub spec fn is_excerpt(changes: Comparison, part: Binary, program: Binary) -> Bool {
  part.target == program.target
    and (every symbol in part.symbols { program.symbols.has(symbol) })
    and (every name in part.needed { program.needed.has(name) })
    and (every need in part.needed_versions { program.needed_versions.has(need) })
    and (every symbol in program.symbols {
      if changes.symbol_risks.is_at_risk(symbol.name.bytes) { part.symbols.has(symbol) }
    })
    and (every name in program.needed {
      if changes.before.soname?.bytes == name.bytes { part.needed.has(name) }
    })
    and every need in program.needed_versions {
      if changes.version_risks.is_known_as(need.library.bytes)
          or (changes.before.soname is none and not changes.before.defined_versions.is_empty()) {
        part.needed_versions.has(need)
      }
    }
}

// An excerpt loses just what the whole program does.
pub proof fn excerpt_loses_the_same(changes: Comparison, part: Binary, program: Binary) {
  require is_excerpt(changes, part, program)
  claim changes.before.is_needed_by(part) == changes.before.is_needed_by(program)
  claim if Impact.new(changes, part) returns found and Impact.new(changes, program) returns whole {
    are_alike(found, whole) and found.is_affected() == whole.is_affected()
  }

  prove every symbol: Symbol {
    changes.symbol_risks.lost_by(part).has(symbol)
      == changes.symbol_risks.lost_by(program).has(symbol)
  }

  prove every version: Name {
    changes.version_risks.lost_by(part).has(version)
      == changes.version_risks.lost_by(program).has(version)
  }

  if Impact.new(changes, part) returns found and Impact.new(changes, program) returns whole {
    alike_are_affected_alike(found, whole)
  }
}

pub spec fn are_alike(one: Impact, other: Impact) -> Bool {
  one.loses_library == other.loses_library
    and (every symbol: Symbol { one.lost.has(symbol) == other.lost.has(symbol) })
    and every version: Name {
      one.lost_versions.has(version) == other.lost_versions.has(version)
    }
}

proof fn alike_are_affected_alike(one: Impact, other: Impact) {
  require are_alike(one, other)
  claim one.is_affected() == other.is_affected()
}
