// Finds the imports that a program got through a library's needs, and that the new build of that
// library no longer leads to. Each import is judged for all the pairs at once, as a set of their
// positions, since a search for each pair and program would take minutes for a thousand of each.
import bitset { BitSet }
import ./binary { Binary }
import ./exports { request_for }
import ./image { Target }
import ./library_index { LibraryIndex }
import ./needs { Needs, are_below }
import ./providers { Way }
import ./symbols { Symbol }
import ./upgrade { Upgrade }

// The sets only have the pairs whose new library has stopped needing some of OLD's.
pub type DroppedNeeds {
  pub readonly pair_count: Size,
  before: Needs,
  after: read Needs,
  by_soname: Map<([u8], Target), BitSet>,  // by the old library's
  dropping: List<BitSet>,  // for each old library, the pairs that drop it
  loading: List<BitSet>,  // for each new one, those whose new library is it or needs it
  replacing: List<BitSet>,  // and those whose new library is another with its soname
  beside_leftovers: BitSet,  // the pairs that replace a library in their own folder
  old_providers: LibraryIndex<Way>,  // of the dropped libraries' exports, apart from markers
  new_providers: LibraryIndex<Way>,  // of the exports that have those names
}
  claim @dropping.size == @old_providers.count
  claim every pairs in @dropping { are_below(pairs, @pair_count) }
  claim @loading.size == @new_providers.count and @loading.size == @after.libraries.size
  claim @replacing.size == @after.libraries.size

pub fn DroppedNeeds.new(package: Upgrade) -> DroppedNeeds {
  claim result.pair_count == package.matches.size

  before = Needs.new(package.before)
  after = package.keepers.needs
  successors = package.before.map(library => after.first_like(library.binary))
  var by_soname = Map<([u8], Target), BitSet>()
  var dropping = List.filled(package.before.size, BitSet.new())
  var loading = List.filled(package.after.size, BitSet.new()), replacing = copy loading
  var beside_leftovers = BitSet.new()
  for pair, found in package.matches {
    library = package.before[found.old_at].binary
    soname = library.soname else continue
    kept = if found.new_at is some(at) { after.of_library(at) + [at] } else { [] }
    is_kept = BitSet.of(kept)
    dropped = before.of_library(found.old_at)
      .filter(at => not (successors[at] is some(next) and is_kept.has(next)))
    if dropped.is_empty() { continue }

    by_soname.get_or_insert((soname.bytes, library.target), BitSet.new()).add(pair)
    for at in dropped { dropping[at].add(pair) }
    for at in kept { loading[at].add(pair) }
    if found.new_at is some(at)
        and after.first_like(package.after[at].binary) is some(first)
        and first != at {
      replacing[first].add(pair)
      if package.after[first].place() == package.after[at].place() { beside_leftovers.add(pair) }
    }
  }

  at_stake = List.filled_by(package.before.size, at => if dropping[at].is_empty() {
    []
  } else {
    package.before[at].binary.symbols.filter(
      symbol => symbol.is_export() and not symbol.is_marker()
    )
  })

  names = Set.of(at_stake.flat_map(table => table.map(symbol => symbol.name.bytes)))
  namesakes = package.after.map(
    library => library.binary.symbols.filter(
      symbol => names.has(symbol.name.bytes) and symbol.is_export()
    )
  )

  DroppedNeeds {
    pair_count: package.matches.size,
    before,
    after,
    by_soname,
    dropping,
    loading,
    replacing,
    beside_leftovers,
    old_providers: providers.index(at_stake),
    new_providers: providers.index(namesakes),
  }
}

// Returns, for each pair, the symbols that the program loses to the needs that it drops.
pub fn DroppedNeeds.lost_by(self, program: Binary) -> List<List<Symbol>> {
  from program
  claim result.size == @pair_count

  var lost = List.filled(@pair_count, List<Symbol>()), linked = BitSet.new()
  for name in program.needed {
    if @by_soname.get((name.bytes, program.target)) is some(pairs) { linked.add_all(pairs) }
  }

  // Needs lead to a leftover, so the libraries that the program lists don't see what the one beside
  // it drops. That's judged here, against one more search, in which nothing is replaced.
  var searches = copy linked
  searches.add_all(@beside_leftovers)
  if searches.is_empty() { return lost }
  searches.add(@pair_count)

  // The searches in which the program would load each new library.
  var loading = @after.of_program(program, searches, @replacing)
  for at, edit pairs in loading { pairs.add_all(@loading[at]) }

  own_versions = @versions_needed_by(program)
  for symbol in program.symbols {
    if not program.may_import(symbol) { continue }

    // As between two files, only what provides an import makes up for what did, but a fallback
    // makes up for another.
    provided = Way.provided(request_for(symbol))
    unprovided = @without(searches, provided, loading)
    if unprovided.is_empty() { continue }

    var losing = @dropping_any(unprovided, provided, linked)
    if fallback(symbol, own_versions) is some(way) {
      losing.add_all(@dropping_any(@without(unprovided, way, loading), way, linked))
    }

    for pair in losing.iter() { lost[pair].push(symbol) }
  }

  lost
}

// Returns the versions that the program needs from OLD's libraries.
fn DroppedNeeds.versions_needed_by(self, program: Binary) -> Set<[u8]> {
  from program

  Set.of(
    program.needed_versions
      .filter(need => @before.has(need.library.bytes, program.target))
      .flat_map(need => need.versions.map(version => version.bytes))
  )
}

// A version that's needed from outside the package is still served from there, as malloc's is.
fn fallback(wanted: Symbol, own_versions: Set<[u8]>) -> Way? {
  from wanted

  version = wanted.version else return :first_version(wanted.name.bytes)
  if own_versions.has(version.name.bytes) { :plain(wanted.name.bytes) } else { none }
}

// Returns those of the searches that load no library which serves an import in this way.
fn DroppedNeeds.without(self, take searches: BitSet, way: Way, loading: [BitSet]) -> BitSet {
  proved require loading.size == @new_providers.count

  for at in @new_providers.find(way) {
    searches.remove_all(loading[at])
    if searches.is_empty() { break }
  }

  searches
}

// Returns the pairs whose search failed, and that drop a library which served an import in this
// way. If it also failed with nothing replaced, only the libraries that the program lists are
// blamed.
fn DroppedNeeds.dropping_any(self, failed: BitSet, way: Way, linked: BitSet) -> BitSet {
  claim are_below(result, @pair_count)

  var found = BitSet.new()
  for at in @old_providers.find(way) { found.add_all(@dropping[at]) }
  found.retain_all(failed)
  if failed.has(@pair_count) { found.retain_all(linked) }
  found
}
