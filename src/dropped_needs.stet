// Finds the imports that a program got through a library's needs, and that the new build of that
// library no longer leads to.
//
// Each pair that drops a need has a trial, which loads the program's needs from NEW, with the
// pair's new library in place of the first that has its soname. An import is lost if the trial
// loads nothing that serves it, and the pair drops a library that did.
//
// A trial has its pair's number, and they all run at once, as a set of those numbers. One at a
// time, they would take minutes for a thousand pairs and a thousand programs.
import bitset { BitSet }
import ./binary { Binary }
import ./exports { request_for }
import ./image { Target }
import ./libraries { Library }
import ./library_index { LibraryIndex }
import ./needs { Needs, are_below }
import ./providers { Way }
import ./symbols { Symbol }
import ./upgrade { Upgrade }

// Each set is of pairs, and only has those that drop a need.
pub type DroppedNeeds {
  pub readonly pair_count: Size,
  old_needs: Needs,
  new_needs: Needs,
  by_soname: Map<([u8], Target), BitSet>,  // by the old library's
  dropped_by: List<BitSet>,  // for each old library, the pairs that stop needing it
  brought_by: List<BitSet>,  // for each new one, those whose new library is it or needs it
  replaced_by: List<BitSet>,  // and those whose new library takes its place
  beside_leftovers: BitSet,  // the pairs that take the place of a library in their own folder
  old_providers: LibraryIndex<Way>,  // of the dropped libraries' exports, apart from markers
  new_providers: LibraryIndex<Way>,  // of the exports that have those names
}
  claim @dropped_by.size == @old_providers.count
  claim every pairs in @dropped_by { are_below(pairs, @pair_count) }
  claim @brought_by.size == @new_providers.count and @brought_by.size == @new_needs.libraries.size
  claim @replaced_by.size == @new_needs.libraries.size

pub fn DroppedNeeds.new(package: Upgrade) -> DroppedNeeds {
  claim result.pair_count == package.matches.size

  old_needs = Needs.new(package.before)
  new_needs = Needs.new(package.after)
  successors = package.before.map(library => new_needs.first_like(library.binary))
  var by_soname = Map<([u8], Target), BitSet>()
  var dropped_by = List.filled(package.before.size, BitSet.new())
  var brought_by = List.filled(package.after.size, BitSet.new()), replaced_by = copy brought_by
  var beside_leftovers = BitSet.new()
  for pair, found in package.matches {
    library = package.before[found.old_at].binary
    soname = library.soname else continue
    brought = if found.new_at is some(at) { new_needs.of_library(at) + [at] } else { [] }
    is_brought = BitSet.of(brought)
    dropped = old_needs.of_library(found.old_at)
      .filter(at => not (successors[at] is some(next) and is_brought.has(next)))
    if dropped.is_empty() { continue }

    by_soname.get_or_insert((soname.bytes, library.target), BitSet.new()).add(pair)
    for at in dropped { dropped_by[at].add(pair) }
    for at in brought { brought_by[at].add(pair) }
    if found.new_at is some(at)
        and new_needs.first_like(package.after[at].binary) is some(first)
        and first != at {
      replaced_by[first].add(pair)
      if package.after[first].place() == package.after[at].place() { beside_leftovers.add(pair) }
    }
  }

  at_stake = dropped_exports(package.before, dropped_by)
  DroppedNeeds {
    pair_count: package.matches.size,
    old_needs,
    new_needs,
    by_soname,
    dropped_by,
    brought_by,
    replaced_by,
    beside_leftovers,
    old_providers: providers.index(at_stake),
    new_providers: providers.index(namesakes(package.after, at_stake)),
  }
}

// Returns, for each old library, the exports that a program could lose by its being dropped.
fn dropped_exports(before: [Library], dropped_by: [BitSet]) -> List<List<Symbol>> {
  from before
  proved require dropped_by.size == before.size

  List.filled_by(before.size, at => if dropped_by[at].is_empty() {
    []
  } else {
    before[at].binary.symbols.filter(symbol => symbol.is_export() and not symbol.is_marker())
  })
}

// Returns, for each new library, its exports that have the name of one that's at stake.
fn namesakes(after: [Library], at_stake: [List<Symbol>]) -> List<List<Symbol>> {
  from after

  names = Set.of(at_stake.flat_map(table => table.map(symbol => symbol.name.bytes)))
  after.map(
    library => library.binary.symbols.filter(
      symbol => names.has(symbol.name.bytes) and symbol.is_export()
    )
  )
}

// The trials that are run for one program.
type Trials {
  all: BitSet,
  listed: BitSet,         // those of the libraries that the program lists as needed
  loading: List<BitSet>,  // for each new library, the trials that load it
}

// Returns the number of one more trial, which belongs to no pair and replaces no library. It shows
// what the program gets from NEW as it stands.
fn DroppedNeeds.control_trial(self) -> Size { @pair_count }

// Returns none if no pair could take anything from the program.
fn DroppedNeeds.trials_for(self, program: Binary) -> Trials? {
  claim if result is some(trials) { trials.loading.size == @new_providers.count }

  var listed = BitSet.new()
  for name in program.needed {
    if @by_soname.get((name.bytes, program.target)) is some(pairs) { listed.add_all(pairs) }
  }

  // A need that's dropped further down is normally told under the library that the program lists.
  // But that library's needs lead to a leftover, so its pair never sees what the leftover's twin
  // drops. That's why such a twin is tried for every program.
  var all = copy listed
  all.add_all(@beside_leftovers)
  if all.is_empty() { return none }
  all.add(@control_trial())

  var loading = @new_needs.of_program(program, all, barred: @replaced_by)
  for at, edit trials in loading { trials.add_all(@brought_by[at]) }
  Trials { all, listed, loading }
}

// Returns, for each pair, the symbols that the program loses to the needs that it drops.
pub fn DroppedNeeds.lost_by(self, program: Binary) -> List<List<Symbol>> {
  from program
  claim result.size == @pair_count

  var lost = List.filled(@pair_count, List<Symbol>())
  trials = @trials_for(program) else return lost
  own_versions = @versions_needed_by(program)
  for symbol in program.symbols {
    if not program.may_import(symbol) { continue }

    // As between two files, only what provides an import makes up for what did, but a fallback
    // makes up for another.
    provided = Way.provided(request_for(symbol))
    unprovided = @unserved(trials.all, provided, trials.loading)
    if unprovided.is_empty() { continue }

    var losing = @to_blame(unprovided, provided, trials.listed)
    if fallback(symbol, own_versions) is some(way) {
      losing.add_all(@to_blame(@unserved(unprovided, way, trials.loading), way, trials.listed))
    }

    for pair in losing.iter() { lost[pair].push(symbol) }
  }

  lost
}

// Returns the versions that the program needs from OLD's libraries.
fn DroppedNeeds.versions_needed_by(self, program: Binary) -> Set<[u8]> {
  from program

  Set.of(
    program.needed_versions
      .filter(need => @old_needs.has(need.library.bytes, program.target))
      .flat_map(need => need.versions.map(version => version.bytes))
  )
}

// A version that's needed from outside the package is still served from there, as malloc's is.
fn fallback(wanted: Symbol, own_versions: Set<[u8]>) -> Way? {
  from wanted

  version = wanted.version else return :first_version(wanted.name.bytes)
  if own_versions.has(version.name.bytes) { :plain(wanted.name.bytes) } else { none }
}

// Returns those of the trials in which no loaded library serves an import in this way.
fn DroppedNeeds.unserved(self, take trials: BitSet, way: Way, loading: [BitSet]) -> BitSet {
  proved require loading.size == @new_providers.count

  for at in @new_providers.find(way) {
    trials.remove_all(loading[at])
    if trials.is_empty() { break }
  }

  trials
}

// Returns the pairs whose trial left an import unserved, and that drop a library which served it in
// this way.
fn DroppedNeeds.to_blame(self, unserved: BitSet, way: Way, listed: BitSet) -> BitSet {
  claim are_below(result, @pair_count)

  var pairs = BitSet.new()
  for at in @old_providers.find(way) { pairs.add_all(@dropped_by[at]) }
  pairs.retain_all(unserved)

  // A twin that the program doesn't list isn't blamed for what it would lose anyway.
  if unserved.has(@control_trial()) { pairs.retain_all(listed) }
  pairs
}
