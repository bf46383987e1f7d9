// Finds the exports that a library has handed over to another that it needs.
import ./binary { Binary }
import ./exports { Offers, provides, request_for }
import ./libraries { Library }
import ./library_index { LibraryIndex }
import ./needs { Needs, is_needed }
import ./region { Name }
import ./symbols { Symbol }

// `keeper` is the soname of the library that has the old export now, and `namesakes` is all that
// it exports under that name.
pub data Move { symbol: Symbol, keeper: Name, namesakes: [Symbol] }

pub spec fn has_moved(moved: [Move], symbol: Symbol) -> Bool {
  any move in moved { move.symbol == symbol }
}

// Returns true if the move names this library, which defines the export and has its namesakes.
spec fn is_kept_by(keeper: Binary, move: Move) -> Bool {
  keeper.soname == move.keeper
    and provides(keeper.symbols, request_for(move.symbol))
    and every symbol in move.namesakes { keeper.symbols.has(symbol) }
}

// Returns true if the partner needs the library that the export is said to have moved to.
pub spec fn is_real(move: Move, libraries: [Library], partner: Size) -> Bool {
  opaque
  any at, keeper in libraries {
    is_needed(libraries, partner, at) and is_kept_by(keeper.binary, move)
  }
}

// The libraries of a new build, each of which may have taken over exports from another.
pub type Keepers {
  pub readonly libraries: [Library],
  needs: Needs,
  offers: List<Offers>,
  by_name: List<Map<[u8], List<Symbol>>>,  // each one's exports
  exporters: LibraryIndex<[u8]>,
}
  claim @offers.size == @libraries.size and @by_name.size == @libraries.size
  claim @needs.libraries == @libraries
  claim every at, library in @libraries { @offers[at].is_index_of(library.binary.symbols) }
  claim every at, library in @libraries { has_exports_of(library.binary.symbols, @by_name[at]) }
  claim every name: [u8] {
    every at in @exporters.find(name) { at < @libraries.size and @by_name[at].has(name) }
  }

spec fn has_exports_of(table: [Symbol], by_name: Map<[u8], List<Symbol>>) -> Bool {
  (every symbol in table {
    if symbol.is_export() { by_name.has(symbol.name.bytes) }
  })
    and every _, group in by_name {
      every symbol in group { table.has(symbol) }
    }
}

pub fn Keepers.new(libraries: [Library]) -> Keepers {
  by_name = libraries.map(library => exports_by_name(library.binary.symbols))
  exporters = LibraryIndex.new(by_name.map(table => table.keys()))
  Keepers {
    libraries,
    needs: Needs.new(libraries),
    offers: libraries.map(library => Offers.new(library.binary.symbols)),
    by_name,
    exporters,
  }
}

fn exports_by_name(table: [Symbol]) -> Map<[u8], List<Symbol>> {
  claim has_exports_of(table, result)

  table.filter(symbol => symbol.is_export()).group_by(symbol => symbol.name.bytes)
}

// Returns the exports of an old library that have moved out of its partner.
pub fn Keepers.find_moves(self, before: [Symbol], partner: Size) -> List<Move> {
  require partner < @libraries.size

  // An export has moved only if a library that the partner needs, directly or not, defines it.
  claim every move in result { is_real(move, @libraries, partner) }

  // Each library's markers are its own.
  claim every move in result { not move.symbol.is_marker() }

  // It was one of the old library's, and the partner has none of that name.
  claim every move in result {
    before.has(move.symbol)
      and move.symbol.is_export()
      and every symbol in @libraries[partner].binary.symbols {
        not (symbol.is_export() and symbol.name.bytes == move.symbol.name.bytes)
      }
  }

  strays = before.filter(
    symbol => symbol.is_export()
      and not symbol.is_marker()
      and not @by_name[partner].has(symbol.name.bytes)
  )

  if strays.is_empty() { return [] }

  var turns = List.filled<Size?>(@libraries.size, none)
  trail = @needs.of_library(partner)
  for turn, at in trail {
    invariant every reached, found in turns {
      if found is not none { trail.has(reached) }
    }

    turns[at] = turn
  }

  old_offers = Offers.new(before)
  strays.filter_map(symbol => @find_move(symbol, old_offers, turns))
}

// A keeper is a library in which the export would be neither removed nor retired. `turns` says when
// the search reaches each library, if it does.
fn Keepers.find_move(self, symbol: Symbol, old_offers: Offers, turns: [Size?]) -> Move? {
  from self, symbol
  proved require turns.size == @libraries.size
  proved require every at, turn in turns {
    if turn is not none { @libraries[at].binary.soname is not none }
  }

  claim never panics
  claim if result is some(move) {
    move.symbol == symbol
      and any at, keeper in @libraries { turns[at] is not none and is_kept_by(keeper.binary, move) }
  }

  name = symbol.name.bytes
  keepers = @exporters.find(name).filter(
    at => turns[at] is not none
      and @offers[at].keeps(symbol, old_offers)
      and not @offers[at].hides(symbol)
  )
  first = try keepers.min_by(at => turns[at] else panic("it was reached"))
  keeper = @libraries[first].binary.soname else panic("a need leads to a soname")
  namesakes = @by_name[first].get(name) else panic("it exports the name")
  Move { symbol, keeper, namesakes }
}

// Returns those of the lost exports that haven't moved.
pub fn unmoved(lost: [Symbol], moved: [Move]) -> List<Symbol> {
  from lost
  claim every symbol: Symbol {
    result.has(symbol) == (lost.has(symbol) and not has_moved(moved, symbol))
  }

  if moved.is_empty() { return copy lost }

  moved_symbols = Set.of(moved.map(move => move.symbol))
  lost.filter(symbol => not moved_symbols.has(symbol))
}

// Returns what the keepers export under the moved names.
pub fn namesakes(moved: [Move]) -> List<Symbol> {
  claim every symbol in result {
    any move in moved { move.namesakes.has(symbol) }
  }

  claim if moved.is_empty() { result.is_empty() }

  var seen = Set<([u8], [u8])>(), found = List<Symbol>()
  for move in moved {
    if seen.add((move.keeper.bytes, move.symbol.name.bytes)) { found.extend(move.namesakes) }
  }

  found
}
