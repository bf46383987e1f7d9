// Finds the exports that a library has handed over to another that it needs.
import ./exports { Offers, request_for, without_version }
import ./image { Target }
import ./libraries { Library }
import ./name_index { NameIndex }
import ./region { Name }
import ./symbols { Symbol }

// `keeper` is the soname of the library that has the old export now, and `namesakes` is all that
// it exports under that name.
pub data Move { symbol: Symbol, keeper: Name, namesakes: [Symbol] }

pub spec fn has_moved(moved: [Move], symbol: Symbol) -> Bool {
  any move in moved { move.symbol == symbol }
}

// The libraries of a new build, each of which may have taken over exports from another.
pub type Keepers {
  libraries: [Library],
  needs: List<List<Size>>,  // the positions of the libraries that each one needs directly
  offers: List<Offers>,
  by_name: List<Map<[u8], List<Symbol>>>,  // each one's exports
  exporters: NameIndex,
}

pub fn Keepers.new(libraries: [Library]) -> Keepers {
  by_name = libraries.map(library => exports_by_name(library.binary.symbols))
  exporters = NameIndex.new(by_name.map(table => table.keys()))
  Keepers {
    libraries,
    needs: resolve_needs(libraries),
    offers: libraries.map(library => Offers.new(library.binary.symbols)),
    by_name,
    exporters,
  }
}

fn exports_by_name(table: [Symbol]) -> Map<[u8], List<Symbol>> {
  table.filter(symbol => symbol.is_export()).group_by(symbol => symbol.name.bytes)
}

// A need leads to the first library with that soname and the same target, wherever it's installed.
fn resolve_needs(libraries: [Library]) -> List<List<Size>> {
  var first = Map<([u8], Target), Size>()
  for at, library in libraries {
    if library.binary.soname is some(soname) {
      _ = first.get_or_insert((soname.bytes, library.binary.target), at)
    }
  }

  libraries.map(
    library => library.binary.needed.filter_map(
      name => first.get((name.bytes, library.binary.target))
    )
  )
}

// Returns the libraries that this one needs, directly or not, breadth first.
fn Keepers.needed_by(self, start: Size) -> List<Size> {
  var order = List<Size>(), is_seen = List.filled(@libraries.size, false)
  var current = start, followed = 0
  loop {
    for next in @needs[current] {
      if not is_seen[next] {
        is_seen[next] = true
        order.push(next)
      }
    }

    current = order.get(followed) else return order
    followed += 1
  }
}

// Returns the exports of an old library that have moved out of its partner.
pub fn Keepers.find_moves(self, before: [Symbol], partner: Size) -> List<Move> {
  strays =
    before.filter(symbol => symbol.is_export() and not @by_name[partner].has(symbol.name.bytes))
  if strays.is_empty() { return [] }

  var turns = List.filled<Size?>(@libraries.size, none)
  for turn, at in @needed_by(partner) { turns[at] = turn }
  strays.filter_map(symbol => @find_move(symbol, turns))
}

// `turns` says when the search reaches each library, if it does.
fn Keepers.find_move(self, symbol: Symbol, turns: [Size?]) -> Move? {
  from self, symbol

  name = symbol.name.bytes
  keepers = @exporters.find(name).filter(at => turns[at] is not none and keeps(@offers[at], symbol))
  first = try keepers.min_by(at => turns[at] else panic("it was reached"))
  keeper = @libraries[first].binary.soname else panic("a need leads to a soname")
  namesakes = @by_name[first].get(name) else panic("it exports the name")
  Move { symbol, keeper, namesakes }
}

// Returns true if the export would be neither removed nor retired in a build with these offers.
fn keeps(offers: Offers, symbol: Symbol) -> Bool {
  offers.has(request_for(symbol))
    and (symbol.version?.role != :preferred or offers.has(without_version(symbol)))
}

// Returns the keepers' exports that serve programs in place of the moved ones. None of them serves
// a removed export's users, as a keeper that has only retired it could.
pub fn stand_ins(moved: [Move], removed: [Symbol]) -> List<Symbol> {
  claim every symbol in result {
    any move in moved { move.namesakes.has(symbol) }
  }

  claim if moved.is_empty() { result.is_empty() }
  claim every symbol in removed { not exports.provides(result, request_for(symbol)) }

  if moved.is_empty() { return [] }

  gone = Set.of(removed.map(symbol => request_for(symbol)))
  var seen = Set<([u8], [u8])>(), found = List<Symbol>()
  for move in moved {
    if seen.add((move.keeper.bytes, move.symbol.name.bytes)) { found.extend(move.namesakes) }
  }

  found.filter(
    symbol => not gone.has(request_for(symbol))
      and not (symbol.version?.role == :preferred and gone.has(without_version(symbol)))
  )
}
