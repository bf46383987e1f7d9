// Finds which of a package's libraries could serve an import.
import ./exports { Request, form_of, request_for, without_version }
import ./symbols { Symbol }

// Besides what a library provides, the loader gives a plain export to an import of any version, and
// a library's first version to a plain import, even if it's retired.
pub type Way = provided(Request) | plain([u8]) | first_version([u8])

pub type Providers { pub readonly count: Size, positions: Map<Way, List<Size>> }
  claim every _, found in @positions {
    every at in found { at < @count }
  }

// `tables` has the exports of each library that are of interest.
pub fn Providers.new(tables: [List<Symbol>]) -> Providers {
  claim result.count == tables.size

  var positions = Map<Way, List<Size>>()
  for at, table in tables {
    for symbol in table {
      for way in ways_of(symbol) { positions.get_or_insert(way, []).push(at) }
    }
  }

  Providers { count: tables.size, positions }
}

fn ways_of(symbol: Symbol) -> List<Way> {
  var ways: List<Way> = [:provided(request_for(symbol))]
  if form_of(symbol) == :preferred { ways.push(:provided(without_version(symbol))) }
  if form_of(symbol) == :plain { ways.push(:plain(symbol.name.bytes)) }
  if symbol.version?.is_first == true { ways.push(:first_version(symbol.name.bytes)) }
  ways
}

pub fn Providers.find(self, way: Way) -> [Size] {
  from self
  claim every at in result { at < @count }

  if @positions.get(way) is some(found) { found } else { [] }
}
