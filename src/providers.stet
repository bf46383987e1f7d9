// Finds which of a package's libraries could serve an import.
import ./exports { Request, form_of, request_for, without_version }
import ./library_index { LibraryIndex }
import ./symbols { Symbol }

// Besides what a library provides, the loader gives a plain export to an import of any version, and
// a library's first version to a plain import, even if it's retired.
pub type Way = provided(Request) | plain([u8]) | first_version([u8])

// `tables` has the exports of each library that are of interest.
pub fn index(tables: [List<Symbol>]) -> LibraryIndex<Way> {
  claim result.count == tables.size

  LibraryIndex.new(tables.map(table => ways_of(table)))
}

fn ways_of(table: [Symbol]) -> List<Way> {
  var ways = List<Way>()
  for symbol in table {
    ways.push(:provided(request_for(symbol)))
    if form_of(symbol) == :preferred { ways.push(:provided(without_version(symbol))) }
    if form_of(symbol) == :plain { ways.push(:plain(symbol.name.bytes)) }
    if symbol.version?.is_first == true { ways.push(:first_version(symbol.name.bytes)) }
  }

  ways
}
