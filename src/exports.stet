// Which requests a library's exports answer, and what a new build has dropped.
import ./symbols { Symbol }

// What a program asks the loader for: a name, and the version that it was linked against, if any.
pub data Request { name: [u8], version: [u8]? }

// Returns the request that names exactly this symbol.
pub fn request_for(symbol: Symbol) -> Request {
  Request { name: symbol.name.bytes, version: symbol.version?.name.bytes }
}

pub fn without_version(symbol: Symbol) -> Request {
  Request { name: symbol.name.bytes, version: none }
}

// The rule that `Offers` is an index of.
pub spec fn answers(symbol: Symbol, request: Request) -> Bool {
  symbol.is_export() and symbol.name.bytes == request.name and match symbol.version {
    none => request.version is none
    some(version) => request.version == version.name.bytes
      or (request.version is none and version.role is :preferred)
  }
}

pub spec fn provides(table: [Symbol], request: Request) -> Bool {
  any symbol in table { answers(symbol, request) }
}

// Returns true if the library exports this name with no version.
pub spec fn has_plain(table: [Symbol], name: [u8]) -> Bool {
  any symbol in table {
    symbol.is_export() and symbol.name.bytes == name and symbol.version is none
  }
}

pub fn plain_names(table: [Symbol]) -> Set<[u8]> {
  claim every name: [u8] { result.has(name) == has_plain(table, name) }

  var names = Set<[u8]>()
  for symbol in table {
    if symbol.is_export() and symbol.version is none { names.add(symbol.name.bytes) }
  }

  names
}

// An index of the requests that a library answers.
pub type Offers { requests: Set<Request> }

pub fn Offers.new(table: [Symbol]) -> Offers {
  claim every request: Request { result.has(request) == provides(table, request) }

  var offers = Offers { requests: Set() }
  offers.add(table)
  offers
}

// An export answers a request for its own version. Its preferred version also answers a request
// that has none.
pub fn Offers.add(edit self, table: [Symbol]) {
  from table
  claim every request: Request {
    @has(request) == ((old self).has(request) or provides(table, request))
  }

  for symbol in table {
    if not symbol.is_export() { continue }
    @requests.add(request_for(symbol))
    if symbol.version?.role == :preferred { @requests.add(without_version(symbol)) }
  }
}

pub fn Offers.has(self, request: Request) -> Bool { @requests.has(request) }

// Returns the exports of one build that the other doesn't offer.
pub fn missing(table: [Symbol], other: Offers) -> List<Symbol> {
  claim every symbol: Symbol {
    result.has(symbol)
      == (table.has(symbol) and symbol.is_export() and not other.has(request_for(symbol)))
  }

  table.filter(symbol => symbol.is_export() and not other.has(request_for(symbol)))
}

// Returns the exports that are still there for the programs that ask for their version, but that a
// new link, or a program that asks for no version, won't find. A marker is never retired.
pub fn retired(before: [Symbol], after: Offers) -> List<Symbol> {
  claim every symbol: Symbol {
    result.has(symbol)
      == (before.has(symbol)
        and symbol.is_export()
        and not symbol.is_marker()
        and symbol.version?.role == :preferred
        and after.has(request_for(symbol))
        and not after.has(without_version(symbol)))
  }

  before.filter(
    symbol => symbol.is_export()
      and symbol.version?.role == :preferred
      and after.has(request_for(symbol))
      and not after.has(without_version(symbol))
      and not symbol.is_marker()
  )
}

// Returns true if the loader may give this export to a program that asks for no version. glibc
// takes the library's first version even if it's retired, since that's closest to the unversioned
// one.
pub fn is_default(symbol: Symbol) -> Bool {
  symbol.is_export() and match symbol.version {
    none => true
    some(version) => version.role is :preferred or version.is_first
  }
}

pub spec fn has_default(table: [Symbol], request: Request) -> Bool {
  any symbol in table { is_default(symbol) and request_for(symbol) == request }
}

// Returns the exports that a program that asks for no version may have got, and won't get any more.
// A preferred version that gives way to a newer one is an ordinary upgrade, and isn't among them.
// Nor is a marker that's still there.
pub fn displaced(before: [Symbol], after: [Symbol], offers: Offers) -> List<Symbol> {
  proved require every request: Request { offers.has(request) == provides(after, request) }
  claim every symbol in before {
    if is_default(symbol) and not offers.has(request_for(symbol)) { result.has(symbol) }
  }

  claim every symbol in result {
    before.has(symbol) and is_default(symbol) and not has_default(after, request_for(symbol))
  }

  claim every symbol in result { not (symbol.is_marker() and offers.has(request_for(symbol))) }

  defaults = Set.of(after.filter(is_default).map(request_for))
  before.filter(
    symbol => is_default(symbol)
      and not defaults.has(request_for(symbol))
      and ((symbol.version?.is_first == true and not symbol.is_marker())
        or not offers.has(request_for(symbol)))
  )
}
