// Which requests a library's exports answer, and what a new build has dropped.
import ./symbols { Symbol }

// What a program asks the loader for: a name, and the version that it was linked against, if any.
pub data Request { name: [u8], version: [u8]? }

// Returns the request that names exactly this symbol.
pub fn request_for(symbol: Symbol) -> Request {
  Request { name: symbol.name.bytes, version: symbol.version?.name.bytes }
}

pub fn without_version(symbol: Symbol) -> Request {
  Request { name: symbol.name.bytes, version: none }
}

// The rule that `Offers` is an index of.
pub spec fn answers(symbol: Symbol, request: Request) -> Bool {
  symbol.is_export() and symbol.name.bytes == request.name and match symbol.version {
    none => request.version is none
    some(version) => request.version == version.name.bytes
      or (request.version is none and version.role is :preferred)
  }
}

pub spec fn provides(table: [Symbol], request: Request) -> Bool {
  any symbol in table { answers(symbol, request) }
}

// How a library exports a name for those who ask for no version. A new link doesn't find a legacy
// export, and only a plain one can also be given to a program that asks for a version.
pub type Form = plain | legacy | preferred

pub fn form_of(symbol: Symbol) -> Form? {
  // The rules below share this with the code, so it's pinned down here.
  claim (result == :preferred) == (symbol.version?.role == :preferred)
  claim (result == :plain) == (symbol.version is none and not symbol.is_legacy)
  claim (result == :legacy) == (symbol.version is none and symbol.is_legacy)

  if symbol.version is some(version) {
    return if version.role is :preferred { :preferred } else { none }
  }

  if symbol.is_legacy { :legacy } else { :plain }
}

pub spec fn has_form(table: [Symbol], name: [u8], form: Form) -> Bool {
  any symbol in table {
    symbol.is_export() and symbol.name.bytes == name and form_of(symbol) == form
  }
}

pub spec fn has_plain(table: [Symbol], name: [u8]) -> Bool { has_form(table, name, :plain) }

pub spec fn has_unversioned(table: [Symbol], name: [u8]) -> Bool {
  has_plain(table, name) or has_form(table, name, :legacy)
}

spec fn new_link_finds(table: [Symbol], name: [u8]) -> Bool {
  has_plain(table, name) or has_form(table, name, :preferred)
}

// Returns true if the new build still has this export of the old one. A plain export may gain a
// version, but one that stood beside a preferred version is another function, as a legacy one is.
spec fn is_kept(symbol: Symbol, before: [Symbol], after: [Symbol]) -> Bool {
  if symbol.version is none
      and (symbol.is_legacy or has_form(before, symbol.name.bytes, :preferred)) {
    has_unversioned(after, symbol.name.bytes)
  } else {
    provides(after, request_for(symbol))
  }
}

pub spec fn is_lost(symbol: Symbol, before: [Symbol], after: [Symbol]) -> Bool {
  opaque
  symbol.is_export() and not is_kept(symbol, before, after)
}

// Returns true if the new build keeps the export, but a new link no longer finds its name. A marker
// is never retired.
pub spec fn is_retired(symbol: Symbol, before: [Symbol], after: [Symbol]) -> Bool {
  opaque
  symbol.is_export()
    and not symbol.is_marker()
    and form_of(symbol) is some(:plain | :preferred)
    and is_kept(symbol, before, after)
    and not new_link_finds(after, symbol.name.bytes)
}

// An index of the requests that a library answers.
pub type Offers {
  versioned: Set<Request> = Set(),
  plain: Set<[u8]> = Set(),
  legacy: Set<[u8]> = Set(),
  preferred: Set<[u8]> = Set(),
}

pub spec fn Offers.is_index_of(self, table: [Symbol]) -> Bool {
  opaque
  (every request: Request { @has(request) == provides(table, request) })
    and (every name: [u8] { @plain.has(name) == has_plain(table, name) })
    and (every name: [u8] { @legacy.has(name) == has_form(table, name, :legacy) })
    and every name: [u8] { @preferred.has(name) == has_form(table, name, :preferred) }
}

pub fn Offers.new(table: [Symbol]) -> Offers {
  claim result.is_index_of(table)

  var offers = Offers {}
  for symbol in table {
    if not symbol.is_export() { continue }
    if symbol.version is not none { offers.versioned.add(request_for(symbol)) }
    match form_of(symbol) {
      some(:plain) => offers.plain.add(symbol.name.bytes)
      some(:legacy) => offers.legacy.add(symbol.name.bytes)
      some(:preferred) => offers.preferred.add(symbol.name.bytes)
      none => {}
    }
  }

  offers
}

// An export answers a request for its own version. Its preferred version also answers a request
// that has none.
pub fn Offers.has(self, request: Request) -> Bool {
  if request.version is not none { return @versioned.has(request) }
  @has_unversioned(request.name) or @preferred.has(request.name)
}

pub fn Offers.has_plain(self, name: [u8]) -> Bool { @plain.has(name) }
pub fn Offers.has_unversioned(self, name: [u8]) -> Bool { @plain.has(name) or @legacy.has(name) }

// Returns true if a preferred version in the next build would keep this export of this one.
fn Offers.may_gain_version(self, symbol: Symbol) -> Bool {
  form_of(symbol) == :plain and not @preferred.has(symbol.name.bytes)
}

// `before` is the index of the build that the export is from.
pub fn Offers.keeps(self, symbol: Symbol, before: Offers) -> Bool {
  if symbol.version is not none { return @versioned.has(request_for(symbol)) }
  @has_unversioned(symbol.name.bytes)
    or (@preferred.has(symbol.name.bytes) and before.may_gain_version(symbol))
}

// Returns true if a new link could get this export from its own build, and finds nothing of that
// name in this one.
pub fn Offers.hides(self, symbol: Symbol) -> Bool {
  form_of(symbol) is some(:plain | :preferred)
    and not @plain.has(symbol.name.bytes)
    and not @preferred.has(symbol.name.bytes)
}

// The indexes of two builds tell which exports are lost, and which are retired.
pub proof fn indexes_tell(before: [Symbol], old_offers: Offers, after: [Symbol], offers: Offers) {
  require old_offers.is_index_of(before) and offers.is_index_of(after)
  claim every symbol: Symbol {
    (symbol.is_export()
        and not symbol.is_marker()
        and offers.keeps(symbol, old_offers)
        and offers.hides(symbol))
      == is_retired(symbol, before, after)
  }

  claim every symbol: Symbol {
    (symbol.is_export() and not offers.keeps(symbol, old_offers)) == is_lost(symbol, before, after)
  }
}

// Returns the exports in the table, which are the new build's, that the old one didn't offer. A
// marker is never added.
pub fn added(table: [Symbol], before: Offers) -> List<Symbol> {
  from table
  claim every symbol: Symbol {
    result.has(symbol)
      == (table.has(symbol)
        and symbol.is_export()
        and not symbol.is_marker()
        and not before.has(request_for(symbol)))
  }

  table.filter(
    symbol => symbol.is_export() and not before.has(request_for(symbol)) and not symbol.is_marker()
  )
}

// Returns the exports in the table, which are the old build's, that the new one doesn't keep.
pub fn lost(table: [Symbol], before: Offers, after: Offers) -> List<Symbol> {
  from table
  claim every symbol: Symbol {
    result.has(symbol)
      == (table.has(symbol) and symbol.is_export() and not after.keeps(symbol, before))
  }

  table.filter(symbol => symbol.is_export() and not after.keeps(symbol, before))
}

// Returns the exports that are still there for the programs that were linked earlier, but that a
// new link won't find. A marker is never retired.
pub fn retired(table: [Symbol], before: Offers, after: Offers) -> List<Symbol> {
  from table
  claim every symbol: Symbol {
    result.has(symbol)
      == (table.has(symbol)
        and symbol.is_export()
        and not symbol.is_marker()
        and after.keeps(symbol, before)
        and after.hides(symbol))
  }

  table.filter(
    symbol => symbol.is_export()
      and after.hides(symbol)
      and after.keeps(symbol, before)
      and not symbol.is_marker()
  )
}

// Returns the candidates that wouldn't keep any of the removed exports. As in `Offers.keeps`, an
// export is kept by one with its name and version, and a plain one may be kept by a preferred
// version.
pub fn keeping_none(
  take candidates: List<Symbol>,
  removed: [Symbol],
  before: Offers,
) -> List<Symbol> {
  from candidates
  claim every candidate in result { (old candidates).has(candidate) }
  claim if (old candidates).is_empty() { result.is_empty() }
  claim every symbol in removed {
    every candidate in result {
      request_for(candidate) != request_for(symbol)
        and not (before.may_gain_version(symbol) and answers(candidate, request_for(symbol)))
    }
  }

  if candidates.is_empty() { return [] }

  requests = Set.of(removed.map(symbol => request_for(symbol)))
  names_open_to_versions = Set.of(
    removed.filter(symbol => before.may_gain_version(symbol)).map(symbol => symbol.name.bytes)
  )

  candidates.filter(
    symbol => not requests.has(request_for(symbol))
      and not (symbol.version?.role == :preferred and names_open_to_versions.has(symbol.name.bytes))
  )
}

// Returns true if the loader may give this export to a program that asks for no version. glibc
// takes the library's first version even if it's retired, since that's closest to the unversioned
// one.
pub fn is_default(symbol: Symbol) -> Bool {
  symbol.is_export() and match symbol.version {
    none => true
    some(version) => version.role is :preferred or version.is_first
  }
}

pub spec fn has_default(table: [Symbol], request: Request) -> Bool {
  any symbol in table { is_default(symbol) and request_for(symbol) == request }
}

// Returns the exports that a program that asks for no version may have got, and won't get any more.
// A preferred version that gives way to a newer one is an ordinary upgrade, and isn't among them.
// Nor is a marker that's still there. `lost` has the old exports that `after` doesn't keep.
pub fn displaced(before: [Symbol], after: [Symbol], lost: [Symbol]) -> List<Symbol> {
  proved require every symbol in lost { before.has(symbol) and is_lost(symbol, before, after) }
  claim every symbol in lost {
    if is_default(symbol) { result.has(symbol) }
  }

  claim every symbol in result {
    before.has(symbol) and is_default(symbol) and not has_default(after, request_for(symbol))
  }

  claim every symbol in result { not symbol.is_marker() or lost.has(symbol) }

  // Only exports that have a version are looked up here.
  defaults = Set.of(
    after.filter_map(symbol => if symbol.version is not none and is_default(symbol) {
      request_for(symbol)
    } else {
      none
    })
  )

  lost.filter(is_default) + before.filter(
    symbol => symbol.version?.is_first == true
      and symbol.is_export()
      and not symbol.is_marker()
      and not defaults.has(request_for(symbol))
  )
}
