// Finds the symbols that a program got from a library, and can't get from its new build.
import ./binary { Binary }
import ./exports {
  Offers, Request, has_plain, has_unversioned, is_default, is_lost, provides, request_for,
  without_version,
}
import ./symbols { Symbol }

// An index of the old exports that programs can't get as they did. `serving` has the new build's
// symbols, and those that stand in for its moved exports.
pub type SymbolRisks {
  pub readonly before: read Binary,
  pub readonly serving: List<Symbol>,
  offers: Offers,  // what `serving` answers
  lost_requests: Set<Request>,
  lost_or_retired_names: Set<[u8]>,
  displaced_names: Set<[u8]>,
  no_longer_plain: Set<[u8]>,  // the names that were plain exports, and aren't now
}
  claim every name: [u8] {
    @no_longer_plain.has(name) == loses_plain(@before.symbols, @serving, name)
  }
  claim @offers.is_index_of(@serving)
  claim every symbol in @before.symbols {
    if is_lost(symbol, @before.symbols, @serving) {
      @lost_requests.has(request_for(symbol)) and @lost_or_retired_names.has(symbol.name.bytes)
    }
  }
  claim every symbol in @before.symbols {
    if symbol.is_export()
        and not symbol.is_marker()
        and symbol.version?.role == :preferred
        and not @offers.has(without_version(symbol)) {
      @lost_or_retired_names.has(symbol.name.bytes)
    }
  }
  claim every symbol in @before.symbols {
    if is_default(symbol) and is_lost(symbol, @before.symbols, @serving) {
      @displaced_names.has(symbol.name.bytes)
    }
  }
  claim every name in @displaced_names { loses_a_default(@before.symbols, @serving, name) }
  claim every request in @lost_requests { provides(@before.symbols, request) }
  claim every request in @lost_requests { @lost_or_retired_names.has(request.name) }
  claim every name in @lost_or_retired_names { can_affect(@before.symbols, @serving, name) }
  claim every name in @displaced_names { can_affect(@before.symbols, @serving, name) }

// `doubtful` has at least each old export that `serving` loses or retires, so that the rest needn't
// be looked up again.
pub fn SymbolRisks.new(
  before: Binary,
  old_offers: Offers,
  take serving: List<Symbol>,
  take offers: Offers,
  take doubtful: List<Symbol>,
) -> SymbolRisks {
  from before, serving, offers, doubtful
  proved require old_offers.is_index_of(before.symbols) and offers.is_index_of(serving)
  proved require every symbol in doubtful { before.symbols.has(symbol) }
  proved require every symbol in before.symbols {
    if is_lost(symbol, before.symbols, serving)
        or exports.is_retired(symbol, before.symbols, serving) {
      doubtful.has(symbol)
    }
  }

  claim result.before == before and result.serving == serving

  // The steps restate the lists by the rules, so that the claims needn't look into the indexes.
  proof exports.indexes_tell(before.symbols, old_offers, serving, offers)
  lost = exports.lost(doubtful, old_offers, offers)
  prove every symbol: Symbol {
    lost.has(symbol) == (before.symbols.has(symbol) and is_lost(symbol, before.symbols, serving))
  }

  retired = exports.retired(doubtful, old_offers, offers)
  displaced = exports.displaced(before.symbols, serving, lost)
  no_longer_plain = plain_names_lost(before.symbols, old_offers, serving, offers)

  // So no name is at risk for a marker that's still there.
  prove every symbol in lost + retired {
    before.symbols.has(symbol) and is_at_stake(symbol, before.symbols, serving)
  }

  prove every symbol in displaced {
    before.symbols.has(symbol) and is_at_stake(symbol, before.symbols, serving)
  }

  SymbolRisks {
    before,
    serving,
    offers,
    lost_requests: requests_of(lost),
    lost_or_retired_names: names_of(lost + retired),
    displaced_names: names_of(displaced),
    no_longer_plain,
  }
}

// A plain marker is only lost if it's removed, and not if it gains a version or becomes legacy.
fn plain_names_lost(
  before: [Symbol],
  old_offers: Offers,
  after: [Symbol],
  offers: Offers,
) -> Set<[u8]> {
  from before
  proved require old_offers.is_index_of(before) and offers.is_index_of(after)
  claim every name: [u8] { result.has(name) == loses_plain(before, after, name) }

  proof exports.indexes_tell(before, old_offers, after, offers)
  names_of(
    before.filter(
      symbol => symbol.is_export()
        and exports.form_of(symbol) == :plain
        and not offers.has_plain(symbol.name.bytes)
        and not (symbol.is_marker() and offers.keeps(symbol, old_offers))
    )
  )
}

fn names_of(table: [Symbol]) -> Set<[u8]> {
  claim every symbol in table { result.has(symbol.name.bytes) }
  claim every name in result {
    any symbol in table { symbol.name.bytes == name }
  }

  Set.of(table.map(symbol => symbol.name.bytes))
}

fn requests_of(table: [Symbol]) -> Set<Request> {
  claim every symbol in table { result.has(request_for(symbol)) }
  claim every request in result {
    any symbol in table { request_for(symbol) == request }
  }

  Set.of(table.map(symbol => request_for(symbol)))
}

// Returns the symbols that the program may have got from the old build, and can't get from the new.
// It needn't list the library as needed, since a plugin can get it through its host.
pub fn SymbolRisks.lost_by(self, program: Binary) -> List<Symbol> {
  // An import that only the old build provides is listed.
  claim every wanted in program.symbols {
    if wanted.is_import()
        and provides(@at_stake(), request_for(wanted))
        and not provides(@serving, request_for(wanted)) {
      result.has(wanted)
    }
  }

  // So is one with no version that may have got a removed export, unless there's still one
  // that has none.
  claim every wanted in program.symbols {
    if wanted.is_import()
        and wanted.version is none
        and not has_unversioned(@serving, wanted.name.bytes) {
      every gone in @before.symbols {
        if is_lost(gone, @before.symbols, @serving)
            and (gone.version is none
              or gone.version?.role == :preferred
              or gone.version?.is_first == true)
            and gone.name.bytes == wanted.name.bytes {
          result.has(wanted)
        }
      }
    }
  }

  // One that the new build provides isn't, unless it has no version and may now get another export.
  claim every wanted in result {
    program.symbols.has(wanted)
      and if provides(@serving, request_for(wanted)) {
        wanted.version is none
          and not has_unversioned(@serving, wanted.name.bytes)
          and loses_a_default(@before.symbols, @serving, wanted.name.bytes)
      }
  }

  // If a program that may link to the library could bind an import with the old build, then it can
  // with the new one, or the import is listed. A plain export can be bound whatever the version,
  // but a legacy one can't.
  claim if @before.soname is none or @before.is_needed_by(program) {
    every wanted in program.symbols {
      if wanted.is_import() and can_bind(@at_stake(), wanted) {
        can_bind(@serving, wanted) or result.has(wanted)
      }
    }
  }

  // No import is listed that the old build never had, such as malloc, or only had in other
  // versions.
  claim every wanted in result { has_export_named(@before.symbols, wanted.name.bytes) }
  claim every wanted in result {
    wanted.version is none
      or provides(@before.symbols, request_for(wanted))
      or provides(@before.symbols, without_version(wanted))
  }

  // Whatever may be a use of a removed export is listed: an import of that name, in that version or
  // in none, and on an unknown machine a definition too, since it may be a copy, unless it's the
  // program's own marker.
  claim every wanted in program.symbols {
    if (wanted.is_import()
          or (wanted.is_export() and not wanted.is_marker() and program.target.machine() is none))
        and not provides(@serving, request_for(wanted)) {
      every gone in @before.symbols {
        if is_lost(gone, @before.symbols, @serving)
            and gone.name.bytes == wanted.name.bytes
            and (wanted.version is none or wanted.version?.name.bytes == gone.version?.name.bytes) {
          result.has(wanted)
        }
      }
    }
  }

  // On a known machine, a program's own definitions aren't.
  claim if program.target.machine() is not none {
    every wanted in result { wanted.is_import() }
  }

  // No program is named for a marker that's still there, or for one of its own.
  claim every wanted in result {
    can_affect(@before.symbols, @serving, wanted.name.bytes) and not wanted.is_marker()
  }

  // Each symbol is judged by itself, and only if its name is at risk.
  claim every wanted: Symbol { result.has(wanted) == @takes(wanted, program) }
  claim every wanted in result { @is_at_risk(wanted.name.bytes) }

  is_linked = @before.soname is none or @before.is_needed_by(program)
  program.symbols.filter(symbol => program.may_import(symbol) and @loses(symbol, is_linked))
}

spec fn SymbolRisks.takes(self, wanted: Symbol, program: Binary) -> Bool {
  program.symbols.has(wanted)
    and program.may_import(wanted)
    and @loses(wanted, @before.soname is none or @before.is_needed_by(program))
}

fn SymbolRisks.loses(self, wanted: Symbol, is_linked: Bool) -> Bool {
  name = wanted.name.bytes
  is_offered = @offers.has(request_for(wanted))

  // A program that asks for no version still loads if another version takes the place of the one
  // that it got, but it runs different code.
  if wanted.version is none {
    if @offers.has_unversioned(name) { return false }
    return @displaced_names.has(name) or (not is_offered and @lost_or_retired_names.has(name))
  }

  if is_offered { return false }

  // The loader may give a request for a version a plain export. But in a program that doesn't
  // link to this library, that version is another library's.
  @lost_requests.has(request_for(wanted)) or (is_linked and @no_longer_plain.has(name))
}

pub spec fn SymbolRisks.is_at_risk(self, name: [u8]) -> Bool {
  @lost_or_retired_names.has(name) or @displaced_names.has(name) or @no_longer_plain.has(name)
}

// Returns each name that a program could lose a symbol of, once.
pub fn SymbolRisks.names_at_risk(self) -> List<[u8]> {
  claim every name: [u8] { result.has(name) == @is_at_risk(name) }

  @lost_or_retired_names.union(@displaced_names).union(@no_longer_plain).keys()
}

spec fn SymbolRisks.at_stake(self) -> [Symbol] {
  @before.symbols.filter(symbol => is_at_stake(symbol, @before.symbols, @serving))
}

// A marker can only affect a program once it's removed.
spec fn is_at_stake(symbol: Symbol, before: [Symbol], after: [Symbol]) -> Bool {
  symbol.is_export() and (not symbol.is_marker() or is_lost(symbol, before, after))
}

spec fn can_affect(before: [Symbol], after: [Symbol], name: [u8]) -> Bool {
  any symbol in before {
    is_at_stake(symbol, before, after) and symbol.name.bytes == name
  }
}

spec fn loses_a_default(before: [Symbol], after: [Symbol], name: [u8]) -> Bool {
  any gone in before {
    is_default(gone)
      and gone.name.bytes == name
      and not exports.has_default(after, request_for(gone))
  }
}

spec fn loses_plain(before: [Symbol], after: [Symbol], name: [u8]) -> Bool {
  opaque
  not has_plain(after, name) and any symbol in before {
    symbol.name.bytes == name
      and exports.form_of(symbol) == :plain
      and is_at_stake(symbol, before, after)
  }
}

spec fn has_export_named(table: [Symbol], name: [u8]) -> Bool {
  any symbol in table { symbol.is_export() and symbol.name.bytes == name }
}

spec fn can_bind(table: [Symbol], wanted: Symbol) -> Bool {
  provides(table, request_for(wanted)) or has_plain(table, wanted.name.bytes)
}
