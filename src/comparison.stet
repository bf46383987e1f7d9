// Compares two builds of a library, and finds what a program would lose by the new one.
import ./binary { Binary, has_version }
import ./exports {
  Offers, Request, has_plain, has_unversioned, is_default, is_lost, provides, request_for,
  without_version,
}
import ./libraries { file_name }
import ./moves { Move }
import ./region { Name }
import ./symbols { Symbol }
import ./version_risks { VersionRisks }

pub type Comparison {
  pub readonly before: read Binary,
  pub readonly after: read Binary,
  pub readonly removed: List<Symbol>,  // the only one of these four lists that has markers
  pub readonly moved: List<Move>,
  pub readonly retired: List<Symbol>,
  pub readonly added: List<Symbol>,
  pub readonly drops_version: Bool,
  // Programs are judged by the new build's symbols, and those that stand in for its moved exports.
  pub readonly serving: List<Symbol>,
  offers: Offers,         // what those answer
  lost_names: Set<[u8]>,  // of the removed and the retired exports
  removed_requests: Set<Request>,
  displaced_names: Set<[u8]>,
  no_longer_plain: Set<[u8]>,  // the names that were plain exports, and aren't now
  pub readonly version_risks: VersionRisks,
}
  // Each export that the new build loses is removed or has moved.
  claim every symbol in @before.symbols {
    if is_lost(symbol, @before.symbols, @after.symbols) {
      @removed.has(symbol) or moves.has_moved(@moved, symbol)
    }
  }

  // The new build's own symbols serve, and so may a keeper's, but none in place of a removed
  // export.
  claim if @moved.is_empty() { @serving == @after.symbols }
  claim every symbol in @after.symbols { @serving.has(symbol) }
  claim every symbol in @serving {
    @after.symbols.has(symbol) or any move in @moved { move.namesakes.has(symbol) }
  }
  claim every symbol in @removed { is_lost(symbol, @before.symbols, @serving) }
  claim @version_risks.before == @before and @version_risks.after == @after
  claim every name: [u8] {
    @no_longer_plain.has(name) == loses_plain(@before.symbols, @serving, name)
  }
  claim @offers.is_index_of(@serving)
  claim every symbol in @before.symbols {
    if is_lost(symbol, @before.symbols, @serving) {
      @removed_requests.has(request_for(symbol)) and @lost_names.has(symbol.name.bytes)
    }
  }
  claim every symbol in @before.symbols {
    if symbol.is_export()
        and not symbol.is_marker()
        and symbol.version?.role == :preferred
        and not @offers.has(without_version(symbol)) {
      @lost_names.has(symbol.name.bytes)
    }
  }
  claim every symbol in @before.symbols {
    if is_default(symbol) and is_lost(symbol, @before.symbols, @serving) {
      @displaced_names.has(symbol.name.bytes)
    }
  }
  claim every name in @displaced_names { loses_a_default(@before.symbols, @serving, name) }
  claim every request in @removed_requests { provides(@before.symbols, request) }
  claim every request in @removed_requests { @lost_names.has(request.name) }
  claim every name in @lost_names { can_affect(@before.symbols, @serving, name) }
  claim every name in @displaced_names { can_affect(@before.symbols, @serving, name) }

spec fn loses_a_default(before: [Symbol], after: [Symbol], name: [u8]) -> Bool {
  any gone in before {
    is_default(gone)
      and gone.name.bytes == name
      and not exports.has_default(after, request_for(gone))
  }
}

spec fn has_export_named(table: [Symbol], name: [u8]) -> Bool {
  any symbol in table { symbol.is_export() and symbol.name.bytes == name }
}

// A marker can only affect a program once it's removed.
spec fn is_at_stake(symbol: Symbol, before: [Symbol], after: [Symbol]) -> Bool {
  symbol.is_export() and (not symbol.is_marker() or is_lost(symbol, before, after))
}

spec fn can_affect(before: [Symbol], after: [Symbol], name: [u8]) -> Bool {
  any symbol in before {
    is_at_stake(symbol, before, after) and symbol.name.bytes == name
  }
}

spec fn loses_plain(before: [Symbol], after: [Symbol], name: [u8]) -> Bool {
  opaque
  not has_plain(after, name) and any symbol in before {
    symbol.name.bytes == name
      and exports.form_of(symbol) == :plain
      and is_at_stake(symbol, before, after)
  }
}

spec fn can_bind(table: [Symbol], wanted: Symbol) -> Bool {
  provides(table, request_for(wanted)) or has_plain(table, wanted.name.bytes)
}

pub fn Comparison.new(
  before: Binary,
  after: Binary,
  take moved: List<Move> = [],
  old_path: [u8] = [],
) -> Comparison {
  claim result.before == before and result.after == after and result.moved == moved
  claim result.version_risks.old_file_name == file_name(old_path)

  // An export is listed as removed exactly when the new build doesn't keep it, unless it has moved.
  claim every symbol: Symbol {
    result.removed.has(symbol)
      == (before.symbols.has(symbol)
        and is_lost(symbol, before.symbols, after.symbols)
        and not moves.has_moved(moved, symbol))
  }

  // No export goes unreported unless the new build really defines that name, in that version.
  claim every symbol in before.symbols {
    if symbol.is_export()
        and not result.removed.has(symbol)
        and not moves.has_moved(moved, symbol) {
      any kept in after.symbols {
        kept.name.bytes == symbol.name.bytes
          and kept.section != 0
          and (symbol.version is none or kept.version?.name.bytes == symbol.version?.name.bytes)
      }
    }
  }

  // Nor do two functions become one. If the old build has a name both with no version and in one
  // that's preferred, then the first is reported, unless the new build has it with no version too.
  claim every early in before.symbols {
    if early.is_export()
        and early.version is none
        and exports.has_form(before.symbols, early.name.bytes, :preferred)
        and not result.removed.has(early)
        and not moves.has_moved(moved, early) {
      any kept in after.symbols {
        kept.is_export() and kept.name.bytes == early.name.bytes and kept.version is none
      }
    }
  }

  // Every export but a marker can be added or retired, and is judged against all the other build's.
  claim every symbol: Symbol {
    result.added.has(symbol)
      == (after.symbols.has(symbol)
        and symbol.is_export()
        and not symbol.is_marker()
        and not provides(before.symbols, request_for(symbol)))
  }

  claim every symbol: Symbol {
    result.retired.has(symbol)
      == (before.symbols.has(symbol)
        and exports.is_retired(symbol, before.symbols, result.serving)
        and not moves.has_moved(moved, symbol))
  }

  // No library fails for its markers alone.
  claim if result.is_breaking() {
    result.drops_version
      or before.soname?.bytes != after.soname?.bytes
      or before.target != after.target
      or any symbol in before.symbols {
        is_lost(symbol, before.symbols, after.symbols) and not symbol.is_marker()
      }
  }

  // A version is found to be dropped exactly when the new build doesn't define it.
  claim result.drops_version == any entry in before.defined_versions {
    not entry.is_base and not has_version(after, entry.name.bytes)
  }

  // The steps restate each list by the rules, so that the claims needn't look into the indexes.
  old_offers = Offers.new(before.symbols)
  new_offers = Offers.new(after.symbols)
  missing = exports.lost(before.symbols, old_offers, new_offers)
  proof exports.indexes_tell(before.symbols, old_offers, after.symbols, new_offers)
  prove every symbol: Symbol {
    missing.has(symbol)
      == (before.symbols.has(symbol) and is_lost(symbol, before.symbols, after.symbols))
  }

  moved_symbols = Set.of(moved.map(move => move.symbol))
  prove every symbol: Symbol { moved_symbols.has(symbol) == moves.has_moved(moved, symbol) }
  removed = missing.filter(symbol => not moved_symbols.has(symbol))

  stand_ins = moves.stand_ins(moved, removed, old_offers)
  serving = after.symbols + stand_ins
  offers = if stand_ins.is_empty() { new_offers } else { Offers.new(serving) }
  unserved = exports.lost(missing, old_offers, offers)
  prove offers.is_index_of(serving)
  proof exports.indexes_tell(before.symbols, old_offers, serving, offers)
  prove every symbol: Symbol {
    if is_lost(symbol, before.symbols, serving) { is_lost(symbol, before.symbols, after.symbols) }
  }

  prove every symbol in removed { is_lost(symbol, before.symbols, serving) }
  prove every symbol: Symbol {
    unserved.has(symbol)
      == (before.symbols.has(symbol) and is_lost(symbol, before.symbols, serving))
  }

  unlinkable = exports.retired(before.symbols, old_offers, offers)
  prove every symbol: Symbol {
    unlinkable.has(symbol)
      == (before.symbols.has(symbol) and exports.is_retired(symbol, before.symbols, serving))
  }

  gained = exports.missing(after.symbols, old_offers)
  displaced = exports.displaced(before.symbols, serving, unserved)
  no_longer_plain = plain_names_lost(before.symbols, old_offers, serving, offers)

  // So no name is at risk for a marker that's still there.
  prove every symbol in unserved + unlinkable {
    before.symbols.has(symbol) and is_at_stake(symbol, before.symbols, serving)
  }

  prove every symbol in displaced {
    before.symbols.has(symbol) and is_at_stake(symbol, before.symbols, serving)
  }

  Comparison {
    before,
    after,
    removed,
    moved,
    // A moved export only looks retired if a stand-in was left out for a removed marker's sake.
    retired: unlinkable.filter(symbol => not moved_symbols.has(symbol)),
    added: gained.filter(symbol => not symbol.is_marker()),
    drops_version: has_version_beyond(before, after),
    serving,
    offers,
    lost_names: names_of(unserved + unlinkable),
    removed_requests: requests_of(unserved),
    displaced_names: names_of(displaced),
    no_longer_plain,
    version_risks: VersionRisks.new(before, after, old_path),
  }
}

// A plain marker is only lost if it's removed, and not if it gains a version or becomes legacy.
fn plain_names_lost(
  before: [Symbol],
  old_offers: Offers,
  after: [Symbol],
  offers: Offers,
) -> Set<[u8]> {
  from before
  proved require old_offers.is_index_of(before) and offers.is_index_of(after)
  claim every name: [u8] { result.has(name) == loses_plain(before, after, name) }

  proof exports.indexes_tell(before, old_offers, after, offers)
  names_of(
    before.filter(
      symbol => symbol.is_export()
        and exports.form_of(symbol) == :plain
        and not offers.has_plain(symbol.name.bytes)
        and not (symbol.is_marker() and offers.keeps(symbol, old_offers))
    )
  )
}

fn has_version_beyond(library: Binary, other: Binary) -> Bool {
  claim result == any entry in library.defined_versions {
    not entry.is_base and not has_version(other, entry.name.bytes)
  }

  other_names = Set.of(other.versions().map(name => name.bytes))
  library.versions().any(name => not other_names.has(name.bytes))
}

fn names_of(table: [Symbol]) -> Set<[u8]> {
  claim every symbol in table { result.has(symbol.name.bytes) }
  claim every name in result {
    any symbol in table { symbol.name.bytes == name }
  }

  Set.of(table.map(symbol => symbol.name.bytes))
}

fn requests_of(table: [Symbol]) -> Set<Request> {
  claim every symbol in table { result.has(request_for(symbol)) }
  claim every request in result {
    any symbol in table { request_for(symbol) == request }
  }

  Set.of(table.map(symbol => request_for(symbol)))
}

pub fn Comparison.changes_soname(self) -> Bool { @before.soname?.bytes != @after.soname?.bytes }
pub fn Comparison.changes_target(self) -> Bool { @before.target != @after.target }

// Markers are listed, but they don't count.
pub fn Comparison.removed_count(self) -> Size { @removed.count(symbol => not symbol.is_marker()) }

// Returns true if some program that works with the old build may not work with the new one.
pub fn Comparison.is_breaking(self) -> Bool {
  @removed_count() > 0 or @drops_version or @changes_soname() or @changes_target()
}

spec fn Comparison.at_stake(self) -> [Symbol] {
  @before.symbols.filter(symbol => is_at_stake(symbol, @before.symbols, @serving))
}

// Returns the symbols that the program may have got from the old build, and can't get from the new.
// It needn't list the library as needed, since a plugin can get it through its host.
pub fn Comparison.lost_by(self, program: Binary) -> List<Symbol> {
  // An import that only the old build provides is listed.
  claim every wanted in program.symbols {
    if wanted.is_import()
        and provides(@at_stake(), request_for(wanted))
        and not provides(@serving, request_for(wanted)) {
      result.has(wanted)
    }
  }

  // So is one with no version that may have got a removed export, unless there's still one
  // that has none.
  claim every wanted in program.symbols {
    if wanted.is_import()
        and wanted.version is none
        and not has_unversioned(@serving, wanted.name.bytes) {
      every gone in @before.symbols {
        if is_lost(gone, @before.symbols, @serving)
            and (gone.version is none
              or gone.version?.role == :preferred
              or gone.version?.is_first == true)
            and gone.name.bytes == wanted.name.bytes {
          result.has(wanted)
        }
      }
    }
  }

  // One that the new build provides isn't, unless it has no version and may now get another export.
  claim every wanted in result {
    program.symbols.has(wanted)
      and if provides(@serving, request_for(wanted)) {
        wanted.version is none
          and not has_unversioned(@serving, wanted.name.bytes)
          and loses_a_default(@before.symbols, @serving, wanted.name.bytes)
      }
  }

  // If a program that may link to the library could bind an import with the old build, then it can
  // with the new one, or the import is listed. A plain export can be bound whatever the version,
  // but a legacy one can't.
  claim if @before.soname is none or @is_needed_by(program) {
    every wanted in program.symbols {
      if wanted.is_import() and can_bind(@at_stake(), wanted) {
        can_bind(@serving, wanted) or result.has(wanted)
      }
    }
  }

  // No import is listed that the old build never had, such as malloc, or only had in other
  // versions.
  claim every wanted in result { has_export_named(@before.symbols, wanted.name.bytes) }
  claim every wanted in result {
    wanted.version is none
      or provides(@before.symbols, request_for(wanted))
      or provides(@before.symbols, without_version(wanted))
  }

  // Whatever may be a use of a removed export is listed: an import of that name, in that version or
  // in none, and on an unknown machine a definition too, since it may be a copy, unless it's the
  // program's own marker.
  claim every wanted in program.symbols {
    if (wanted.is_import()
          or (wanted.is_export() and not wanted.is_marker() and program.target.machine() is none))
        and not provides(@serving, request_for(wanted)) {
      every gone in @before.symbols {
        if is_lost(gone, @before.symbols, @serving)
            and gone.name.bytes == wanted.name.bytes
            and (wanted.version is none or wanted.version?.name.bytes == gone.version?.name.bytes) {
          result.has(wanted)
        }
      }
    }
  }

  // On a known machine, a program's own definitions aren't.
  claim if program.target.machine() is not none {
    every wanted in result { wanted.is_import() }
  }

  // No program is named for a marker that's still there, or for one of its own.
  claim every wanted in result {
    can_affect(@before.symbols, @serving, wanted.name.bytes) and not wanted.is_marker()
  }

  is_linked = @before.soname is none or @is_needed_by(program)
  program.symbols.filter(symbol => program.may_import(symbol) and @loses(symbol, is_linked))
}

pub spec fn Comparison.is_at_risk(self, name: [u8]) -> Bool {
  @lost_names.has(name) or @displaced_names.has(name) or @no_longer_plain.has(name)
}

// Returns each name that a program could lose a symbol of, once.
pub fn Comparison.names_at_risk(self) -> List<[u8]> {
  claim every name: [u8] { result.has(name) == @is_at_risk(name) }

  @lost_names.union(@displaced_names).union(@no_longer_plain).keys()
}

fn Comparison.loses(self, wanted: Symbol, is_linked: Bool) -> Bool {
  name = wanted.name.bytes
  is_offered = @offers.has(request_for(wanted))

  // A program that asks for no version still loads if another version takes the place of the one
  // that it got, but it runs different code.
  if wanted.version is none {
    if @offers.has_unversioned(name) { return false }
    return @displaced_names.has(name) or (not is_offered and @lost_names.has(name))
  }

  if is_offered { return false }

  // The loader may give a request for a version a plain export. But in a program that doesn't
  // link to this library, that version is another library's.
  @removed_requests.has(request_for(wanted)) or (is_linked and @no_longer_plain.has(name))
}

// Returns true if the program lists the old build's soname as needed.
pub fn Comparison.is_needed_by(self, program: Binary) -> Bool {
  @before.soname is some(soname) and program.needed.any(name => name.bytes == soname.bytes)
}

// `loses_library` means that the new build can't stand in for the library that the program names.
pub data Impact { lost: List<Symbol>, lost_versions: List<Name>, loses_library: Bool }

pub fn Impact.is_affected(self) -> Bool {
  @loses_library or not @lost.is_empty() or not @lost_versions.is_empty()
}

// Returns the impact with these symbols lost too, unless they are already.
pub fn Impact.also_losing(take self, symbols: [Symbol]) -> Impact {
  claim result.loses_library == @loses_library and result.lost_versions == @lost_versions
  claim every symbol: Symbol {
    result.lost.has(symbol) == (@lost.has(symbol) or symbols.has(symbol))
  }

  claim result.is_affected() == (@is_affected() or not symbols.is_empty())

  if symbols.is_empty() { return self }

  known = Set.of(@lost)
  Impact { ..self, lost: @lost + symbols.filter(symbol => not known.has(symbol)) }
}

pub fn Comparison.impact_on(self, program: Binary) -> Impact {
  // A program that needs the old soname loses the library if the soname or the target changes.
  claim result.loses_library
    == (@before.soname is some(soname)
      and (any name in program.needed { name.bytes == soname.bytes })
      and (@after.soname?.bytes != soname.bytes or @after.target != @before.target))

  Impact {
    lost: @lost_by(program),
    lost_versions: @version_risks.lost_by(program),
    loses_library: @is_needed_by(program) and (@changes_soname() or @changes_target()),
  }
}
