// Compares two builds of a library.
import ./binary { Binary, has_version }
import ./exports { Offers, is_lost, is_retired, provides, request_for }
import ./libraries { file_name }
import ./moves { Move, has_moved }
import ./symbol_risks { SymbolRisks }
import ./symbols { Symbol }
import ./version_risks { VersionRisks }

// What has changed between the builds, and what that may take from a program.
pub type Comparison {
  pub readonly before: read Binary,
  pub readonly after: read Binary,
  pub readonly removed: List<Symbol>,  // the only one of these four lists that has markers
  pub readonly moved: List<Move>,
  pub readonly retired: List<Symbol>,
  pub readonly added: List<Symbol>,
  pub readonly drops_version: Bool,
  pub readonly symbol_risks: SymbolRisks,
  pub readonly version_risks: VersionRisks,
}
  // Each export that the new build loses is removed or has moved.
  claim every symbol in @before.symbols {
    if is_lost(symbol, @before.symbols, @after.symbols) {
      @removed.has(symbol) or has_moved(@moved, symbol)
    }
  }

  // An export is listed as removed exactly when the new build doesn't keep it, unless it has moved.
  claim every symbol: Symbol {
    @removed.has(symbol)
      == (@before.symbols.has(symbol)
        and is_lost(symbol, @before.symbols, @after.symbols)
        and not has_moved(@moved, symbol))
  }

  // Programs are judged by these same builds. The new one's own symbols serve them, and so may a
  // keeper's, but none in place of a removed export.
  claim @symbol_risks.before == @before
  claim @version_risks.before == @before and @version_risks.after == @after
  claim if @moved.is_empty() { @symbol_risks.serving == @after.symbols }
  claim every symbol in @after.symbols { @symbol_risks.serving.has(symbol) }
  claim every symbol in @symbol_risks.serving {
    @after.symbols.has(symbol) or any move in @moved { move.namesakes.has(symbol) }
  }
  claim every symbol in @removed { is_lost(symbol, @before.symbols, @symbol_risks.serving) }

pub fn Comparison.new(
  before: Binary,
  after: Binary,
  take moved: List<Move> = [],
  old_path: [u8] = [],
) -> Comparison {
  proved require every move in moved { is_lost(move.symbol, before.symbols, after.symbols) }
  claim result.before == before and result.after == after and result.moved == moved
  claim result.version_risks.old_file_name == file_name(old_path)

  // Every export but a marker can be added or retired, and is judged against all the other build's.
  claim every symbol: Symbol {
    result.added.has(symbol)
      == (after.symbols.has(symbol)
        and symbol.is_export()
        and not symbol.is_marker()
        and not provides(before.symbols, request_for(symbol)))
  }

  claim every symbol: Symbol {
    result.retired.has(symbol)
      == (before.symbols.has(symbol) and is_retired(symbol, before.symbols, after.symbols))
  }

  // An export that has moved isn't also retired.
  claim every symbol in result.retired { not has_moved(moved, symbol) }

  // A version is found to be dropped exactly when the new build doesn't define it.
  claim result.drops_version == any entry in before.defined_versions {
    not entry.is_base and not has_version(after, entry.name.bytes)
  }

  old_offers = Offers.new(before.symbols)
  new_offers = Offers.new(after.symbols)
  proof exports.indexes_tell(before.symbols, old_offers, after.symbols, new_offers)
  lost = exports.lost(before.symbols, old_offers, new_offers)
  retired = exports.retired(before.symbols, old_offers, new_offers)
  removed = moves.unmoved(lost, moved)

  // A keeper serves programs in the new build's place, but never a removed export's users, as one
  // that has only retired it could.
  stand_ins = exports.keeping_none(moves.namesakes(moved), removed, old_offers)
  serving = after.symbols + stand_ins
  offers = if stand_ins.is_empty() { new_offers } else { Offers.new(serving) }
  prove offers.is_index_of(serving)
  proof exports.indexes_tell(before.symbols, old_offers, serving, offers)
  prove every symbol in removed { is_lost(symbol, before.symbols, after.symbols) }
  prove every symbol in removed { is_lost(symbol, before.symbols, serving) }

  Comparison {
    before,
    after,
    removed,
    moved,
    added: exports.added(after.symbols, old_offers),
    drops_version: has_version_beyond(before, after),
    symbol_risks: SymbolRisks.new(before, old_offers, serving, offers, doubtful: lost + retired),
    version_risks: VersionRisks.new(before, after, old_path),
    retired,
  }
}

fn has_version_beyond(library: Binary, other: Binary) -> Bool {
  claim result == any entry in library.defined_versions {
    not entry.is_base and not has_version(other, entry.name.bytes)
  }

  other_names = Set.of(other.versions().map(name => name.bytes))
  library.versions().any(name => not other_names.has(name.bytes))
}

pub fn Comparison.changes_soname(self) -> Bool { @before.soname?.bytes != @after.soname?.bytes }
pub fn Comparison.changes_target(self) -> Bool { @before.target != @after.target }

// Markers are listed, but they don't count.
pub fn Comparison.removed_count(self) -> Size { @removed.count(symbol => not symbol.is_marker()) }

// Returns true if some program that works with the old build may not work with the new one.
pub fn Comparison.is_breaking(self) -> Bool {
  // No library fails for its markers alone.
  claim if result {
    @drops_version
      or @before.soname?.bytes != @after.soname?.bytes
      or @before.target != @after.target
      or any symbol in @before.symbols {
        is_lost(symbol, @before.symbols, @after.symbols) and not symbol.is_marker()
      }
  }

  @removed_count() > 0 or @drops_version or @changes_soname() or @changes_target()
}

// The harm that must never happen, in words that don't rely on the rule for what's lost.
pub proof fn no_loss_goes_unreported(changes: Comparison) {
  // No export goes unreported unless the new build really defines that name, in that version.
  claim every symbol in changes.before.symbols {
    if symbol.is_export()
        and not changes.removed.has(symbol)
        and not has_moved(changes.moved, symbol) {
      any kept in changes.after.symbols {
        kept.name.bytes == symbol.name.bytes
          and kept.section != 0
          and (symbol.version is none or kept.version?.name.bytes == symbol.version?.name.bytes)
      }
    }
  }

  // Nor do two functions become one. If the old build has a name both with no version and in one
  // that's preferred, then the first is reported, unless the new build has it with no version too.
  claim every early in changes.before.symbols {
    if early.is_export()
        and early.version is none
        and exports.has_form(changes.before.symbols, early.name.bytes, :preferred)
        and not changes.removed.has(early)
        and not has_moved(changes.moved, early) {
      any kept in changes.after.symbols {
        kept.is_export() and kept.name.bytes == early.name.bytes and kept.version is none
      }
    }
  }
}
