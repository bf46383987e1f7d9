// Compares two builds of a library.
import ./binary { Binary }
import ./exports { Offers }
import ./symbols { Symbol }

pub type Comparison {
  pub readonly before: read Binary,
  pub readonly after: read Binary,
  pub readonly removed: List<Symbol>,
  pub readonly retired: List<Symbol>,
  pub readonly added: List<Symbol>,
}

pub fn Comparison.new(before: Binary, after: Binary) -> Comparison {
  offers = Offers.new(after.symbols)
  Comparison {
    before,
    after,
    removed: exports.missing(before.symbols, offers),
    retired: exports.retired(before.symbols, offers),
    added: exports.missing(after.symbols, Offers.new(before.symbols)),
  }
}

pub fn Comparison.changes_soname(self) -> Bool { @before.soname?.bytes != @after.soname?.bytes }
pub fn Comparison.changes_target(self) -> Bool { @before.target != @after.target }

// Returns true if some program that works with the old build may not work with the new one.
pub fn Comparison.is_breaking(self) -> Bool {
  not @removed.is_empty() or @changes_soname() or @changes_target()
}
