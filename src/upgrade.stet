// Compares two builds of a package, a library at a time.
import ./binary { Binary }
import ./comparison { Comparison }
import ./libraries { Library }
import ./moves { Keepers }

pub type Upgrade {
  pub readonly before: [Library],
  pub readonly after: [Library],
  partners: List<Size?>,       // for each old library
  empty_builds: List<Binary>,  // what each is compared with if it has no partner
  keepers: Keepers,
}
  claim @partners.size == @before.size and @empty_builds.size == @before.size
  claim every partner in @partners {
    if partner is some(at) { at < @after.size }
  }
  claim every build in @empty_builds { build.symbols.is_empty() }
  claim @keepers.libraries == @after

pub fn Upgrade.new(before: [Library], after: [Library]) -> Upgrade {
  Upgrade {
    before,
    after,
    partners: before.map(library => libraries.find_partner(library, after)),
    empty_builds: before.map(library => Binary { target: library.binary.target, is_dynamic: true }),
    keepers: Keepers.new(after),
  }
}

// An old library and its partner, by their files' names, and what has changed between them.
pub data Pair { old_name: Str, new_name: Str?, changes: Comparison }

pub fn Pair.is_breaking(self) -> Bool {
  // Neither a move nor a marker is among the reasons.
  claim result
    == (@new_name is none
      or (any symbol in @changes.removed { not symbol.is_marker() })
      or @changes.drops_version
      or @changes.before.soname?.bytes != @changes.after.soname?.bytes
      or @changes.before.target != @changes.after.target)

  @new_name is none or @changes.is_breaking()
}

// Returns true if the pair compares this library with one of the new ones, whose needs really lead
// to each moved export, or else with a build that has no exports. No marker has moved.
pub spec fn Pair.is_for(self, library: Library, after: [Library]) -> Bool {
  @old_name == library.name
    and @changes.before == library.binary
    and @changes.old_file_name == libraries.file_name(library.inside)
    and match @new_name {
      none => @changes.after.symbols.is_empty() and @changes.moved.is_empty()
      some(name) => any at, partner in after {
        name == partner.name and @changes.after == partner.binary and every move in @changes.moved {
          moves.is_real(move, after, at) and not move.symbol.is_marker()
        }
      }
    }
}

pub spec fn Pair.is_with(self, library: Library) -> Bool {
  @new_name == library.name and @changes.after == library.binary
}

// Returns a pair for each old library, in order.
pub fn Upgrade.pairs(self) -> List<Pair> {
  claim result.size == @before.size
  claim every at, pair in result { pair.is_for(@before[at], @after) }

  // A library with a partner's folder, soname and target never goes uncompared.
  claim every partner in @partners {
    every other in @after {
      if partner is some(at) and libraries.are_twins(@after[at], other) {
        any pair in result { pair.is_with(other) }
      }
    }
  }

  List.filled_by(@before.size, at => @pair(at))
}

fn Upgrade.pair(self, at: Size) -> Pair {
  require at < @before.size
  claim result.is_for(@before[at], @after)

  library = @before[at]
  partner = @partners[at] else {
    changes = Comparison.new(library.binary, @empty_builds[at], old_path: library.inside)
    return Pair { old_name: library.name, new_name: none, changes }
  }

  moved = @keepers.find_moves(library.binary.symbols, partner)
  Pair {
    old_name: library.name,
    new_name: @after[partner].name,
    changes: Comparison.new(library.binary, @after[partner].binary, moved, library.inside),
  }
}

// Returns the names of the new libraries that are nobody's partner.
pub fn Upgrade.newcomers(self) -> List<Str> {
  taken = Set.of(@partners.filter_map(partner => partner))
  var names = List<Str>()
  for at, library in @after {
    if not taken.has(at) { names.push(library.name) }
  }

  names
}
