// Compares two builds of a package, a library at a time.
import ./binary { Binary }
import ./comparison { Comparison }
import ./libraries { Library }
import ./moves { Keepers }

pub type Upgrade {
  pub readonly before: [Library],
  pub readonly after: [Library],
  partners: List<Size?>,       // for each old library
  empty_builds: List<Binary>,  // what each is compared with if it has no partner
  keepers: Keepers,
}

pub fn Upgrade.new(before: [Library], after: [Library]) -> Upgrade {
  Upgrade {
    before,
    after,
    partners: before.map(library => libraries.find_partner(library, after)),
    empty_builds: before.map(library => Binary { target: library.binary.target, is_dynamic: true }),
    keepers: Keepers.new(after),
  }
}

// An old library and its partner, by their files' names, and what has changed between them.
pub data Pair { old_name: Str, new_name: Str?, changes: Comparison }

pub fn Pair.is_breaking(self) -> Bool { @new_name is none or @changes.is_breaking() }

// Returns a pair for each old library, in order.
pub fn Upgrade.pairs(self) -> List<Pair> {
  var pairs = List<Pair>()
  for at, library in @before {
    pairs.push(match @partners[at] {
      some(partner) => Pair {
        old_name: library.name,
        new_name: @after[partner].name,
        changes: Comparison.new(
          library.binary,
          @after[partner].binary,
          @keepers.find_moves(library.binary.symbols, partner),
        ),
      }
      none => Pair {
        old_name: library.name,
        new_name: none,
        changes: Comparison.new(library.binary, @empty_builds[at]),
      }
    })
  }

  pairs
}

// Returns the names of the new libraries that are nobody's partner.
pub fn Upgrade.newcomers(self) -> List<Str> {
  taken = Set.of(@partners.filter_map(partner => partner))
  var names = List<Str>()
  for at, library in @after {
    if not taken.has(at) { names.push(library.name) }
  }

  names
}
