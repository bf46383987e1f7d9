// Compares two builds of a package, a library at a time.
import ./binary { Binary }
import ./comparison { Comparison }
import ./libraries { Library, are_twins }
import ./moves { Keepers }

// The positions of an old library and of a new one that it's compared with, which is its partner or
// a twin of that. A twin has the partner's folder, soname and target, and is nobody's partner.
pub data Match { old_at: Size, new_at: Size?, is_twin: Bool }

pub type Upgrade {
  pub readonly before: [Library],
  pub readonly after: [Library],
  partners: List<Size?>,       // for each old library
  empty_builds: List<Binary>,  // what each is compared with if it has no partner
  pub readonly matches: List<Match>,
  keepers: Keepers,
}
  claim @partners.size == @before.size and @empty_builds.size == @before.size
  claim every partner in @partners {
    if partner is some(at) { at < @after.size }
  }
  claim every build in @empty_builds { build.symbols.is_empty() }
  claim @keepers.libraries == @after
  claim are_matches(@matches, @partners, @after)

// Returns true if each old library is matched with its partner and each twin, and with no other.
spec fn are_matches(matches: [Match], partners: [Size?], after: [Library]) -> Bool {
  are_matches_before(partners.size, matches, partners, after)
}

spec fn are_matches_before(
  end: Size,
  matches: [Match],
  partners: [Size?],
  after: [Library],
) -> Bool {
  (every found in matches {
    found.old_at < partners.size
      and if found.is_twin {
        found.new_at is some(at) and is_twin(after, partners, found.old_at, at)
      } else {
        found.new_at == partners[found.old_at]
      }
  })
    and every old_at, partner in partners {
      if old_at < end {
        matches.has(Match { old_at, new_at: partner, is_twin: false }) and every at, _ in after {
          if is_twin(after, partners, old_at, at) {
            matches.has(Match { old_at, new_at: at, is_twin: true })
          }
        }
      }
    }
}

spec fn is_twin(after: [Library], partners: [Size?], old_at: Size, at: Size) -> Bool {
  old_at < partners.size
    and partners[old_at] is some(partner)
    and partner < after.size
    and at < after.size
    and are_twins(after[partner], after[at])
    and not partners.has(at)
}

pub fn Upgrade.new(before: [Library], after: [Library]) -> Upgrade {
  claim result.before == before and result.after == after

  partners = before.map(library => libraries.find_partner(library, after))
  Upgrade {
    before,
    after,
    matches: find_matches(partners, after),
    partners,
    empty_builds: before.map(library => Binary { target: library.binary.target, is_dynamic: true }),
    keepers: Keepers.new(after),
  }
}

fn find_matches(partners: [Size?], after: [Library]) -> List<Match> {
  proved require every partner in partners {
    if partner is some(at) { at < after.size }
  }

  claim are_matches(result, partners, after)

  places = after.map(library => library.place())
  spare = List
    .filled_by(after.size, at => at)
    .filter(at => places[at] is not none and not partners.has(at))

  var matches = List<Match>()
  for old_at, partner in partners {
    invariant are_matches_before(old_at, matches, partners, after)

    matches.push(Match { old_at, new_at: partner, is_twin: false })
    new_at = partner else continue
    twins = spare.filter(at => places[at] == places[new_at])
    prove every at: Size { twins.has(at) == is_twin(after, partners, old_at, at) }
    matches.append(twins.map(at => Match { old_at, new_at: at, is_twin: true }))
  }

  matches
}

// The files of a match, by their names, and what has changed between them.
pub data Pair { old_name: Str, new_name: Str?, changes: Comparison, is_twin: Bool = false }

pub fn Pair.is_breaking(self) -> Bool {
  // Neither a move nor a marker is among the reasons.
  claim result
    == (@new_name is none
      or (any symbol in @changes.removed { not symbol.is_marker() })
      or @changes.drops_version
      or @changes.before.soname?.bytes != @changes.after.soname?.bytes
      or @changes.before.target != @changes.after.target)

  @new_name is none or @changes.is_breaking()
}

// Returns true if the pair compares this library with one of the new ones, whose needs really lead
// to each moved export, or else with a build that has no exports. No marker has moved.
pub spec fn Pair.is_for(self, library: Library, after: [Library]) -> Bool {
  @old_name == library.name
    and @changes.before == library.binary
    and @changes.version_risks.old_file_name == libraries.file_name(library.inside)
    and match @new_name {
      none => @changes.after.symbols.is_empty() and @changes.moved.is_empty()
      some(name) => any at, partner in after {
        name == partner.name and @changes.after == partner.binary and every move in @changes.moved {
          moves.is_real(move, after, at) and not move.symbol.is_marker()
        }
      }
    }
}

pub spec fn Pair.is_with(self, library: Library) -> Bool {
  @new_name == library.name and @changes.after == library.binary
}

pub spec fn are_all_paired(before: [Library], after: [Library], pairs: [Pair]) -> Bool {
  opaque
  every library in before {
    any pair in pairs { pair.is_for(library, after) }
  }
}

// Returns a pair for each match, in order.
pub fn Upgrade.pairs(self) -> List<Pair> {
  claim result.size == @matches.size
  claim every at, pair in result { pair.is_for(@before[@matches[at].old_at], @after) }
  claim every at, pair in result {
    if @matches[at].new_at is some(new_at) { pair.is_with(@after[new_at]) }
  }

  // Each old library is in a pair.
  claim are_all_paired(@before, @after, result)

  // A library with a partner's folder, soname and target never goes uncompared.
  claim every partner in @partners {
    every other in @after {
      if partner is some(at) and are_twins(@after[at], other) {
        any pair in result { pair.is_with(other) }
      }
    }
  }

  // Such a library is a twin, or else some old library's partner.
  prove every old_at, partner in @partners {
    every other, library in @after {
      if partner is some(at) and are_twins(@after[at], library) {
        (is_twin(@after, @partners, old_at, other) or @partners.has(other))
          and any found in @matches { found.new_at == other }
      }
    }
  }

  @matches.map(found => @pair(found))
}

fn Upgrade.pair(self, found: Match) -> Pair {
  proved require @matches.has(found)
  claim result.is_for(@before[found.old_at], @after)
  claim if found.new_at is some(at) { result.is_with(@after[at]) }

  library = @before[found.old_at]
  partner = found.new_at else {
    changes = Comparison.new(library.binary, @empty_builds[found.old_at], old_path: library.inside)
    return Pair { old_name: library.name, new_name: none, changes }
  }

  moved = @keepers.find_moves(library.binary.symbols, partner)
  Pair {
    old_name: library.name,
    new_name: @after[partner].name,
    changes: Comparison.new(library.binary, @after[partner].binary, moved, library.inside),
    is_twin: found.is_twin,
  }
}

// Returns the names of the new libraries that no old one is compared with.
pub fn Upgrade.newcomers(self) -> List<Str> {
  taken = Set.of(@matches.filter_map(found => found.new_at))
  var names = List<Str>()
  for at, library in @after {
    if not taken.has(at) { names.push(library.name) }
  }

  names
}
