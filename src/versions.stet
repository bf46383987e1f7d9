// GNU symbol versions: those that a file defines, those that it needs, and each symbol's.
must not panic

import ./codes
import ./dynamic { Dynamic }
import ./region { Damage, Name, NameBudget, Region }

// A new link gets a symbol's `preferred` version, which is written name@@version. A `retired` one
// is only kept for programs that were linked earlier. A `needed` one belongs to another file.
pub type Role = preferred | retired | needed

// `is_first` marks the first version that a library defines.
pub data Version { name: Name, role: Role, is_first: Bool = false }

// The base entry only holds the library's own name, and isn't a version. A real version may have
// that name too.
pub data Definition { name: Name, is_base: Bool }

// The loader won't start a file if this library lacks one of these versions, even one that no
// symbol has.
pub data Need { library: Name, versions: List<Name> }

pub spec fn total_name_size(defined: [Definition], needs: [Need]) -> Int {
  defined.sum(entry => entry.name.bytes.size)
    + needs.sum(need => need.library.bytes.size + region.total_size(need.versions))
}

pub type Versions {
  strings: Region,
  symbol_indexes: Region?,
  by_index: Map<u16, Version> = Map(),
  pub readonly defined: List<Definition> = [],
  pub readonly needs: List<Need> = [],
  pub readonly names: List<Name> = [],  // every string that the version tables refer to
}
  claim every name in @names { region.holds(@strings, name) }
  claim every _, version in @by_index { @names.has(version.name) }
  claim total_name_size(@defined, @needs) <= region.total_size(@names)

pub fn read(dynamic: Dynamic, edit budget: NameBudget) -> Versions {
  claim if succeeds {
    every name in result.names { region.holds(dynamic.strings, name) }
  }

  claim if succeeds {
    budget.left + region.total_size(result.names) == old budget.left
  }

  var versions = Versions {
    strings: dynamic.strings,
    symbol_indexes: dynamic.table(codes.dt_versym, :versions),
  }

  if dynamic.table(codes.dt_verdef, :versions) is some(table) {
    for definition in chain(table, next_at: 16) { versions.add_definition(definition, edit budget) }
  }

  if dynamic.table(codes.dt_verneed, :versions) is some(table) {
    for library in chain(table, next_at: 12) { versions.add_needs(library, edit budget) }
  }

  versions
}

// Returns the records of a linked list. Each has the distance to the next at `next_at`, or 0 if
// it's the last.
fn chain(first: Region, next_at: Size) -> List<Region> {
  var records = List<Region>(), record = first
  loop {
    distance = record.u32(next_at)
    records.push(record)
    if distance == 0 { return records }
    record = record.rest(distance, :versions)
  }
}

// A definition's first name is its own, and the others are those of its parents.
fn Versions.add_definition(edit self, definition: Region, edit budget: NameBudget) {
  claim if succeeds {
    budget.left + region.total_size(@names) == old budget.left + region.total_size(old @names)
  }

  for position, record in chain(definition.rest(definition.u32(12), :versions), next_at: 4) {
    name = @add_name(record, 0, edit budget)
    if position == 0 {
      @defined.push(Definition { name, is_base: (definition.u16(2) & codes.ver_flg_base) != 0 })
      @add_version(definition.u16(4), Version { name, role: :preferred })
    }
  }
}

fn Versions.add_needs(edit self, library: Region, edit budget: NameBudget) {
  claim if succeeds {
    budget.left + region.total_size(@names) == old budget.left + region.total_size(old @names)
  }

  soname = @add_name(library, 4, edit budget)
  var needed = List<Name>()
  for record in chain(library.rest(library.u32(8), :versions), next_at: 12) {
    name = @add_name(record, 8, edit budget)
    needed.push(name)
    @add_version(record.u16(6), Version { name, role: :needed })
  }

  @needs.push(Need { library: soname, versions: needed })
}

fn Versions.add_name(edit self, record: Region, at: Size, edit budget: NameBudget) -> Name {
  from self

  // Each name takes four bytes to refer to, so there can only be more than this if lists run into
  // each other. That would take quadratic time and memory.
  if @names.size > (record.at + record.bytes.size) / 4 { fail Damage.invalid(:versions) }

  name = @strings.name(record.u32(at), edit budget)
  @names.push(name)
  name
}

fn Versions.add_version(edit self, field: u16, version: Version) {
  from version
  proved require @names.has(version.name)

  index = field & codes.versym_index
  if index <= codes.ver_ndx_global { return }
  if @by_index.has(index) { fail Damage.invalid(:versions) }
  @by_index[index] = version
}

// Returns true if the symbol has no version, but is marked as a retired version's symbols are.
pub fn Versions.is_legacy(self, symbol_index: Size) -> Bool {
  field = (@symbol_indexes else return false).u16(2 * symbol_index)
  (field & codes.versym_index) <= codes.ver_ndx_global and (field & codes.versym_hidden) != 0
}

pub fn Versions.of_symbol(self, symbol_index: Size) -> Version? {
  claim if succeeds and result is some(version) { @names.has(version.name) }

  field = (try @symbol_indexes).u16(2 * symbol_index)
  index = field & codes.versym_index
  if index <= codes.ver_ndx_global { return none }

  version = @by_index.get(index) else fail Damage.invalid(:versions)
  is_retired = version.role is :preferred and (field & codes.versym_hidden) != 0
  Version {
    name: version.name,
    role: if is_retired { :retired } else { version.role },
    is_first: version.role is :preferred and index == codes.ver_ndx_global + 1,
  }
}
