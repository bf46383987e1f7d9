// The dynamic symbol table, and which of its symbols are imports and exports.
must not panic

import ./codes
import ./dynamic { Dynamic }
import ./region { Damage, Name, NameBudget, Region }
import ./relocations
import ./symbol_count
import ./versions { Version, Versions }

pub type Binding = local | global | weak

// `section` is the index of the section that defines the symbol, or 0 if it's undefined. A
// program's copy of a library's variable looks defined, but is filled from the library at startup.
// A legacy export, which is written f@, has no version, and is only kept for the programs that were
// linked before the library had any.
pub data Symbol {
  name: Name,
  version: Version?,
  is_legacy: Bool,
  section: u16,
  binding: Binding,
  is_hidden: Bool,
  is_copied: Bool,
}

// Returns true if other files can get this symbol from this one. An undefined symbol may have an
// address, that of a program's stub for it, so only its section tells.
pub fn Symbol.is_export(self) -> Bool {
  // An undefined symbol never counts as provided, and an ordinary definition always does.
  claim if @section == 0 { not result }
  claim if @section != 0
      and @binding is not :local
      and not @is_hidden
      and not @is_copied
      and @name.bytes.size > 0
      and @version?.role != :needed {
    result
  }

  // Nor does a definition that the loader won't hand out, or that's only a copy.
  claim if @binding is :local or @is_hidden or @is_copied { not result }

  @has_nonlocal_name() and not @comes_from_elsewhere() and not @is_hidden
}

// Returns true if this file has to get this symbol from another.
pub fn Symbol.is_import(self) -> Bool {
  // Nothing that's undefined or copied is overlooked, and a file doesn't import what it exports.
  claim if (@section == 0 or @is_copied) and @binding is not :local and @name.bytes.size > 0 {
    result
  }

  claim if @is_export() { not result }

  @has_nonlocal_name() and @comes_from_elsewhere()
}

// Returns true if this export is the linker's bookkeeping, and no part of the file's interface.
pub fn Symbol.is_marker(self) -> Bool {
  // No other export is let off.
  claim result
    == (@is_export()
      and (@name.bytes == "_end".bytes
        or @name.bytes == "_edata".bytes
        or @name.bytes == "__bss_start".bytes
        or (@version is some(version) and version.name.bytes == @name.bytes)))

  (is_boundary_name(@name.bytes) or @version?.name.bytes == @name.bytes) and @is_export()
}

// Linkers give these names to the ends of a file's data.
fn is_boundary_name(name: [u8]) -> Bool {
  name == "_end".bytes or name == "_edata".bytes or name == "__bss_start".bytes
}

// An alias of a copied variable has no relocation of its own, but its version gives it away.
fn Symbol.comes_from_elsewhere(self) -> Bool {
  @section == codes.shn_undef or @is_copied or @version?.role == :needed
}

fn Symbol.has_nonlocal_name(self) -> Bool { @binding is not :local and not @name.bytes.is_empty() }

pub spec fn total_name_size(table: [Symbol]) -> Int {
  table.sum(symbol => symbol.name.bytes.size + (symbol.version?.name.bytes.size else 0))
}

// Returns the whole table, with its null symbol and its local ones.
pub fn read(dynamic: Dynamic, known_versions: Versions, edit budget: NameBudget) -> List<Symbol> {
  claim if succeeds {
    every symbol in result { region.holds(dynamic.strings, symbol.name) }
  }

  claim if succeeds {
    every symbol in result {
      if symbol.version is some(version) { known_versions.names.has(version.name) }
    }
  }

  // No symbol that was counted is left out, and each that has a copy relocation is marked.
  claim if succeeds {
    relocations.read(dynamic) returns lookups
      and result.size == symbol_count.find(dynamic, lookups)
      and every lookup in lookups {
        if lookup.is_copy { result[lookup.symbol].is_copied }
      }
  }

  claim if succeeds { budget.left + total_name_size(result) == old budget.left }

  table = dynamic.table(codes.dt_symtab, :symbols) else fail Damage.invalid(:dynamic)
  record_size = table.layout.pick(16, 24)
  if dynamic.value(codes.dt_syment) is some(stated) and stated != record_size {
    fail Damage.invalid(:symbols)
  }

  lookups = relocations.read(dynamic)
  copied = Set.of(lookups.filter(lookup => lookup.is_copy).map(lookup => Int(lookup.symbol)))
  var found = List<Symbol>()
  for index, record in table.records(symbol_count.find(dynamic, lookups), record_size) {
    invariant found.size == index
    invariant every at, symbol in found { symbol.is_copied == copied.has(at) }
    invariant budget.left + total_name_size(found) == old budget.left

    version = known_versions.of_symbol(index)
    if version is some(known) { budget.spend(known.name) }
    is_legacy = known_versions.is_legacy(index)
    found.push(
      read_symbol(record, dynamic.strings, version, is_legacy, copied.has(index), edit budget)
    )
  }

  found
}

// Where the ELF specification puts a symbol's st_info byte. Its st_other byte comes next, and then
// the two bytes of st_shndx. The claims spell out such numbers, so that a wrong one in the code or
// in codes.stet is caught.
spec fn info_at(record: Region) -> Int {
  if record.layout.word_size is :bits32 { 12 } else { 4 }
}

fn read_symbol(
  record: Region,
  strings: Region,
  version: Version?,
  is_legacy: Bool,
  is_copied: Bool,
  edit budget: NameBudget,
) -> Symbol {
  // Only STB_LOCAL is local, so a GNU unique symbol can be an export.
  claim if succeeds {
    (result.binding is :local) == (record.bytes[info_at(record)] / 16 == 0)
  }

  // Only STV_INTERNAL and STV_HIDDEN are hidden, so a protected symbol can be one too.
  claim if succeeds {
    result.is_hidden == (record.bytes[info_at(record) + 1] % 4 is 1 | 2)
  }

  // A symbol is undefined just when its section is SHN_UNDEF.
  claim if succeeds {
    (result.section == 0)
      == (record.bytes[info_at(record) + 2] == 0 and record.bytes[info_at(record) + 3] == 0)
  }

  layout = record.layout
  visibility = record.u8(layout.pick(13, 5)) & 3
  Symbol {
    name: strings.name(record.u32(0), edit budget),
    version,
    is_legacy,
    section: record.u16(layout.pick(14, 6)),
    binding: match record.u8(layout.pick(12, 4)) >> 4 {
      codes.stb_local => :local
      codes.stb_weak => :weak
      else => :global  // This includes GNU's unique symbols.
    },
    is_hidden: visibility == codes.stv_internal or visibility == codes.stv_hidden,
    is_copied,
  }
}
