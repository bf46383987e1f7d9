// What a program or a shared library says about its linking.
must not panic

import cli
import ./codes
import ./dynamic
import ./image { Target }
import ./region { Name, NameBudget, Region, is_stored }
import ./sections
import ./symbols { Symbol }
import ./versions

pub table PathKind | tag: u64 {
  rpath            | codes.dt_rpath
  runpath          | codes.dt_runpath
}

pub PathKind is cli.Cli

pub data SearchPath { kind: PathKind, name: Name }

pub data Binary {
  target: Target,
  is_dynamic: Bool,
  soname: Name? = none,
  needed: List<Name> = [],
  search_paths: List<SearchPath> = [],
  symbols: List<Symbol> = [],
  defined_versions: List<versions.Definition> = [],
  needed_versions: List<versions.Need> = [],
  other_names: List<Name> = [],    // the rest of what the dynamic tables keep in the string table
  has_unread_names: Bool = false,  // Sections keep names there too, which no usual linker does.
}

// The other tags whose values are strings.
const other_name_tags: List<u64> = [
  codes.dt_config,
  codes.dt_depaudit,
  codes.dt_audit,
  codes.dt_auxiliary,
  codes.dt_used,
  codes.dt_filter,
]

pub fn Binary.paths(self, kind: PathKind) -> List<Name> {
  @search_paths.filter(path => path.kind == kind).map(path => path.name)
}

// On an unknown machine, a copy of a library's variable can't be told from an export. But a
// program's markers are its own.
pub fn Binary.may_import(self, symbol: Symbol) -> Bool {
  symbol.is_import()
    or (symbol.is_export() and not symbol.is_marker() and @target.machine() is none)
}

// Returns true if the program lists this library's soname as needed.
pub fn Binary.is_needed_by(self, program: Binary) -> Bool {
  @soname is some(soname) and program.needed.any(name => name.bytes == soname.bytes)
}

pub spec fn has_version(library: Binary, version: [u8]) -> Bool {
  opaque
  any entry in library.defined_versions { not entry.is_base and entry.name.bytes == version }
}

// Returns the names of the versions that the file defines, in its own order.
pub fn Binary.versions(self) -> List<Name> {
  claim every version: [u8] {
    has_version(self, version) == any name in result { name.bytes == version }
  }

  @defined_versions.filter(entry => not entry.is_base).map(entry => entry.name)
}

// Returns true if each name is in the file, at the position that's given for it.
pub spec fn has_names_of(file: [u8], binary: Binary) -> Bool {
  (every path in binary.search_paths { is_stored(path.name, file, 0) })
    and (every symbol in binary.symbols { is_stored(symbol.name, file, 0) })
    and (every name in binary.needed { is_stored(name, file, 0) })
    and (every name in binary.other_names { is_stored(name, file, 0) })
    and if binary.soname is some(name) { is_stored(name, file, 0) }
}

// The soname and the names in the version tables are among `other_names`.
spec fn total_name_size(binary: Binary) -> Int {
  region.total_size(binary.needed)
    + region.total_size(binary.other_names)
    + binary.search_paths.sum(path => path.name.bytes.size)
    + symbols.total_name_size(binary.symbols)
}

pub fn read(bytes: [u8]) -> Binary {
  claim terminates

  // An edit goes by these positions, both to find the path and to keep clear of the other names.
  claim if succeeds { has_names_of(bytes, result) }

  // The names of the symbols' versions are among those that it keeps clear of.
  claim if succeeds {
    every symbol in result.symbols {
      if symbol.version is some(version) { result.other_names.has(version.name) }
    }
  }

  // Each command's work grows with its files' names, so those are in proportion to the file.
  claim if succeeds { total_name_size(result) <= 16 * bytes.size }

  // The lists of versions repeat no more of those names than were counted.
  claim if succeeds {
    versions.total_name_size(result.defined_versions, result.needed_versions)
      <= region.total_size(result.other_names)
  }

  file = image.read(bytes)
  section = dynamic.read(file) else return Binary { target: file.target, is_dynamic: false }

  // Every name comes from the string table, and that lies in the file.
  prove every name: Name {
    if region.holds(section.strings, name) { is_stored(name, bytes, 0) }
  }

  var budget = NameBudget.new(bytes.size)
  var search_paths = List<SearchPath>()
  for kind in PathKind.all {
    invariant every path in search_paths { region.holds(section.strings, path.name) }
    invariant budget.left + search_paths.sum(path => path.name.bytes.size) == 16 * bytes.size

    names = section.names(kind.tag, edit budget)
    spec earlier = search_paths.sum(path => path.name.bytes.size)
    for at, name in names {
      invariant search_paths.sum(path => path.name.bytes.size)
        == earlier + region.total_size(names[..at])

      search_paths.push(SearchPath { kind, name })
    }
  }

  // Only a file's last soname counts, but an edit has to keep clear of them all.
  sonames = section.names(codes.dt_soname, edit budget)
  known_versions = versions.read(section, edit budget)
  var other_names = known_versions.names + sonames
  spec paths_size = search_paths.sum(path => path.name.bytes.size)
  for tag in other_name_tags {
    invariant budget.left + paths_size + region.total_size(other_names) == 16 * bytes.size

    other_names.append(section.names(tag, edit budget))
  }

  if file.target.machine() is some(:mips) {
    other_names.append(section.names(codes.dt_mips_iversion, edit budget))
  }

  whole = Region { bytes, layout: file.target.layout, part: :header }
  Binary {
    target: file.target,
    is_dynamic: true,
    soname: sonames.last(),
    needed: section.names(codes.dt_needed, edit budget),
    search_paths,
    symbols: symbols.read(section, known_versions, edit budget),
    defined_versions: known_versions.defined,
    needed_versions: known_versions.needs,
    other_names,
    has_unread_names: sections.keep_names_in(section.strings, file.sections, whole),
  }
}
