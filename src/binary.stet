// What a program or a shared library says about its linking.
must not panic

import ./codes
import ./dynamic
import ./image { Target }
import ./region { Name }
import ./symbols { Symbol }
import ./versions

pub table PathKind | tag: u64 {
  rpath            | codes.dt_rpath
  runpath          | codes.dt_runpath
}

pub data SearchPath { kind: PathKind, name: Name }

pub data Binary {
  target: Target,
  is_dynamic: Bool,
  soname: Name? = none,
  needed: List<Name> = [],
  search_paths: List<SearchPath> = [],
  symbols: List<Symbol> = [],
}

pub fn Binary.paths(self, kind: PathKind) -> List<Name> {
  @search_paths.filter(path => path.kind == kind).map(path => path.name)
}

pub fn read(bytes: [u8]) -> Binary {
  file = image.read(bytes)
  section = dynamic.read(file) else return Binary { target: file.target, is_dynamic: false }

  var search_paths = List<SearchPath>()
  for kind in PathKind.all {
    for name in section.names(kind.tag) { search_paths.push(SearchPath { kind, name }) }
  }

  Binary {
    target: file.target,
    is_dynamic: true,
    soname: section.names(codes.dt_soname).last(),
    needed: section.names(codes.dt_needed),
    search_paths,
    symbols: symbols.read(section, versions.read(section)),
  }
}
