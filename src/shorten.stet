// Chooses the search path to shorten, and the names that have to survive.
import ./binary { Binary, PathKind, SearchPath }
import ./patch { Patch, keeps }
import ./region { Name }

pub type Refusal = no_path | several_paths | unread_names | overlaps_tables

// `only` limits the edit to one kind of path. Without it, a file that has both kinds has to keep
// them in one string, as linkers do.
pub fn plan(file: [u8], before: Binary, only: PathKind?, new_path: [u8]) -> Patch {
  proved require binary.has_names_of(file, before)

  // The patch covers one search path and its terminator, and puts the new path there.
  claim if succeeds {
    before.search_paths.any(
      path => (only is none or only == path.kind)
        and result.at == path.name.at
        and result.bytes.size == path.name.bytes.size + 1
    )
  }

  claim if succeeds { result.at + result.bytes.size <= file.size }

  claim if succeeds {
    result.bytes[..new_path.size] == new_path and result.bytes[new_path.size] == 0
  }

  // It alters no other name.
  claim if succeeds {
    every symbol in before.symbols { keeps(result, file, symbol.name) }
  }

  claim if succeeds {
    every name in before.needed { keeps(result, file, name) }
  }

  claim if succeeds {
    every name in before.other_names { keeps(result, file, name) }
  }

  claim if succeeds and before.soname is some(name) { keeps(result, file, name) }
  claim if succeeds and only is some(kind) {
    every path in before.search_paths {
      if path.kind != kind { keeps(result, file, path.name) }
    }
  }

  // Read again, the edited file only differs in its search paths, and each one that was asked for
  // is the new one. This holds because `reads_back` checks it.
  claim if succeeds {
    binary.read(result.applied_to(file)) returns after
      and after == Binary { ..before, search_paths: after.search_paths }
      and every path in after.search_paths {
        if only is none or only == path.kind { path.name.bytes == new_path }
      }
  }

  chosen = before.search_paths.filter(path => is_chosen(path, only))
  path = chosen.first()?.name else fail Refusal.no_path
  if chosen.any(other => other.name.at != path.at) { fail Refusal.several_paths }
  if before.has_unread_names { fail Refusal.unread_names }

  change = patch.plan(file, path, new_path, protected_names(before, only))
  if not reads_back(change.applied_to(file), before, only, new_path) {
    fail Refusal.overlaps_tables
  }

  change
}

fn is_chosen(path: SearchPath, only: PathKind?) -> Bool { only is none or only == path.kind }

fn protected_names(file: Binary, only: PathKind?) -> List<Name> {
  var names = file.needed + file.other_names + file.symbols.map(symbol => symbol.name)
  if file.soname is some(soname) { names.push(soname) }
  names + file.search_paths.filter(path => not is_chosen(path, only)).map(path => path.name)
}

// In a crafted file, the path's bytes can also be part of a header or a table, and so decide what
// the other names are.
fn reads_back(edited: [u8], before: Binary, only: PathKind?, new_path: [u8]) -> Bool {
  after = binary.read(edited) catch _ { return false }
  search_paths = before.search_paths.map(path => if is_chosen(path, only) {
    SearchPath { kind: path.kind, name: Name { at: path.name.at, bytes: new_path } }
  } else {
    path
  })

  after == Binary { ..before, search_paths }
}
