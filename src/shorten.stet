// Chooses the search path to shorten, and the names that have to survive.
import ./binary { Binary, PathKind, SearchPath }
import ./patch { Patch }
import ./region { Name }

pub type Refusal = no_path | several_paths | unread_names | overlaps_tables

// `only` limits the edit to one kind of path. Without it, a file that has both kinds has to keep
// them in one string, as linkers do.
pub fn plan(file: [u8], before: Binary, only: PathKind?, new_path: [u8]) -> Patch {
  chosen = before.search_paths.filter(path => is_chosen(path, only))
  path = chosen.first()?.name else fail Refusal.no_path
  if chosen.any(other => other.name.at != path.at) { fail Refusal.several_paths }
  if before.has_unread_names { fail Refusal.unread_names }

  change = patch.plan(path, new_path, protected_names(before, only))
  if not reads_back(change.applied_to(file), before, only, new_path) {
    fail Refusal.overlaps_tables
  }

  change
}

fn is_chosen(path: SearchPath, only: PathKind?) -> Bool { only is none or only == path.kind }

fn protected_names(file: Binary, only: PathKind?) -> List<Name> {
  var names = file.needed + file.other_names + file.symbols.map(symbol => symbol.name)
  if file.soname is some(soname) { names.push(soname) }
  for path in file.search_paths {
    if not is_chosen(path, only) { names.push(path.name) }
  }

  names
}

// In a crafted file, the path's bytes can also be part of a header or a table, and so decide what
// the other names are.
fn reads_back(edited: [u8], before: Binary, only: PathKind?, new_path: [u8]) -> Bool {
  after = binary.read(edited) catch _ { return false }
  search_paths = before.search_paths.map(path => if is_chosen(path, only) {
    SearchPath { kind: path.kind, name: Name { at: path.name.at, bytes: new_path } }
  } else {
    path
  })

  after == Binary { ..before, search_paths }
}
