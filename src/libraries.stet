// Which of a package's files are libraries, and which new one takes each old one's place.
import ./binary { Binary }
import ./image { Target }

// `name` is what reports call the file, and `inside` is its path in the package's folder.
pub data Library { name: Str, inside: [u8], binary: Binary }

// Returns the last part of a path.
pub fn file_name(path: [u8]) -> [u8] {
  claim path.ends_with(result) and not result.has('/')
  claim result.size == path.size or path[path.size - result.size - 1] == '/'

  if path.find_last('/') is some(slash) { path[slash + 1..] } else { path }
}

fn folder(path: [u8]) -> [u8] {
  claim result + file_name(path) == path

  path[..path.size - file_name(path).size]
}

pub fn is_library(inside: [u8], binary: Binary) -> Bool {
  binary.is_dynamic and (binary.soname is not none or file_name(inside).contains(".so"))
}

// Returns the soname through its first ".so", which stays when a library gets a new major version.
fn Library.stem(self) -> [u8]? {
  soname = (try @binary.soname).bytes
  soname[..(try soname.find_bytes(".so")) + ".so".size]
}

// What the loader knows a library by.
pub data Place { soname: [u8], target: Target, folder: [u8] }

pub fn Library.place(self) -> Place? {
  Place { soname: (try @binary.soname).bytes, target: @binary.target, folder: folder(@inside) }
}

// Returns true if the loader could take either library for the other.
pub spec fn are_twins(one: Library, other: Library) -> Bool {
  one.binary.soname is not none
    and one.binary.soname?.bytes == other.binary.soname?.bytes
    and one.binary.target == other.binary.target
    and folder(one.inside) == folder(other.inside)
}

// Returns the number of the first rule by which the two may be partners.
fn matching_rule(before: Library, after: Library) -> Int? {
  if before.binary.soname is some(soname) and after.binary.soname?.bytes == soname.bytes {
    return 1
  }

  if before.stem() is some(stem) and after.stem() == stem { return 2 }
  if before.inside == after.inside { 3 } else { none }
}

// Returns the position of the library's partner among the new ones.
pub fn find_partner(before: Library, candidates: [Library]) -> Size? {
  claim if result is some(at) { at < candidates.size }

  var ranked = List<(Int, Bool, Bool, Size)>()
  for at, after in candidates {
    rule = matching_rule(before, after) else continue
    ranked.push(
      (rule, after.binary.target != before.binary.target, after.inside != before.inside, at)
    )
  }

  (try ranked.min()).3
}
