// Finds the versions that a program needs from a library, and that its new build fails it on.
import ./binary { Binary }
import ./libraries { file_name }
import ./region { Name }
import ./versions { Need }

// A program lists the versions that it needs under the name or path of their library. This says
// which of those are taken for the old build.
pub type NeededAs = soname([u8]) | file_name([u8]) | any_name

pub fn NeededAs.matches(self, need: Need) -> Bool {
  match self {
    :soname(name) => need.library.bytes == name
    :file_name(name) => file_name(need.library.bytes) == name
    :any_name => true
  }
}

pub type VersionRisks {
  pub readonly before: read Binary,
  pub readonly after: read Binary,
  pub readonly old_file_name: [u8],
  defined_before: Set<[u8]>,  // The loader counts the base entry too.
  defined_after: Set<[u8]>,
}
  claim every version: [u8] { @defined_before.has(version) == defines(@before, version) }
  claim every version: [u8] { @defined_after.has(version) == defines(@after, version) }

spec fn defines(library: Binary, version: [u8]) -> Bool {
  any entry in library.defined_versions { entry.name.bytes == version }
}

pub fn VersionRisks.new(before: Binary, after: Binary, old_path: [u8]) -> VersionRisks {
  claim result.before == before and result.after == after
  claim result.old_file_name == file_name(old_path)

  VersionRisks {
    before,
    after,
    old_file_name: file_name(old_path),
    defined_before: Set.of(before.defined_versions.map(entry => entry.name.bytes)),
    defined_after: Set.of(after.defined_versions.map(entry => entry.name.bytes)),
  }
}

// A library with no soname may be needed under any name, so its own versions have to pick out its
// users. If it has none, there's only its file's name to go by.
pub fn VersionRisks.needed_as(self) -> NeededAs {
  if @before.soname is some(soname) { return :soname(soname.bytes) }
  if @before.defined_versions.is_empty() { :file_name(@old_file_name) } else { :any_name }
}

pub fn VersionRisks.lost_by(self, program: Binary) -> List<Name> {
  // A version that only the old build defines is listed, and one that the new build defines isn't.
  claim every need in program.needed_versions {
    every version in need.versions {
      if (@before.soname is none or @before.soname?.bytes == need.library.bytes)
          and defines(@before, version.bytes)
          and not defines(@after, version.bytes) {
        result.has(version)
      }
    }
  }

  claim every version in result { not defines(@after, version.bytes) }

  // Whatever the program needs from the library, if the loader would start it with the old build,
  // then it will with the new one, or the version is listed. A new build with no versions at all
  // only gets a warning.
  claim every need in program.needed_versions {
    every version in need.versions {
      if @is_known_as(need.library.bytes) and passes_check(@before, version.bytes) {
        passes_check(@after, version.bytes) or result.has(version)
      }
    }
  }

  // A version that's needed from another library isn't listed, unless this one has no soname and
  // defines it.
  claim every version in result {
    any need in program.needed_versions {
      need.versions.has(version)
        and (@is_known_as(need.library.bytes)
          or (@before.soname is none and defines(@before, version.bytes)))
    }
  }

  // Each need is judged by itself.
  claim every version: Name {
    result.has(version) == any need in program.needed_versions { @fails_need(need, version) }
  }

  needed_as = @needed_as()
  program.needed_versions
    .filter(need => needed_as.matches(need))
    .flat_map(need => need.versions.filter(version => @loses(version.bytes)))
}

// Returns true if a program that needs a library by this name or path means the old build.
pub spec fn VersionRisks.is_known_as(self, library: [u8]) -> Bool {
  if @before.soname is some(soname) {
    library == soname.bytes
  } else {
    file_name(library) == @old_file_name
  }
}

spec fn passes_check(library: Binary, version: [u8]) -> Bool {
  library.defined_versions.is_empty() or defines(library, version)
}

spec fn VersionRisks.fails_need(self, need: Need, version: Name) -> Bool {
  (@is_known_as(need.library.bytes) or (@before.soname is none and defines(@before, version.bytes)))
    and need.versions.has(version)
    and @loses(version.bytes)
}

fn VersionRisks.loses(self, version: [u8]) -> Bool {
  if @defined_after.has(version) { return false }

  // The loader only warns of a missing version while a library has none at all.
  gains_versions = @before.defined_versions.is_empty() and not @after.defined_versions.is_empty()
  @defined_before.has(version) or gains_versions
}
