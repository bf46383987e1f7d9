// Judges a program: all that it would lose by a library's new build.
import ./binary { Binary }
import ./comparison { Comparison }
import ./region { Name }
import ./symbols { Symbol }

// `loses_library` means that the new build can't stand in for the library that the program names.
pub data Impact { lost: List<Symbol>, lost_versions: List<Name>, loses_library: Bool }

pub fn Impact.new(changes: Comparison, program: Binary) -> Impact {
  // A program that needs the old soname loses the library if the soname or the target changes.
  claim result.loses_library
    == (changes.before.soname is some(soname)
      and (any name in program.needed { name.bytes == soname.bytes })
      and (changes.after.soname?.bytes != soname.bytes
        or changes.after.target != changes.before.target))

  Impact {
    lost: changes.symbol_risks.lost_by(program),
    lost_versions: changes.version_risks.lost_by(program),
    loses_library: changes.before.is_needed_by(program)
      and (changes.changes_soname() or changes.changes_target()),
  }
}

pub fn Impact.is_affected(self) -> Bool {
  @loses_library or not @lost.is_empty() or not @lost_versions.is_empty()
}

// Returns the impact with these symbols lost too, unless they are already.
pub fn Impact.also_losing(take self, symbols: [Symbol]) -> Impact {
  claim result.loses_library == @loses_library and result.lost_versions == @lost_versions
  claim every symbol: Symbol {
    result.lost.has(symbol) == (@lost.has(symbol) or symbols.has(symbol))
  }

  claim result.is_affected() == (@is_affected() or not symbols.is_empty())

  if symbols.is_empty() { return self }

  known = Set.of(@lost)
  Impact { ..self, lost: @lost + symbols.filter(symbol => not known.has(symbol)) }
}
