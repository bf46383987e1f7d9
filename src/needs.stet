// Follows the needs among a package's libraries.
import bitset { BitSet }
import ./binary { Binary }
import ./image { Target }
import ./libraries { Library }

spec fn needs_directly(user: Binary, used: Binary) -> Bool {
  used.target == user.target and any name in user.needed { used.soname?.bytes == name.bytes }
}

// Returns true if each of these libraries is needed by the one at `start`, or by an earlier one.
pub spec fn is_trail(libraries: [Library], start: Size, trail: [Size]) -> Bool {
  start < libraries.size
    and (every at in trail { at < libraries.size })
    and every turn, at in trail {
      needs_directly(libraries[start].binary, libraries[at].binary)
        or any earlier in trail[..turn] {
          needs_directly(libraries[earlier].binary, libraries[at].binary)
        }
    }
}

// Returns true if the library at `start` needs the one at `at`, directly or not.
pub spec fn is_needed(libraries: [Library], start: Size, at: Size) -> Bool {
  any trail: List<Size> { is_trail(libraries, start, trail) and trail.has(at) }
}

// A need leads to the first library with that soname and the same target, wherever it's installed.
pub type Needs {
  pub readonly libraries: [Library],
  first: Map<([u8], Target), Size>,
  direct: List<List<Size>>,  // the positions of the libraries that each one needs directly
}
  claim is_index_of(@libraries, @first)
  claim @direct.size == @libraries.size
  claim every user, library in @libraries {
    are_needs_of(library.binary, @libraries, @direct[user])
  }

spec fn is_index_of(libraries: [Library], first: Map<([u8], Target), Size>) -> Bool {
  every key, at in first {
    at < libraries.size
      and libraries[at].binary.soname?.bytes == key.0
      and libraries[at].binary.target == key.1
  }
}

spec fn are_needs_of(user: Binary, libraries: [Library], positions: [Size]) -> Bool {
  every at in positions {
    at < libraries.size and needs_directly(user, libraries[at].binary)
  }
}

pub fn Needs.new(libraries: [Library]) -> Needs {
  claim result.libraries == libraries

  var first = Map<([u8], Target), Size>()
  for at, library in libraries {
    if library.binary.soname is some(soname) {
      _ = first.get_or_insert((soname.bytes, library.binary.target), at)
    }
  }

  direct = libraries.map(library => resolve(library.binary, first))
  Needs { libraries, first, direct }
}

fn resolve(user: Binary, first: Map<([u8], Target), Size>) -> List<Size> {
  user.needed.filter_map(name => first.get((name.bytes, user.target)))
}

// Returns the library that a need of this one's soname would lead to.
pub fn Needs.first_like(self, library: Binary) -> Size? {
  claim if result is some(at) { at < @libraries.size }

  @first.get(((try library.soname).bytes, library.target))
}

// Returns the libraries that this one needs, directly or not, breadth first. A need of its own
// soname leads nowhere, since the loader never loads a second library with that.
pub fn Needs.of_library(self, start: Size) -> List<Size> {
  require start < @libraries.size
  claim is_trail(@libraries, start, result)

  var order = List<Size>(), is_seen = List.filled(@libraries.size, false)
  if @first_like(@libraries[start].binary) is some(first) { is_seen[first] = true }

  var current = start, followed = 0
  loop {
    for next in @direct[current] {
      invariant is_trail(@libraries, start, order) and (current == start or order.has(current))

      if not is_seen[next] {
        is_seen[next] = true
        order.push(next)
      }
    }

    current = order.get(followed) else return order
    followed += 1
  }
}

pub fn Needs.has(self, soname: [u8], target: Target) -> Bool { @first.has((soname, target)) }

pub spec fn are_below(numbers: BitSet, count: Size) -> Bool {
  every number: Size {
    if numbers.has(number) { number < count }
  }
}

// Follows a program's needs in many numbered trials at once, and returns those that reach each
// library. `barred` has, for each library, the trials that mustn't enter it.
pub fn Needs.of_program(self, program: Binary, trials: BitSet, barred: [BitSet]) -> List<BitSet> {
  proved require barred.size == @libraries.size
  claim result.size == @libraries.size

  var reached = List.filled(@libraries.size, BitSet.new())
  var is_listed = List.filled(@libraries.size, false)
  var pending = BitSet.new()
  for at in resolve(program, @first) {
    reached[at] = trials
    reached[at].remove_all(barred[at])
    is_listed[at] = true
    pending.add(at)
  }

  // This goes round the libraries until none has a trial to pass on.
  var current = 0
  loop {
    invariant are_below(pending, @libraries.size)

    current = pending.first_from(current) else pending.first_from(0) else return reached
    pending.remove(current)
    for next in @direct[current] {
      if is_listed[next] or reached[next].has_all(reached[current]) { continue }

      var passed = copy reached[current]
      passed.remove_all(barred[next])
      if not reached[next].has_all(passed) {
        reached[next].add_all(passed)
        pending.add(next)
      }
    }
  }
}
