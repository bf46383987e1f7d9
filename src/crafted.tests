// Builds 32-bit little-endian files whose names overlap as no linker's do. The numbers are the
// specification's, so that they also check codes.stet.

// `version` is an index: the definitions have 1 and up, and the needed versions follow them.
pub data CraftedSymbol { name: Int, version: Int = 1, info: u8 = 0x12, section: Int = 7 }

// Each name is given by its length, and is that many bytes from the end of `text`.
pub data Crafted {
  text: Text,
  entries: List<(Int, Int)> = [],  // a tag and a name
  symbols: List<CraftedSymbol> = [],
  definitions: List<List<Int>> = [],   // a name and its parents. The first is the base entry.
  needs: List<(Int, List<Int>)> = [],  // a library and its versions
  machine: Int = 3,
  size: Int = 0,  // A shorter file is padded to this size.
}

fn halves(numbers: [Int]) -> List<u8> { numbers.flat_map(n => copy u16(n).le_bytes()[..]) }
fn words(numbers: [Int]) -> List<u8> { numbers.flat_map(n => copy u32(n).le_bytes()[..]) }

fn link(position: Int, count: Int, distance: Int) -> Int {
  if position == count - 1 { 0 } else { distance }
}

fn Crafted.offset(self, length: Int) -> Int { 1 + @text.size - length }

// Returns each table that the file needs, with its tag.
fn Crafted.tables(self) -> List<(Int, List<u8>)> {
  symbols =
    @symbols.flat_map(one => words([@offset(one.name), 0, 0]) + halves([one.info, one.section]))

  var definitions = List<u8>(), needs = List<u8>(), index = 0
  for at, names in @definitions {
    index += 1
    definitions.append(halves([1, if at == 0 { 1 } else { 0 }, index, names.size]))
    definitions.append(words([0, 20, link(at, @definitions.size, 20 + 8 * names.size)]))
    for i, name in names {
      definitions.append(words([@offset(name), link(i, names.size, 8)]))
    }
  }

  index = max(index, 1)
  for at, (library, names) in @needs {
    needs.append(halves([1, names.size]))
    needs.append(words([@offset(library), 16, link(at, @needs.size, 16 + 16 * names.size)]))
    for i, name in names {
      index += 1
      needs.append(words([0, index << 16, @offset(name), link(i, names.size, 16)]))
    }
  }

  var tables: List<(Int, List<u8>)> = [
    (6, words([0; 4]) + symbols),
    (5, concat(["\0{@text}\0"])),
    (4, words([1, @symbols.size + 1]) + words(List.filled(@symbols.size + 2, 0))),
    (0x6ffffff0, halves([0]) + halves(@symbols.map(one => one.version))),
    (0x6ffffffc, definitions),
    (0x6ffffffe, needs),
  ]

  tables.retain(((_, bytes)) => not bytes.is_empty())
  tables
}

pub fn Crafted.bytes(self) -> List<u8> {
  headers_size = 52 + 2 * 32
  var dynamic = @entries.flat_map(((tag, name)) => words([tag, @offset(name)])), body = List<u8>()
  for (tag, table) in @tables() {
    dynamic.append(words([tag, headers_size + body.size]))
    body.extend(table)
  }

  dynamic.append(words([10, @text.size + 2, 0, 0]))
  dynamic_at = headers_size + body.size
  end = dynamic_at + dynamic.size
  var file = concat([
    words([0x464c457f, 0x010101, 0, 0]),
    halves([3, @machine]),
    words([1, 0, 52, 0, 0]),
    halves([52, 32, 2, 0, 0, 0]),
    words([1, 0, 0, 0, end, end, 6, 4]),
    words([2, dynamic_at, dynamic_at, dynamic_at, dynamic.size, dynamic.size, 6, 4]),
    body,
    dynamic,
  ])

  file.grow_to(@size, 0)
  file
}
