import ./helpers { dynamic_section }

fn halves(numbers: [u16]) -> List<u8> { numbers.flat_map(number => copy number.be_bytes()[..]) }

const strings = "\0libx\0V1\0V2\0libc\0C1\0"

// Returns big-endian tables. The symbols' indexes are at 0, the definitions at 12 and the needs
// at 76.
fn tables(needed_index: u16 = 4) -> List<u8> {
  symbol_indexes = halves([0, 1, 2, 0x8003, 4, 9])
  v1 = halves([1, 0, 2, 1, 0, 0, 0, 20, 0, 28, 0, 6, 0, 0])
  v2_after_v1 = halves([1, 0, 3, 2, 0, 0, 0, 20, 0, 0, 0, 9, 0, 8, 0, 6, 0, 0])
  c1_from_libc = halves([1, 1, 0, 12, 0, 16, 0, 0, 0, 0, 0, needed_index, 0, 17, 0, 0])
  concat([symbol_indexes, v1, v2_after_v1, c1_from_libc])
}

fn read_tables(bytes: [u8], tags: [(u64, u64)] = all_tags) -> Versions {
  var budget = NameBudget.new(bytes.size)
  read(dynamic_section(:be32, bytes, tags, strings), edit budget)
}

const all_tags: List<(u64, u64)> = [
  (codes.dt_versym, 0),
  (codes.dt_verdef, 12),
  (codes.dt_verneed, 76),
]

fn Versions.text(self, symbol_index: Size) -> Text {
  version = @of_symbol(symbol_index) else return "none"
  "{version.name.bytes.utf8_lossy()} {version.role.name}"
}

test "each symbol gets its version, and every name is collected" {
  bytes = tables()
  versions = read_tables(bytes)
  expect List.filled_by(5, index => versions.text(index))
    == ["none", "none", "V1 preferred", "V2 retired", "C1 needed"]
  expect versions.names.map(name => name.bytes.utf8_lossy()) == ["V1", "V2", "V1", "libc", "C1"]
  expect [2, 3, 4].map(index => versions.of_symbol(index)?.is_first == true) == [true, false, false]
  expect versions.defined.map(entry => entry.name.bytes.utf8_lossy()) == ["V1", "V2"]
  expect versions.needs == [Need { library: versions.names[3], versions: [versions.names[4]] }]
}

test "a symbol is legacy if it's marked as retired, but has no version" {
  bytes = halves([0, 1, 2, 0x8000, 0x8001, 0x8002])
  versions = read_tables(bytes, [(codes.dt_versym, 0)])
  expect List.filled_by(6, index => versions.is_legacy(index))
    == [false, false, false, true, true, false]
  expect not read_tables(bytes, []).is_legacy(4)
}

test "only its flag makes a definition the base entry" {
  (flags, is_base) = each((0, false), (1, true), (2, false), (3, true))
  bytes = halves([1, u16(flags), 1, 1, 0, 0, 0, 20, 0, 0, 0, 1, 0, 0])
  expect read_tables(bytes, [(codes.dt_verdef, 0)]).defined.map(entry => entry.is_base) == [is_base]
}

test "an index that's unknown or used twice is damage" {
  expect read_tables(tables()).text(5) fails :invalid(:versions)
  expect read_tables(tables(needed_index: 3)) fails :invalid(:versions)
}

test "lists that run into each other are damage" {
  // Each record is both a library and a version that's needed from every library before it.
  record = halves([0, 0, 0, 0, 0, 0, 0, 16])
  bytes = concat([List.filled(1000, record).flat_map(one => one), halves([0; 8])])
  expect read_tables(bytes, [(codes.dt_verneed, 0)]) fails :invalid(:versions)
}

test "a version's index has 15 bits, and only a definition can be retired" {
  index = each(u16(2), 0x40, 0x7fff)
  is_marked = each(false, true)

  // Unlike a usual linker's, these tables have a gap between each record and its names.
  symbol_indexes = halves([index, index | 0x8000])
  stated = if is_marked { index | 0x8000 } else { index }
  definition = halves([1, 0, stated, 1, 0, 0, 0, 24, 0, 0, 9, 9, 0, 6, 0, 0])
  need = halves([1, 1, 0, 12, 0, 20, 0, 0, 9, 9, 0, 0, 0, stated, 0, 17, 0, 0])

  defining = symbol_indexes + definition
  defined = read_tables(defining, [(codes.dt_versym, 0), (codes.dt_verdef, 4)])
  expect [defined.text(0), defined.text(1)] == ["V1 preferred", "V1 retired"]

  needing = symbol_indexes + need
  needed = read_tables(needing, [(codes.dt_versym, 0), (codes.dt_verneed, 4)])
  expect [needed.text(0), needed.text(1)] == ["C1 needed", "C1 needed"]
  expect needed.of_symbol(0)?.is_first == false
}
