import ./builder { Blueprint, PlannedSymbol }
import ./helpers
import ./samples { SampleTarget }

test "library names and search paths are read, with or without section headers" {
  blueprint = Blueprint {
    needed: ["libzz.so", "z.so"],
    soname: "liba.so.1",
    rpath: "/a:/b",
    runpath: "/b",
    has_section_headers: each(true, false),
  }

  bytes = builder.build(each(SampleTarget.all).target(), blueprint)
  found = read(bytes)
  expect found.soname?.bytes == "liba.so.1".bytes
  expect found.needed.map(name => name.bytes.utf8_lossy()) == blueprint.needed
  expect found.search_paths.map(path => "{path.kind.name} {path.name.bytes.utf8_lossy()}")
    == ["rpath /a:/b", "runpath /b"]
  for name in found.needed {
    expect bytes[name.at..].starts_with(concat([name.bytes, [u8(0)]]))
  }
}

test "a file that's cut short anywhere is refused" {
  blueprint = Blueprint { soname: "liba.so.1", has_section_headers: each(true, false) }
  bytes = builder.build(each(SampleTarget.all).target(), blueprint)
  for size in 0..bytes.size { expect read(bytes[..size]) fails _ }
}

test "a name that runs off the end of the string table is damage" {
  var bytes = builder.build(SampleTarget.le64.target(), Blueprint { soname: "liba.so.1" })
  at = bytes.find_bytes("liba.so.1") else panic("no soname")
  bytes[at + 9] = 'x'
  expect read(bytes) fails :out_of_bounds(:strings)
}

test "a hash table that leads to more symbols than it counts is damage" {
  symbols = [PlannedSymbol { name: "f" }, PlannedSymbol { name: "g" }]
  var bytes =
    builder.build(SampleTarget.le64.target(), Blueprint { symbols, has_section_headers: false })
  count_at = 176 + 3 * 24 + 4  // The hash table follows the headers and the three symbols.
  expect bytes[count_at] == 3
  bytes[count_at] = 2
  expect read(bytes) fails :invalid(:hash)
}

// The tests below use the specification's numbers, so that they also check codes.stet. This
// library's dynamic section has these entries, in this order.
type Slot = needed | symtab | syment | hash | strtab | strsz | null

fn with_entry(sample: SampleTarget, slot: Slot, entry: (u64, u64)) -> List<u8> {
  var bytes = builder.build(sample.target(), Blueprint { needed: ["a"] })
  helpers.set_entry(edit bytes, Int(slot), entry)
  bytes
}

const dt_debug = 21  // The reader ignores this tag.

test "a dynamic section that lacks an entry, or has an impossible one, is damage" {
  sample = each(SampleTarget.all)
  expect read(with_entry(sample, each(:symtab, :strtab, :strsz), (dt_debug, 0))) fails :invalid(
    :dynamic
  )
  expect read(with_entry(sample, :null, (dt_debug, 0))) fails :out_of_bounds(:dynamic)
  expect read(with_entry(sample, :syment, (11, 20))) fails :invalid(:symbols)
  expect read(with_entry(sample, :strsz, (10, 9999))) fails :out_of_bounds(:strings)
  expect read(with_entry(sample, :needed, (1, 9999))) fails :out_of_bounds(:strings)
  expect read(with_entry(sample, :symtab, (6, 0))) fails :out_of_bounds(:symbols)
}

// To take it as empty would hide the program's copies of variables.
test "a table of relocations that lacks an address or a size is damage" {
  (address_tag, size_tag) = each((u64(17), u64(18)), (7, 8), (23, 2))
  expect read(with_entry(:le64, :needed, (address_tag, 0x10000))) fails :invalid(:dynamic)
  expect read(with_entry(:le64, :needed, (size_tag, 24))) fails :invalid(:dynamic)
  expect read(with_entry(:le64, :needed, (size_tag, 0))) succeeds
}

test "where a tag is repeated, the last one counts, as it does for the loader" {
  expect read(with_entry(:le64, :needed, (6, 0))) succeeds  // a DT_SYMTAB that leads nowhere

  var bytes = builder.build(SampleTarget.le64.target(), Blueprint { needed: ["a"], soname: "b" })
  helpers.set_entry(edit bytes, 0, (14, 1))  // The needed name becomes an earlier soname.
  expect read(bytes).soname?.bytes == "b".bytes
}
