import ./builder { Blueprint, PlannedSymbol }
import ./crafted { Crafted, CraftedSymbol }
import ./helpers
import ./samples { SampleTarget }

test "library names and search paths are read, with or without section headers" {
  blueprint = Blueprint {
    needed: ["libzz.so", "z.so"],
    soname: "liba.so.1",
    rpath: "/a:/b",
    runpath: "/b",
    has_section_headers: each(true, false),
  }

  bytes = builder.build(each(SampleTarget.all).target(), blueprint)
  found = read(bytes)
  expect found.soname?.bytes == "liba.so.1".bytes
  expect found.needed.map(name => name.bytes.utf8_lossy()) == blueprint.needed
  expect found.search_paths.map(path => "{path.kind.name} {path.name.bytes.utf8_lossy()}")
    == ["rpath /a:/b", "runpath /b"]
  for name in found.needed {
    expect bytes[name.at..].starts_with(concat([name.bytes, [u8(0)]]))
  }
}

test "a file that's cut short anywhere is refused" {
  blueprint = Blueprint { soname: "liba.so.1", has_section_headers: each(true, false) }
  bytes = builder.build(each(SampleTarget.all).target(), blueprint)
  for size in 0..bytes.size { expect read(bytes[..size]) fails _ }
}

test "a name that runs off the end of the string table is damage" {
  var bytes = builder.build(SampleTarget.le64.target(), Blueprint { soname: "liba.so.1" })
  at = bytes.find_bytes("liba.so.1") else panic("no soname")
  bytes[at + 9] = 'x'
  expect read(bytes) fails :out_of_bounds(:strings)
}

test "a hash table that leads to more symbols than it counts is damage" {
  symbols = [PlannedSymbol { name: "f" }, PlannedSymbol { name: "g" }]
  var bytes =
    builder.build(SampleTarget.le64.target(), Blueprint { symbols, has_section_headers: false })
  count_at = 176 + 3 * 24 + 4  // The hash table follows the headers and the three symbols.
  expect bytes[count_at] == 3
  bytes[count_at] = 2
  expect read(bytes) fails :invalid(:hash)
}

// The tests below use the specification's numbers, so that they also check codes.stet. This
// library's dynamic section has these entries, in this order.
type Slot = needed | symtab | syment | hash | strtab | strsz | null

fn with_entry(sample: SampleTarget, slot: Slot, entry: (u64, u64)) -> List<u8> {
  var bytes = builder.build(sample.target(), Blueprint { needed: ["a"] })
  helpers.set_entry(edit bytes, Int(slot), entry)
  bytes
}

const dt_debug = 21  // The reader ignores this tag.

test "a dynamic section that lacks an entry, or has an impossible one, is damage" {
  sample = each(SampleTarget.all)
  expect read(with_entry(sample, each(:symtab, :strtab, :strsz), (dt_debug, 0))) fails :invalid(
    :dynamic
  )
  expect read(with_entry(sample, :null, (dt_debug, 0))) fails :out_of_bounds(:dynamic)
  expect read(with_entry(sample, :syment, (11, 20))) fails :invalid(:symbols)
  expect read(with_entry(sample, :strsz, (10, 9999))) fails :out_of_bounds(:strings)
  expect read(with_entry(sample, :needed, (1, 9999))) fails :out_of_bounds(:strings)
  expect read(with_entry(sample, :symtab, (6, 0))) fails :out_of_bounds(:symbols)
}

// To take it as empty would hide the program's copies of variables.
test "a table of relocations that lacks an address or a size is damage" {
  (address_tag, size_tag) = each((u64(17), u64(18)), (7, 8), (23, 2))
  expect read(with_entry(:le64, :needed, (address_tag, 0x10000))) fails :invalid(:dynamic)
  expect read(with_entry(:le64, :needed, (size_tag, 24))) fails :invalid(:dynamic)
  expect read(with_entry(:le64, :needed, (size_tag, 0))) succeeds
}

test "where a tag is repeated, the last one counts, as it does for the loader" {
  expect read(with_entry(:le64, :needed, (6, 0))) succeeds  // a DT_SYMTAB that leads nowhere

  var bytes = builder.build(SampleTarget.le64.target(), Blueprint { needed: ["a"], soname: "b" })
  helpers.set_entry(edit bytes, 0, (14, 1))  // The needed name becomes an earlier soname.
  expect read(bytes).soname?.bytes == "b".bytes
}

// Each tag whose value is a name on MIPS, which has one more than other machines do.
const name_tags: List<Int> = [
  1, 14, 15, 29, 0x6ffffefa, 0x6ffffefb, 0x6ffffefc, 0x70000004, 0x7ffffffd, 0x7ffffffe, 0x7fffffff,
]

// Each name is given by its length.
type Reference =
  | entry(tag: u8, name: u8)
  | symbol(name: u8, version: u8, is_local: Bool, is_defined: Bool)
  | definition(name: u8, parents: Few<u8>)
  | need(library: u8, version: u8, others: Few<u8>)

type Few<T> = List<T> where it.size <= 3
type References = List<Reference> where it.size <= 20

test "whatever refers to them, names are accepted up to exactly 16 times the file's size" (
  references: References,
) {
  var file = Crafted { text: "n".repeat(4096), machine: 8, size: 8192 }
  for reference in references {
    match reference {
      :entry(tag, name) => file.entries.push((name_tags[tag % name_tags.size], name))
      :definition(name, parents) => file.definitions.push([Int(name)] + parents.map(n => Int(n)))
      :need(library, version, others) =>
        file.needs.push((library, [Int(version)] + others.map(n => Int(n))))
      :symbol(_, _, _, _) => {}
    }
  }

  var total = file.entries.sum(entry => entry.1) + file.definitions.sum(names => names.sum())
  total += file.needs.sum(need => need.0 + need.1.sum())

  // The indexes 0 and 1 mean that a symbol has no version, though 1 is the base entry's.
  var versions: List<Int> = [0, 0]
  for at, names in file.definitions {
    if at > 0 { versions.push(names[0]) }
  }

  for need in file.needs { versions.extend(need.1) }
  for reference in references {
    :symbol(name, choice, is_local, is_defined) = reference else continue
    version = choice % versions.size
    info: u8 = if is_local { 0x02 } else { 0x12 }
    file.symbols.push(CraftedSymbol {
      name,
      version,
      info,
      section: if is_defined { 7 } else { 0 },
    })

    total += name + versions[version]
  }

  while total < 16 * 8192 {
    filler = min(16 * 8192 - total, 4096)
    file.entries.push((1, filler))
    total += filler
  }

  expect file.bytes().size == 8192
  expect read(file.bytes()) succeeds

  file.entries.push((1, 1))
  message: Text = {
    _ = read(file.bytes())
    "accepted"
  } catch damage {
    damage.message()
  }

  expect message == "damaged: its names overlap too much"
}
