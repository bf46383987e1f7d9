import ./builder { Blueprint, PlannedSymbol }
import ./helpers
import ./samples { SampleTarget }

fn build(blueprint: Blueprint) -> List<u8> { builder.build(SampleTarget.le64.target(), blueprint) }

// Returns the search paths after the edit.
fn shortened(file: [u8], new_path: Str, only: PathKind? = none) -> Text {
  edited = plan(file, binary.read(file), only, new_path).applied_to(file)
  binary.read(edited).search_paths
    .map(path => "{path.kind.name}={path.name.bytes.utf8_lossy()}")
    .join(" ")
}

test "two kinds of path in one string change together" {
  file = build(Blueprint { rpath: "/build", runpath: "/build" })
  expect shortened(file, "/a") == "rpath=/a runpath=/a"
  expect shortened(file, "/a", each(PathKind.all)) fails patch.Refusal.alters(_)
}

test "one of two different paths has to be chosen" {
  file = build(Blueprint { rpath: "/build", runpath: "/other" })
  expect shortened(file, "/a") fails Refusal.several_paths
  expect shortened(file, "/a", :rpath) == "rpath=/a runpath=/other"
  expect shortened(file, "/a", :runpath) == "rpath=/build runpath=/a"
  expect shortened(build(Blueprint { rpath: "/build" }), "/a", :runpath) fails Refusal.no_path
}

test "library names and every kind of symbol are protected" {
  blueprint = each(
    Blueprint { needed: ["x/build"] },
    Blueprint { soname: "/build" },
    Blueprint { symbols: [PlannedSymbol { name: "build" }] },
    Blueprint { symbols: [PlannedSymbol { name: "build", is_defined: false }] },
    Blueprint { symbols: [PlannedSymbol { name: "build", binding: :local }] },
  )

  expect shortened(
    build(Blueprint { ..blueprint, runpath: "/build" }),
    "/a",
  ) fails patch.Refusal.alters(_)
}

// The numbers are the specification's, so that they also check codes.stet.
table NameTag | code: u64 {
  soname      | 14
  config      | 0x6ffffefa
  depaudit    | 0x6ffffefb
  audit       | 0x6ffffefc
  auxiliary   | 0x7ffffffd
  used        | 0x7ffffffe
  filter      | 0x7fffffff
}

test "the names of filters, audit libraries and overridden sonames are protected" {
  var file = build(Blueprint { needed: ["/build"], soname: "libx.so", runpath: "/build" })
  helpers.set_entry(edit file, 0, (each(NameTag.all).code, 1))
  expect shortened(file, "/a") fails patch.Refusal.alters(_)
}

test "DT_MIPS_IVERSION is a name only on MIPS" {
  var file = build(Blueprint { needed: ["/build"], runpath: "/build" })
  helpers.set_entry(edit file, 0, (0x70000004, 1))
  expect shortened(file, "/a") == "runpath=/a"
  file[18] = 8  // e_machine
  expect shortened(file, "/a") fails patch.Refusal.alters(_)
}

test "a string table that sections also use is left alone" {
  var file = build(Blueprint { runpath: "/build" })
  headers_at = Int(file.le64(40) else panic("no section headers"))
  dynstr_index: u8 = 3
  section_names_index_at = 62
  hash_link_at = headers_at + 2 * 64 + 40
  file[each(section_names_index_at, hash_link_at)] = dynstr_index
  expect shortened(file, "/a") fails Refusal.unread_names
}

test "the index of the sections' names is also found when it's kept in the first section" {
  var file = build(Blueprint { runpath: "/build" })
  first_link_at = Int(file.le64(40) else panic("no section headers")) + 40
  file[62..64].fill(0xff)  // e_shstrndx is SHN_XINDEX.
  file[first_link_at] = 5  // .shstrtab
  expect shortened(file, "/a") == "runpath=/a"
  file[first_link_at] = 3  // .dynstr
  expect shortened(file, "/a") fails Refusal.unread_names
}

test "a path whose bytes are also a header's is left alone" {
  var file = build(Blueprint { runpath: "/build", has_section_headers: false })
  dynamic_at = Int(file.le64(120 + 8) else panic("no dynamic segment"))
  strtab_address_at = dynamic_at + 4 * 16 + 8
  file.store_le64(strtab_address_at, 0x10000 + 17)  // The path is now the header's e_machine.
  expect shortened(file, "a") fails Refusal.overlaps_tables

  // It's e_type, so the edited file can't be read.
  file.store_le64(strtab_address_at, 0x10000 + 15)
  expect shortened(file, "a") fails Refusal.overlaps_tables
}

test "in a damaged file, an edit is refused or changes nothing but the path" (
  sample: SampleTarget,
  damage: List<(u16, u8)>,
) {
  var file = copy samples.files(sample)[1].1
  for (position, byte) in damage.first_items(4) { file[Int(position) % file.size] = byte }

  before = binary.read(file) catch _ { return }
  change = plan(file, before, none, "/usr/lib") catch _ { return }
  edited = change.applied_to(file)
  after = binary.read(edited)
  expect after.search_paths.all(path => path.name.bytes == "/usr/lib".bytes)
  expect after.symbols == before.symbols
    and after.needed == before.needed
    and after.soname == before.soname
}
