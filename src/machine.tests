import ./binary
import ./builder { Blueprint, PlannedSymbol }
import ./comparison { Comparison }
import ./helpers { file }
import ./image { Target }
import ./impact { Impact }
import ./region { Layout, WordSize }

// Each machine's EM_* and R_*_COPY, as glibc's elf.h has them, with a word size that it comes in.
const from_elf_h: List<(Text, u16, WordSize, u32)> = [
  ("SPARC", 2, :bits32, 19),
  ("i386", 3, :bits32, 5),
  ("m68k", 4, :bits32, 19),
  ("MIPS", 8, :bits32, 126),
  ("MIPS", 8, :bits64, 126),
  ("PA-RISC", 15, :bits32, 128),
  ("SPARC32+", 18, :bits32, 19),
  ("PowerPC", 20, :bits32, 19),
  ("PowerPC64", 21, :bits64, 19),
  ("S/390", 22, :bits32, 9),
  ("S/390", 22, :bits64, 9),
  ("ARM", 40, :bits32, 20),
  ("SuperH", 42, :bits32, 162),
  ("SPARC64", 43, :bits64, 19),
  ("IA-64", 50, :bits64, 0x84),
  ("x86-64", 62, :bits32, 5),
  ("x86-64", 62, :bits64, 5),
  ("AArch64", 183, :bits32, 180),
  ("AArch64", 183, :bits64, 1024),
  ("RISC-V", 243, :bits32, 4),
  ("RISC-V", 243, :bits64, 4),
  ("LoongArch", 258, :bits64, 4),
  ("Alpha", 0x9026, :bits64, 24),
]

test "the table has just the machines that were checked against elf.h" {
  expect Set.of(Machine.all.map(machine => (machine.title, machine.code)))
    == Set.of(from_elf_h.map(row => (row.0[..], row.1)))
}

// The tags for a table's address and size, what DT_PLTREL says, and the words in each record.
table RelocationTable | address_tag: u64 | size_tag: u64 | pltrel: u64 | words: Size {
  rel                 | 17               | 18            | 7           | 2
  rela                | 7                | 8             | 17          | 3
  stubs_rel           | 23               | 2             | 17          | 2
  stubs_rela          | 23               | 2             | 7           | 3
}

// Returns a big-endian program that defines `counter`, and whose second relocation is for it. The
// builder writes none, so they take the place of the soname, and their tags those of three others.
fn program_with(code: u16, word_size: WordSize, place: RelocationTable, kind: u32) -> List<u8> {
  layout = Layout { word_size, order: :big }
  word = word_size.bytes
  record_size = place.words * word
  placeholder = "#".repeat(2 * record_size)
  blueprint = Blueprint {
    needed: ["a", "b"],
    soname: placeholder,
    symbols: [PlannedSymbol { name: "counter" }],
  }

  var bytes = builder.build(Target { layout, machine_code: code }, blueprint)
  at = bytes.find_bytes(placeholder) else panic("no placeholder")
  bytes[at..at + placeholder.size].fill(0)

  info = (u64(1) << layout.pick(8, 32)) | kind
  info_at = at + record_size + word
  bytes[info_at..info_at + word].copy_from(info.be_bytes()[8 - word..])
  helpers.set_entry(edit bytes, 0, (place.address_tag, u64(0x10000 + at)))
  helpers.set_entry(edit bytes, 1, (place.size_tag, u64(placeholder.size)))
  helpers.set_entry(edit bytes, 2, (20, place.pltrel))
  bytes
}

fn loses_counter(program: [u8]) -> Bool {
  Impact.new(Comparison.new(file("counter"), file("")), binary.read(program)).is_affected()
}

test "on every machine, a program that copies a removed variable is affected" {
  place = each(RelocationTable.all)
  for (_, code, word_size, copy_kind) in from_elf_h {
    expect loses_counter(program_with(code, word_size, place, copy_kind))
    expect not loses_counter(program_with(code, word_size, place, copy_kind + 1))
  }
}

test "relocations of an unstated kind, or that end in the middle of a record, are damage" {
  var untold = program_with(62, :bits64, :stubs_rela, 5)
  helpers.set_entry(edit untold, 2, (21, 0))  // DT_PLTREL becomes DT_DEBUG.
  expect binary.read(untold) fails :invalid(:dynamic)

  var ragged = program_with(62, :bits64, :rela, 5)
  helpers.set_entry(edit ragged, 1, (8, 47))  // DT_RELASZ
  expect binary.read(ragged) fails :invalid(:relocations)
}

test "whatever a table's kind and size say, a copy in it is found or the file is damaged" {
  place = each(RelocationTable.all)
  (code, word_size) = each((u16(3), WordSize.bits32), (u16(62), WordSize.bits64))
  record_size = u64(place.words * word_size.bytes)

  // The loader applies each record that begins inside the table. 21 is DT_DEBUG.
  kinds: List<(u64, u64)> = [(20, place.pltrel), (20, 0), (20, 8), (21, 0)]
  for size in record_size + 1..=2 * record_size {
    for kind in kinds {
      var program = program_with(code, word_size, place, 5)
      helpers.set_entry(edit program, 1, (place.size_tag, size))
      helpers.set_entry(edit program, 2, kind)
      is_named = loses_counter(program) catch _ {
        expect size < 2 * record_size or (kind != kinds[0] and place is :stubs_rel | :stubs_rela)
        continue
      }

      expect is_named
    }
  }
}
