import ./dynamic { Entry }
import ./helpers { dynamic_section }
import ./machine { Machine }
import ./samples { SampleTarget }
import ./sections { Section }

// Returns a big-endian file that has `table` at address 0.
fn file_with(tag: u64, table: [u8], sample: SampleTarget = :be64) -> Dynamic {
  dynamic_section(sample, table, [(tag, 0)], strings: table)
}

fn words(numbers: [u32]) -> List<u8> { numbers.flat_map(number => copy number.be_bytes()[..]) }

// Returns a System V hash table that begins with these numbers, and whose other links are empty.
fn hash_table(numbers: [u32]) -> List<u8> { words(numbers) + words([0; 20]) }

test "the hash table gives the count" {
  table = hash_table([0, 1, 0, 7])
  var file = file_with(codes.dt_hash, table)
  expect find(file, []) == 1
  file.image.target.machine_code = each(Machine.s390, Machine.alpha).code
  expect find(file, []) == 7
}

test "on S/390 and Alpha, a hash table may have entries of either width" {
  (machine, sample, fields) = each(
    (Machine.s390, SampleTarget.be64, hash_table([0, 3, 0, 7])),
    (Machine.s390, SampleTarget.be64, hash_table([3, 7, 1, 2])),  // LLVM's linker writes this.
    (Machine.s390, SampleTarget.be32, hash_table([3, 7, 1, 2])),
    (Machine.alpha, SampleTarget.le64, hash_table([3 << 24, 0, 7 << 24, 0])),
    (Machine.alpha, SampleTarget.le64, hash_table([3 << 24, 7 << 24, 1 << 24, 2 << 24])),
  )

  var file = file_with(codes.dt_hash, fields, sample)
  file.image.target.machine_code = machine.code
  expect find(file, []) == 7
}

type Index = u32 where it < 8

test "each symbol that a hash table leads the loader to is counted, or the table is damaged" (
  stated: Index,
  buckets: [Index; 2],
  chains: [Index; 8],
) {
  var reached = Set<u32>()
  for start in buckets {
    var index = start
    while index != 0 and not reached.has(index) {
      reached.add(index)
      index = chains[index]
    }
  }

  table = words([2, stated, buckets[0], buckets[1]]) + words(chains.map(index => u32(index)))
  count = find(file_with(codes.dt_hash, table), []) catch _ {
    expect buckets.any(index => index >= stated) or chains.any(index => index >= stated)
    return
  }

  expect reached.all(index => index < count)
}

test "the larger of two counts wins" {
  table = hash_table([1, 5])
  (sample, symbol_size) = each((SampleTarget.be32, u64(16)), (SampleTarget.be64, u64(24)))
  var file = file_with(codes.dt_hash, table, sample)
  stated = each(u64(3), u64(9))
  file.image.sections.push(Section {
    kind: codes.sht_dynsym,
    offset: 0,
    size: stated * symbol_size,
    link: 0,
  })

  expect find(file, []) == max(stated, 5)
}

test "MIPS's tag counts only on MIPS, and a file with no count is refused" {
  var file = file_with(0x70000011, [])  // DT_MIPS_SYMTABNO
  file.entries[0].value = 4
  expect find(file, []) fails :unknown_symbol_count
  file.image.target.machine_code = Machine.mips.code
  expect find(file, []) == 4
}

test "the GNU hash table is followed to the end of its last chain" {
  // There are three buckets, and the chains are symbols 4 to 5 and 6 to 8.
  header = words([3, 4, 1, 0])
  sample = each(SampleTarget.be32, SampleTarget.be64)
  table =
    concat([header, List.filled(sample.word_size.bytes, u8(0xff)), words([6, 0, 4, 2, 3, 2, 2, 3])])
  expect find(file_with(codes.dt_gnu_hash, table, sample), []) == 9
  expect find(
    file_with(codes.dt_gnu_hash, table[..table.size - 4], sample),
    [],
  ) fails :out_of_bounds(:hash)
}

test "relocations count the imports that an empty GNU hash table leaves out" {
  table = words([1, 1, 1, 0, 0, 0, 0])
  file = file_with(codes.dt_gnu_hash, table)
  expect find(file, []) == 1
  expect find(file, [Relocation { symbol: 6, is_copy: false }]) == 7
}

test "so does the room up to the next table, apart from filler" {
  empty_hash = words([1, 1, 1, 0, 0, 0])
  (null, imported, filler) = (words([0; 4]), words([1, 0, 0, 0x1000_0000]), "X".repeat(16))
  table = concat([empty_hash, null, imported, imported, filler, null, imported])
  var file = file_with(codes.dt_gnu_hash, table, :be32)
  file.entries.push(Entry { tag: codes.dt_symtab, value: 24 })
  file.entries.push(Entry { tag: each(codes.dt_strtab, codes.dt_versym), value: 24 + 5 * 16 })
  expect find(file, []) == 3
}

test "a hash table that follows the symbols isn't taken for one" {
  table = words([0; 4]) + words([1, 1, 1, 0, 0, 0, 0, 0])
  var file = file_with(codes.dt_symtab, table, :be32)
  file.entries.push(Entry { tag: codes.dt_gnu_hash, value: 16 })
  file.entries.push(Entry { tag: codes.dt_strtab, value: 48 })
  expect find(file, []) == 1
}

test "a GNU hash chain that starts before the hashed symbols is damage" {
  table = words([1, 4, 0, 0, 3, 1, 1])
  expect find(file_with(codes.dt_gnu_hash, table), []) fails :invalid(:hash)
}
