// The dynamic section doesn't say how long the symbol table is, so that's worked out from the other
// tables that the file has. The largest count wins, since a short one would hide symbols.
must not panic

import ./codes
import ./dynamic { Dynamic }
import ./region { Damage, Region }
import ./relocations { Relocation }

pub fn find(dynamic: Dynamic, relocations: [Relocation]) -> u64 {
  claim if succeeds {
    every relocation in relocations { relocation.symbol < result }
  }

  counts = [
    by_section_header(dynamic),
    by_hash(dynamic),
    by_gnu_hash(dynamic),
    by_mips_tag(dynamic),
  ]
  var largest = counts.filter_map(count => count).max() else fail Damage.unknown_symbol_count

  // In a program that exports nothing, GNU ld writes a hash table that doesn't count the imports.
  if largest == 1 { largest = by_next_table(dynamic) else 1 }
  for relocation in relocations { largest = max(largest, u64(relocation.symbol) + 1) }
  largest
}

fn by_section_header(dynamic: Dynamic) -> u64? {
  section =
    try dynamic.image.sections.first_where(each_section => each_section.kind == codes.sht_dynsym)
  section.size / dynamic.image.target.layout.pick(16, 24)
}

// The System V hash table has a chain for each symbol. Two machines widen its entries to a word,
// but LLVM's linker doesn't. Then the first word holds two counts, and is too large to be one.
fn by_hash(dynamic: Dynamic) -> u64? {
  hash = try dynamic.table(codes.dt_hash, :hash)
  is_wide = dynamic.image.target.machine() is some(:s390 | :alpha) and hash.word(0) < 1 << 32
  entry_size = if is_wide { hash.layout.pick(4, 8) } else { 4 }
  bucket_count = first_entry(hash, is_wide)
  chain_count = first_entry(hash.rest(entry_size, :hash), is_wide)

  // The loader ignores the count, so a link that leads past it would hide a working export.
  link_count = bucket_count.checked_add(chain_count) else fail Damage.out_of_bounds(:hash)
  for link in hash.rest(2 * entry_size, :hash).records(link_count, entry_size) {
    index = first_entry(link, is_wide)
    if index != 0 and index >= chain_count { fail Damage.invalid(:hash) }
  }

  chain_count
}

fn first_entry(hash: Region, is_wide: Bool) -> u64 {
  if is_wide { hash.word(0) } else { hash.u32(0) }
}

// The GNU hash table leaves out the symbols before `first_hashed`. The table's last symbol ends the
// chain that starts latest.
fn by_gnu_hash(dynamic: Dynamic) -> u64? {
  hash = try dynamic.table(codes.dt_gnu_hash, :hash)
  bucket_count = Int(hash.u32(0))
  first_hashed = Int(hash.u32(4))
  buckets_at = 16 + Int(hash.u32(8)) * hash.layout.word_size.bytes  // They follow a Bloom filter.
  chains_at = buckets_at + 4 * bucket_count

  var latest_start: u32 = 0
  for bucket in 0..bucket_count {
    latest_start = max(latest_start, hash.u32(buckets_at + 4 * bucket))
  }

  if latest_start == 0 { return u64(first_hashed) }
  if latest_start < first_hashed { fail Damage.invalid(:hash) }

  for index in Int(latest_start)..(1 << 32) {
    ends_chain = (hash.u32(chains_at + 4 * (index - first_hashed)) & 1) == 1
    if ends_chain { return u64(index + 1) }
  }

  fail Damage.invalid(:hash)
}

fn by_mips_tag(dynamic: Dynamic) -> u64? {
  if dynamic.image.target.machine() is some(:mips) {
    dynamic.value(codes.dt_mips_symtabno)
  } else {
    none
  }
}

// The tables that linkers put after the symbols.
const neighbor_tags: List<u64> = [
  codes.dt_strtab,
  codes.dt_hash,
  codes.dt_gnu_hash,
  codes.dt_versym,
  codes.dt_verdef,
  codes.dt_verneed,
]

// Counts up to the last import before the next table. That may be short of it, since a tool such as
// patchelf leaves filler where it has moved a table away.
fn by_next_table(dynamic: Dynamic) -> u64? {
  start = try dynamic.value(codes.dt_symtab)
  end = try neighbor_tags.filter_map(tag => dynamic.value(tag)).filter(at => at > start).min()
  table = dynamic.image.at_address(start, :symbols)
  record_size = table.layout.pick(16, 24)
  room = min(end - start, u64(table.bytes.size))

  var last: u64? = none
  for index, record in table.records(room / record_size, record_size) {
    is_import = record.u32(0) != 0 and record.u16(table.layout.pick(14, 6)) == codes.shn_undef
    if is_import { last = u64(index) }
  }

  (try last) + 1
}
