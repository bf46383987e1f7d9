// The dynamic section doesn't say how long the symbol table is, so that's worked out from the other
// tables that the file has. The largest count wins, since a short one would hide symbols.
must not panic

import ./codes
import ./dynamic { Dynamic }
import ./region { Damage }

pub fn find(dynamic: Dynamic) -> u64 {
  counts = [by_section_header(dynamic), by_hash(dynamic), by_mips_tag(dynamic)]
  counts.filter_map(count => count).max() else fail Damage.unknown_symbol_count
}

fn by_section_header(dynamic: Dynamic) -> u64? {
  section =
    try dynamic.image.sections.first_where(each_section => each_section.kind == codes.sht_dynsym)
  section.size / dynamic.image.target.layout.pick(16, 24)
}

// The System V hash table has a chain for each symbol. Two machines widen its entries to a word.
fn by_hash(dynamic: Dynamic) -> u64? {
  hash = try dynamic.table(codes.dt_hash, :hash)
  if dynamic.image.target.machine() is some(:s390 | :alpha) {
    hash.word(hash.layout.word_size.bytes)
  } else {
    hash.u32(4)
  }
}

fn by_mips_tag(dynamic: Dynamic) -> u64? {
  if dynamic.image.target.machine() is some(:mips) {
    dynamic.value(codes.dt_mips_symtabno)
  } else {
    none
  }
}
