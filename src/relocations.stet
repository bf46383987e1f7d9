// The dynamic relocations, which say which symbols the loader looks up.
must not panic

import ./codes
import ./dynamic { Dynamic }
import ./region { Damage, Region }

// `symbol` is an index into the symbol table. A copy relocation fills a program's own copy of a
// library's variable.
pub data Relocation { symbol: u32, is_copy: Bool }

// Returns the relocations that name a symbol.
pub fn read(dynamic: Dynamic) -> List<Relocation> {
  stubs_kind = dynamic.value(codes.dt_pltrel)
  has_stubs = (dynamic.value(codes.dt_pltrelsz) else 0) > 0
  if has_stubs and stubs_kind != codes.dt_rel and stubs_kind != codes.dt_rela {
    fail Damage.invalid(:dynamic)
  }

  read_table(dynamic, codes.dt_rel, codes.dt_relsz, has_addends: false)
    + read_table(dynamic, codes.dt_rela, codes.dt_relasz, has_addends: true)
    + read_table(
      dynamic,
      codes.dt_jmprel,
      codes.dt_pltrelsz,
      has_addends: stubs_kind == codes.dt_rela,
    )
}

fn read_table(
  dynamic: Dynamic,
  address_tag: u64,
  size_tag: u64,
  has_addends: Bool,
) -> List<Relocation> {
  size = dynamic.value(size_tag) else {
    if dynamic.value(address_tag) is not none { fail Damage.invalid(:dynamic) }
    return []
  }

  if size == 0 { return [] }

  table = dynamic.table(address_tag, :relocations) else fail Damage.invalid(:dynamic)
  record_size = if has_addends { table.layout.pick(12, 24) } else { table.layout.pick(8, 16) }
  if size % record_size != 0 { fail Damage.invalid(:relocations) }

  machine = dynamic.image.target.machine()
  var found = List<Relocation>()
  for record in table.records(size / record_size, record_size) {
    (symbol, kind) = symbol_and_kind(record, is_mips: machine is some(:mips))
    if symbol != 0 {
      is_copy = machine is some(known) and known.is_copy(kind, table.layout.word_size)
      found.push(Relocation { symbol, is_copy })
    }
  }

  found
}

fn symbol_and_kind(record: Region, is_mips: Bool) -> (u32, u32) {
  if record.layout.word_size is :bits32 {
    info = record.u32(4)
    return (info >> 8, info & 0xff)
  }

  // 64-bit MIPS has separate fields here, which don't swap places with the byte order.
  if is_mips { return (record.u32(8), record.u8(15)) }

  info = record.word(8)
  (u32(info >> 32), u32(info & 0xffff_ffff))
}
