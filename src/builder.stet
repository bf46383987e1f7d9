// Writes tiny ELF files. They have tables but no code, so they can be read but not run.
import ./codes
import ./image { Target }
import ./region { Layout }
import ./symbols { Binding }

pub data PlannedSymbol {
  name: Text,
  is_defined: Bool = true,
  binding: Binding = :global,
  is_hidden: Bool = false,
}

pub data Blueprint {
  needed: List<Text> = [],
  soname: Text? = none,
  rpath: Text? = none,
  runpath: Text? = none,
  symbols: List<PlannedSymbol> = [],  // Local ones have to come first.
  has_section_headers: Bool = true,
}

// The whole file is one segment, which is loaded here.
const base_address = 0x10000

// Appends numbers in a file's word size and byte order.
type Output { layout: Layout, bytes: List<u8> = [] }

fn Output.u16(edit self, n: Int) {
  if @layout.order is :little { @bytes.put_le16(u16(n)) } else { @bytes.put_be16(u16(n)) }
}

fn Output.u32(edit self, n: Int) {
  if @layout.order is :little { @bytes.put_le32(u32(n)) } else { @bytes.put_be32(u32(n)) }
}

fn Output.word(edit self, n: Int) {
  if @layout.word_size is :bits32 { return @u32(n) }
  if @layout.order is :little { @bytes.put_le64(u64(n)) } else { @bytes.put_be64(u64(n)) }
}

fn Output.align(edit self) { @bytes.grow_to(@bytes.size.round_up(8), 0) }

type StringTable { bytes: List<u8> = [0] }

// Returns the string's offset. As in a real linker's table, a string that's the end of an earlier
// one shares its bytes.
fn StringTable.add(edit self, text: Str) -> Int {
  terminated = concat([text, [u8(0)]])
  if @bytes.find_bytes(terminated) is some(at) { return at }
  @bytes.extend(terminated)
  @bytes.size - terminated.size
}

data Section {
  name: Text,
  kind: Int,
  link: Text = "",  // the name of the section that this one refers to
  info: Int = 0,
  entry_size: Int = 0,
  at: Int = 0,
  size: Int = 0,
}

// A file that's being written.
type Draft {
  file: Output,
  strings: StringTable = StringTable {},
  tags: List<(Int, Int)> = [],
  sections: List<Section> = [],
}

// Returns the section's offset in the file.
fn Draft.add_section(edit self, section: Section, contents: [u8]) -> Int {
  @file.align()
  at = @file.bytes.size
  @sections.push(Section { ..section, at, size: contents.size })
  @file.bytes.extend(contents)
  at
}

// Adds a section, and the tag by which the loader finds it.
fn Draft.add_table(edit self, tag: Int, section: Section, contents: [u8]) {
  at = @add_section(section, contents)
  @tags.push((tag, base_address + at))
}

fn Draft.add_name(edit self, tag: Int, name: Str?) {
  text = name else return
  offset = @strings.add(text)
  @tags.push((tag, offset))
}

pub fn build(target: Target, blueprint: Blueprint) -> List<u8> {
  layout = target.layout
  headers_size = Int(layout.pick(52, 64)) + 2 * layout.pick(32, 56)
  var draft = Draft { file: Output { layout, bytes: List.filled(headers_size, u8(0)) } }
  for name in blueprint.needed { draft.add_name(codes.dt_needed, name) }
  draft.add_name(codes.dt_soname, blueprint.soname)
  draft.add_name(codes.dt_rpath, blueprint.rpath)
  draft.add_name(codes.dt_runpath, blueprint.runpath)
  draft.add_symbols(blueprint.symbols)
  draft.add_hash(blueprint.symbols.size + 1)

  dynamic_at = draft.add_dynamic()
  loaded_size = draft.file.bytes.size
  sections_at = if blueprint.has_section_headers { draft.add_section_headers() } else { 0 }
  section_count = if blueprint.has_section_headers { draft.sections.size + 1 } else { 0 }

  var headers = Output { layout }
  headers.file_header(target, sections_at, section_count)
  headers.segment(codes.pt_load, 0, loaded_size)
  headers.segment(codes.pt_dynamic, dynamic_at, loaded_size - dynamic_at)
  draft.file.bytes[..headers_size].copy_from(headers.bytes)
  draft.file.bytes
}

fn Draft.add_symbols(edit self, planned: [PlannedSymbol]) {
  entry_size = @file.layout.pick(16, 24)
  var table = Output { layout: @file.layout, bytes: List.filled(entry_size, u8(0)) }
  for symbol in planned { table.symbol(symbol, @strings.add(symbol.name)) }

  first_global = 1 + planned.count(symbol => symbol.binding is :local)
  section = Section {
    name: ".dynsym",
    kind: codes.sht_dynsym,
    link: ".dynstr",
    info: first_global,
    entry_size,
  }

  @add_table(codes.dt_symtab, section, table.bytes)
  @tags.push((codes.dt_syment, entry_size))
}

fn Output.symbol(edit self, symbol: PlannedSymbol, name_offset: Int) {
  binding: u8 = match symbol.binding {
    :local => codes.stb_local
    :global => codes.stb_global
    :weak => codes.stb_weak
  }

  // The value and the size are zero, and the word size decides where they go.
  @u32(name_offset)
  if @layout.word_size is :bits32 { @bytes.grow_by(8, 0) }
  @bytes.push(binding << 4)
  @bytes.push(if symbol.is_hidden { codes.stv_hidden } else { codes.stv_default })
  @u16(if symbol.is_defined { codes.shn_abs } else { codes.shn_undef })
  if @layout.word_size is :bits64 { @bytes.grow_by(16, 0) }
}

// There's one bucket, whose chain runs from the last symbol down to the first.
fn Draft.add_hash(edit self, symbol_count: Int) {
  var table = Output { layout: @file.layout }
  for field in [1, symbol_count, symbol_count - 1, 0] { table.u32(field) }
  for index in 1..symbol_count { table.u32(index - 1) }

  section = Section { name: ".hash", kind: codes.sht_hash, link: ".dynsym", entry_size: 4 }
  @add_table(codes.dt_hash, section, table.bytes)
}

// Ends the loaded part of the file with the strings and the dynamic section, whose offset it
// returns.
fn Draft.add_dynamic(edit self) -> Int {
  @add_table(codes.dt_strtab, Section { name: ".dynstr", kind: codes.sht_strtab }, @strings.bytes)
  @tags.extend([(codes.dt_strsz, @strings.bytes.size), (codes.dt_null, 0)])

  var entries = Output { layout: @file.layout }
  for (tag, value) in @tags {
    entries.word(tag)
    entries.word(value)
  }

  entry_size = @file.layout.pick(8, 16)
  section = Section { name: ".dynamic", kind: codes.sht_dynamic, link: ".dynstr", entry_size }
  @add_section(section, entries.bytes)
}

// Returns the offset of the headers. The first is the null section, and the last holds their names.
fn Draft.add_section_headers(edit self) -> Int {
  var names = StringTable {}
  name_offsets =
    (@sections.map(section => section.name) + [".shstrtab"]).map(name => names.add(name))
  _ = @add_section(Section { name: ".shstrtab", kind: codes.sht_strtab }, names.bytes)

  @file.align()
  at = @file.bytes.size
  @file.bytes.grow_by(@file.layout.pick(40, 64), 0)
  for index, section in @sections {
    is_loaded = index < @sections.size - 1
    @file.u32(name_offsets[index])
    @file.u32(section.kind)
    @file.word(if is_loaded { 2 } else { 0 })  // SHF_ALLOC
    @file.word(if is_loaded { base_address + section.at } else { 0 })
    @file.word(section.at)
    @file.word(section.size)
    @file.u32(
      if @sections.find_where(other => other.name == section.link) is some(i) { i + 1 } else { 0 }
    )
    @file.u32(section.info)
    @file.word(8)  // the alignment
    @file.word(section.entry_size)
  }

  at
}

fn Output.file_header(edit self, target: Target, sections_at: Int, section_count: Int) {
  @bytes.extend(image.magic)
  @bytes.extend([@layout.pick(1, 2), if @layout.order is :little { 1 } else { 2 }, 1])
  @bytes.grow_to(16, 0)
  @u16(codes.et_dyn)
  @u16(target.machine_code)
  @u32(1)                      // the format's version
  @word(0)                     // the entry point
  @word(@layout.pick(52, 64))  // The segment headers follow this header.
  @word(sections_at)
  @u32(0)  // flags
  @u16(@layout.pick(52, 64))
  @u16(@layout.pick(32, 56))
  @u16(2)  // the number of segments
  @u16(@layout.pick(40, 64))
  @u16(section_count)
  @u16(if section_count > 0 { section_count - 1 } else { 0 })  // the section with their names
}

fn Output.segment(edit self, kind: Int, at: Int, size: Int) {
  read_and_write = 6
  @u32(kind)
  if @layout.word_size is :bits64 { @u32(read_and_write) }
  for field in [at, base_address + at, base_address + at, size, size] { @word(field) }
  if @layout.word_size is :bits32 { @u32(read_and_write) }
  @word(if kind == codes.pt_load { 0x1000 } else { 8 })  // the alignment
}
