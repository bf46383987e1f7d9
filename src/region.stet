// Reads numbers from a part of an ELF file, in the file's own word size and byte order. Every
// offset and size comes from the file, so each one is checked here.
must not panic

pub table WordSize | bytes: Size | bits: Int {
  bits32           | 4           | 32
  bits64           | 8           | 64
}

pub type ByteOrder = little | big
pub data Layout { word_size: WordSize, order: ByteOrder }

// Chooses between the 32-bit and the 64-bit form of an offset or a size.
pub inline fn Layout.pick(self, narrow: u8, wide: u8) -> u8 {
  if @word_size is :bits32 { narrow } else { wide }
}

pub table Part    | title: Str {
  header          | "the ELF header"
  segment_headers | "the program header table"
  section_headers | "the section header table"
  segment         | "a loaded segment"
  dynamic         | "the dynamic section"
  strings         | "the dynamic string table"
  symbols         | "the dynamic symbol table"
  hash            | "the symbol hash table"
  relocations     | "a relocation table"
  versions        | "a symbol version table"
}

pub type Damage =
  | not_elf
  | not_linked
  | out_of_bounds(Part)
  | invalid(Part)
  | unknown_symbol_count
  | overlapping_names

pub fn Damage.message(self) -> Text {
  match self {
    :not_elf => "not an ELF file"
    :not_linked => "not a program or a shared library"
    :out_of_bounds(part) => "damaged: {part.title} is cut short or out of bounds"
    :invalid(part) => "damaged: {part.title} is invalid"
    :unknown_symbol_count => "damaged: nothing says how many dynamic symbols there are"
    :overlapping_names => "damaged: its names overlap too much"
  }
}

// A string from the file. `at` is its position in the file, and a zero byte follows `bytes` there.
pub data Name { at: Size, bytes: [u8] }

pub spec fn total_size(names: [Name]) -> Int { names.sum(name => name.bytes.size) }

const max_name_bytes_per_file_byte = 16

// How many more bytes of names a file's tables may refer to. Names can overlap, and so add up to
// the square of the file's size. Even finding their ends would take too long, so each reference is
// paid for as it's read.
pub type NameBudget { pub readonly left: Int } where left >= 0

pub fn NameBudget.new(file_size: Size) -> NameBudget {
  NameBudget { left: max_name_bytes_per_file_byte * file_size }
}

pub fn NameBudget.spend(edit self, name: Name) {
  if name.bytes.size > @left { fail Damage.overlapping_names }
  @left -= name.bytes.size
}

// `at` is the position of `bytes` in the file. `part` gets the blame when a read is out of bounds.
pub data Region { bytes: [u8], layout: Layout, part: Part, at: Size = 0 }
  where at + bytes.size <= 1 << 56

// Returns true if the name and its terminator are where it says, in bytes that begin at `start`.
pub spec fn is_stored(name: Name, bytes: [u8], start: Int) -> Bool {
  at = name.at - start
  0 <= at
    and at + name.bytes.size < bytes.size
    and bytes[at..at + name.bytes.size] == name.bytes
    and bytes[at + name.bytes.size] == 0
}

// Returns true if the name is stored in this region.
pub spec fn holds(strings: Region, name: Name) -> Bool {
  is_stored(name, strings.bytes, strings.at)
}

// Returns true if the region's bytes are where it says in the file.
pub spec fn lies_in(region: Region, file: [u8]) -> Bool {
  region.at + region.bytes.size <= file.size
    and file[region.at..region.at + region.bytes.size] == region.bytes
}

pub fn Region.slice(self, offset: u64, size: u64, part: Part) -> Region {
  if offset > @bytes.size or size > u64(@bytes.size) - offset { fail Damage.out_of_bounds(part) }
  start = Int(offset)
  Region { bytes: @bytes[start..start + Int(size)], layout: @layout, part, at: @at + start }
}

// Returns all that follows `offset`, for a table whose size isn't stated.
pub fn Region.rest(self, offset: u64, part: Part) -> Region {
  if offset > @bytes.size { fail Damage.out_of_bounds(part) }
  @slice(offset, u64(@bytes.size) - offset, part)
}

// Splits the start of this region into `count` records.
pub fn Region.records(self, count: u64, record_size: u8) -> List<Region> {
  require record_size > 0

  if count > @bytes.size / record_size { fail Damage.out_of_bounds(@part) }
  var records = List<Region>()
  for index in 0..count {
    records.push(@slice(index * record_size, record_size, @part))
  }

  records
}

pub fn Region.name(self, offset: u64, edit budget: NameBudget) -> Name {
  claim if succeeds {
    holds(self, result) and result.at == @at + offset and not result.bytes.has(0)
  }

  rest = @rest(offset, @part)
  size = rest.bytes.find(0) else fail Damage.out_of_bounds(@part)
  name = Name { at: rest.at, bytes: rest.bytes[..size] }
  budget.spend(name)
  name
}

pub fn Region.u8(self, at: Int) -> u8 { @bytes.get(at) else fail Damage.out_of_bounds(@part) }

pub fn Region.u16(self, at: Int) -> u16 {
  number = if @layout.order is :little { @bytes.le16(at) } else { @bytes.be16(at) }
  number else fail Damage.out_of_bounds(@part)
}

pub fn Region.u32(self, at: Int) -> u32 {
  number = if @layout.order is :little { @bytes.le32(at) } else { @bytes.be32(at) }
  number else fail Damage.out_of_bounds(@part)
}

// Reads an address, an offset or a size, which is as wide as the file's words.
pub fn Region.word(self, at: Int) -> u64 {
  if @layout.word_size is :bits32 { return @u32(at) }
  number = if @layout.order is :little { @bytes.le64(at) } else { @bytes.be64(at) }
  number else fail Damage.out_of_bounds(@part)
}
