// The outer structure of an ELF file: its header, and the segments that the loader maps.
must not panic

import ./codes
import ./machine { Machine }
import ./region { ByteOrder, Damage, Layout, Part, Region, WordSize }
import ./sections { Section }

pub const magic: List<u8> = [0x7f, 'E', 'L', 'F']

// What a file was built for. A program can only load libraries that have the same target.
pub data Target { layout: Layout, machine_code: u16 }

pub fn Target.machine(self) -> Machine? { Machine.from_code(@machine_code) }

pub fn Target.describe(self) -> Text {
  machine: Text = if @machine() is some(known) { known.title } else { "machine {@machine_code}" }
  "{@layout.word_size.bits}-bit {@layout.order.name}-endian {machine}"
}

pub data Segment { address: u64, contents: Region }

// `dynamic` is none in a statically linked program, and in a separate file of debugging symbols.
pub data Image {
  target: Target,
  segments: List<Segment>,
  dynamic: Region?,
  sections: List<Section>,
}

// Returns what the loader would find from `address` to the end of its segment.
pub fn Image.at_address(self, address: u64, part: Part) -> Region {
  locate(@segments, address, part)
}

// Where segments overlap, the last one that's mapped wins.
fn locate(segments: [Segment], address: u64, part: Part) -> Region {
  for segment in reverse segments {
    if address >= segment.address and address - segment.address < segment.contents.bytes.size {
      return segment.contents.rest(address - segment.address, part)
    }
  }

  fail Damage.out_of_bounds(part)
}

// How many bytes `identify` needs.
pub const identity_size = 18

// Returns the bytes in their own layout, if they begin as a program or a shared library does.
pub fn identify(bytes: [u8]) -> Region {
  file = Region { bytes, layout: read_layout(bytes), part: :header }
  file_type = file.u16(16)
  if file_type != codes.et_exec and file_type != codes.et_dyn { fail Damage.not_linked }
  file
}

// Returns true if the bytes begin as a file that isn't ELF, an object file or a core file does. One
// with a damaged header may be a program, so it isn't among them.
pub fn is_another_kind(start: [u8]) -> Bool {
  // Nothing that the reader could accept is taken for another kind, and nor is a header cut short.
  claim if result { identify(start) fails _ }
  claim if result and start.starts_with(magic) { start.size >= identity_size }

  layout = read_layout(start) catch damage { return damage is :not_elf }
  file_type = Region { bytes: start, layout, part: :header }.u16(16) catch _ { return false }
  file_type == codes.et_rel or file_type == codes.et_core
}

pub fn read(bytes: [u8]) -> Image {
  claim if succeeds {
    every segment in result.segments { region.lies_in(segment.contents, bytes) }
  }

  file = identify(bytes)
  layout = file.layout
  var segments = List<Segment>(), dynamic_extent: (u64, u64)? = none
  for header in segment_headers(file) {
    kind = header.u32(0)
    offset = header.word(layout.pick(4, 8))
    address = header.word(layout.pick(8, 16))
    size = header.word(layout.pick(16, 32))
    if kind == codes.pt_load and size > 0 {
      segments.push(Segment { address, contents: file.slice(offset, size, :segment) })
    } else if kind == codes.pt_dynamic and size > 0 {
      if dynamic_extent is not none { fail Damage.invalid(:segment_headers) }
      dynamic_extent = (address, size)
    }
  }

  dynamic: Region? = if dynamic_extent is some((address, size)) {
    locate(segments, address, :dynamic).slice(0, size, :dynamic)
  } else {
    none
  }

  target = Target { layout, machine_code: file.u16(18) }
  Image { target, segments, dynamic, sections: sections.read(file) }
}

fn segment_headers(file: Region) -> List<Region> {
  layout = file.layout
  offset = file.word(layout.pick(28, 32))
  header_size = layout.pick(32, 56)
  count = file.u16(layout.pick(44, 56))
  if count == 0 or file.u16(layout.pick(42, 54)) != header_size {
    fail Damage.invalid(:segment_headers)
  }

  file.rest(offset, :segment_headers).records(count, header_size)
}

fn read_layout(bytes: [u8]) -> Layout {
  if not bytes.starts_with(magic) { fail Damage.not_elf }
  [_, _, _, _, class, encoding, version, ..] = bytes else fail Damage.out_of_bounds(:header)
  if class is not 1 | 2 or encoding is not 1 | 2 or version != 1 { fail Damage.invalid(:header) }

  Layout {
    word_size: if class == 1 { WordSize.bits32 } else { WordSize.bits64 },
    order: if encoding == 1 { ByteOrder.little } else { ByteOrder.big },
  }
}
