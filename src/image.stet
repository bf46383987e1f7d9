// The outer structure of an ELF file.
must not panic

import ./codes
import ./machine { Machine }
import ./region { ByteOrder, Damage, Layout, Region, WordSize }

pub const magic: List<u8> = [0x7f, 'E', 'L', 'F']

// What a file was built for. A program can only load libraries that have the same target.
pub data Target { layout: Layout, machine_code: u16 }

pub fn Target.machine(self) -> Machine? { Machine.from_code(@machine_code) }

pub fn Target.describe(self) -> Text {
  machine: Text = if @machine() is some(known) { known.title } else { "machine {@machine_code}" }
  "{@layout.word_size.bits}-bit {@layout.order.name}-endian {machine}"
}

pub data Image { target: Target }

pub fn read(bytes: [u8]) -> Image {
  layout = read_layout(bytes)
  file = Region { bytes, layout, part: :header }
  file_type = file.u16(16)
  if file_type != codes.et_exec and file_type != codes.et_dyn { fail Damage.not_linked }

  Image { target: Target { layout, machine_code: file.u16(18) } }
}

fn read_layout(bytes: [u8]) -> Layout {
  if not bytes.starts_with(magic) { fail Damage.not_elf }
  [_, _, _, _, class, encoding, version, ..] = bytes else fail Damage.out_of_bounds(:header)
  if class is not 1 | 2 or encoding is not 1 | 2 or version != 1 { fail Damage.invalid(:header) }

  Layout {
    word_size: if class == 1 { WordSize.bits32 } else { WordSize.bits64 },
    order: if encoding == 1 { ByteOrder.little } else { ByteOrder.big },
  }
}
