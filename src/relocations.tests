import ./region { ByteOrder, Layout, WordSize }

fn decode(bytes: [u8], word_size: WordSize, order: ByteOrder, is_mips: Bool = false) -> (u32, u32) {
  record = concat([List.filled(word_size.bytes, u8(0)), bytes])
  symbol_and_kind(
    Region { bytes: record, layout: Layout { word_size, order }, part: :relocations },
    is_mips,
  )
}

test "a relocation's symbol and kind are found in each layout" {
  expect decode([5, 2, 1, 0], :bits32, :little) == (0x102, 5)
  expect decode([0, 1, 2, 19], :bits32, :big) == (0x102, 19)
  expect decode([0, 4, 0, 0, 2, 1, 0, 0], :bits64, :little) == (0x102, 1024)
  expect decode([0, 0, 1, 2, 0, 0, 0, 19], :bits64, :big) == (0x102, 19)
  expect decode([2, 1, 0, 0, 0, 0, 0, 126], :bits64, :little, is_mips: true) == (0x102, 126)
}
