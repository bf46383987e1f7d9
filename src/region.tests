fn region(word_size: WordSize, order: ByteOrder) -> Region {
  Region { bytes: counting, layout: Layout { word_size, order }, part: :header }
}

const counting: List<u8> = [1, 2, 3, 4, 5, 6, 7, 8, 9]

test "numbers are read in the file's word size and byte order" {
  expect region(:bits32, :little).u16(1) == 0x0302
  expect region(:bits32, :big).u16(1) == 0x0203
  expect region(:bits32, :little).word(1) == 0x05040302
  expect region(:bits32, :big).word(1) == 0x02030405
  expect region(:bits64, :little).word(1) == 0x0908070605040302
  expect region(:bits64, :big).word(1) == 0x0203040506070809
}

test "a number that crosses the end is damage" {
  expect region(:bits64, each(ByteOrder.all)).word(2) fails :out_of_bounds(:header)
  expect region(:bits32, :big).u8(9) fails :out_of_bounds(:header)
}
