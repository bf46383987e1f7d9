fn header(class: u8, encoding: u8, type_and_machine: [u8]) -> List<u8> {
  concat([magic, [class, encoding, 1], [u8(0); 9], type_and_machine, [u8(0); 44]])
}

test "the header gives the target" {
  expect read(header(2, 1, [3, 0, 62, 0])).target.describe() == "64-bit little-endian x86-64"
  expect read(header(1, 2, [0, 2, 0, 20])).target.describe() == "32-bit big-endian PowerPC"
  expect read(header(1, 1, [3, 0, 94, 0])).target.describe() == "32-bit little-endian machine 94"
}

test "other files are refused" {
  expect read("#!/bin/sh\n") fails :not_elf
  expect read(magic) fails :out_of_bounds(:header)
  expect read(header(3, 1, [3, 0, 62, 0])) fails :invalid(:header)
  expect read(header(2, 0, [3, 0, 62, 0])) fails :invalid(:header)
  expect read(header(2, 1, [1, 0, 62, 0])) fails :not_linked
}
