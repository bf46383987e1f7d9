import ./builder { Blueprint }
import ./samples { SampleTarget }

fn empty_library(sample: SampleTarget) -> List<u8> { builder.build(sample.target(), Blueprint {}) }

fn with_byte(at: Size, byte: u8) -> List<u8> {
  var bytes = empty_library(:le64)
  bytes[at] = byte
  bytes
}

test "the header gives the target" {
  expect read(empty_library(:le64)).target.describe() == "64-bit little-endian x86-64"
  expect read(empty_library(:be32)).target.describe() == "32-bit big-endian PowerPC"
  expect read(with_byte(18, 94)).target.describe() == "64-bit little-endian machine 94"
}

test "other files are refused" {
  expect read("#!/bin/sh\n") fails :not_elf
  expect read(magic) fails :out_of_bounds(:header)
  expect read(with_byte(4, 3)) fails :invalid(:header)
  expect read(with_byte(5, 0)) fails :invalid(:header)
  expect read(with_byte(16, 1)) fails :not_linked
}

test "bad segment headers are damage" {
  expect read(with_byte(54, 55)) fails :invalid(:segment_headers)        // e_phentsize
  expect read(with_byte(57, 1)) fails :out_of_bounds(:segment_headers)   // e_phnum
  expect read(with_byte(64, 2)) fails :invalid(:segment_headers)         // a second PT_DYNAMIC
  expect read(with_byte(64 + 39, 0xff)) fails :out_of_bounds(:segment)   // p_filesz
  expect read(with_byte(120 + 23, 0xff)) fails :out_of_bounds(:dynamic)  // p_vaddr
}

test "a static program has no dynamic section" { expect read(with_byte(120, 0)).dynamic is none }

test "an empty dynamic segment, as in a file of debugging symbols, counts as none" {
  expect read(with_byte(120 + 32, 0)).dynamic is none
}
