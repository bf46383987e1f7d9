import ./builder { Blueprint }
import ./samples { SampleTarget }

fn empty_library(sample: SampleTarget) -> List<u8> { builder.build(sample.target(), Blueprint {}) }

fn with_byte(at: Size, byte: u8) -> List<u8> {
  var bytes = empty_library(:le64)
  bytes[at] = byte
  bytes
}

test "the header gives the target" {
  expect read(empty_library(:le64)).target.describe() == "64-bit little-endian x86-64"
  expect read(empty_library(:be32)).target.describe() == "32-bit big-endian PowerPC"
  expect read(with_byte(18, 94)).target.describe() == "64-bit little-endian machine 94"
}

test "other files are refused" {
  expect read("#!/bin/sh\n") fails :not_elf
  expect read(magic) fails :out_of_bounds(:header)
  expect read(with_byte(4, 3)) fails :invalid(:header)
  expect read(with_byte(5, 0)) fails :invalid(:header)
  expect read(with_byte(6, 2)) fails :invalid(:header)
  expect read(with_byte(16, 1)) fails :not_linked
}

test "bad segment headers are damage" {
  expect read(with_byte(54, 55)) fails :invalid(:segment_headers)        // e_phentsize
  expect read(with_byte(56, 0)) fails :invalid(:segment_headers)         // e_phnum
  expect read(with_byte(57, 1)) fails :out_of_bounds(:segment_headers)   // e_phnum
  expect read(with_byte(64, 2)) fails :invalid(:segment_headers)         // a second PT_DYNAMIC
  expect read(with_byte(64 + 39, 0xff)) fails :out_of_bounds(:segment)   // p_filesz
  expect read(with_byte(120 + 23, 0xff)) fails :out_of_bounds(:dynamic)  // p_vaddr
}

test "a static program has no dynamic section" { expect read(with_byte(120, 0)).dynamic is none }

test "an empty dynamic segment, as in a file of debugging symbols, counts as none" {
  expect read(with_byte(120 + 32, 0)).dynamic is none
}

test "a segment with no bytes in the file may have any offset" {
  var bytes = with_byte(120, 1)  // PT_DYNAMIC becomes PT_LOAD.
  bytes[120 + 15] = 0xff         // p_offset
  bytes[120 + 32] = 0            // p_filesz
  expect read(bytes).segments.size == 1
}

test "where segments overlap, the last one wins" {
  layout = SampleTarget.le64.target().layout
  segments = [
    Segment { address: 10, contents: Region { bytes: "abcd", layout, part: :segment } },
    Segment { address: 11, contents: Region { bytes: "XY", layout, part: :segment } },
  ]

  expect [u64(10), 11, 12, 13].map(address => locate(segments, address, :strings).bytes[0])
    == "aXYd".bytes
  expect locate(segments, each(9, 14), :strings) fails :out_of_bounds(:strings)
}

test "section headers have to be the right size, and the first may hold their count" {
  expect read(with_byte(58, 63)) fails :invalid(:section_headers)  // e_shentsize

  var bytes = with_byte(60, 0)                                          // e_shnum
  bytes[Int(bytes.le64(40) else panic("no section headers")) + 32] = 6  // the first sh_size
  expect read(bytes).sections.size == 6
}
