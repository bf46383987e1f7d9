expect escape("/opt/café lib") == "/opt/café lib"
expect escape("a\nb\t\\") == `a\x0ab\x09\x5c`
expect escape([0x1b, 0xff, 0x7f, 0xc2, 0x9b]) == `\x1b\xff\x7f\xc2\x9b`

test "different names never print alike" (first: List<u8>, second: List<u8>) {
  expect (escape(first) == escape(second)) == (first == second)
}
