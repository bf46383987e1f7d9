import ./helpers { file }
import ./samples { SampleTarget }

expect escape("/opt/café lib") == "/opt/café lib"
expect escape("a\nb\t\\") == `a\x0ab\x09\x5c`
expect escape([0x1b, 0xff, 0x7f, 0xc2, 0x9b]) == `\x1b\xff\x7f\xc2\x9b`

test "different names never print alike" (first: List<u8>, second: List<u8>) {
  expect (escape(first) == escape(second)) == (first == second)
}

test "a program's lines say why it's affected, and why it might not be" {
  before = file("a b")
  after = file("b", soname: "libx.so.2")
  renamed = Comparison.new(before, after)
  expect effects(renamed, "p", file("?b", needed: "libx.so.1"))
    == ["affects  p: needs the old libx.so.1"]
  expect effects(renamed, "p", file("?a"))
    == ["affects  p: uses a, but doesn't list libx.so.1 as needed"]
  expect effects(renamed, "p", Binary { ..file("?a"), target: SampleTarget.be32.target() })
    == ["affects  p: uses a, but is built for another target"]
  expect effects(renamed, "p", file("?b")).is_empty()
}
