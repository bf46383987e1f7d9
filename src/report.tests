import ./helpers { file }
import ./samples { SampleTarget }

expect escape("/opt/café lib") == "/opt/café lib"
expect escape("a\nb\t\\") == `a\x0ab\x09\x5c`
expect escape([0x1b, 0xff, 0x7f, 0xc2, 0x9b]) == `\x1b\xff\x7f\xc2\x9b`

test "different names never print alike" (first: List<u8>, second: List<u8>) {
  expect (escape(first) == escape(second)) == (first == second)
}

fn printed_by(work: fn()) -> List<Text> {
  earlier = Console.print.calls.size
  work()
  Console.print.calls[earlier..].map(call => copy call.args.t)
}

fn impact_lines(comparison: Comparison, program: Binary) -> List<Text> {
  found = comparison.impact_on(program)
  lines = printed_by(() => impact(comparison, "p", program, found))
  expect found.is_affected() == (lines.size > 0)
  lines
}

test "a program's lines say why it's affected, and why it might not be" {
  before = file("a b")
  after = file("b", soname: "libx.so.2")
  renamed = Comparison.new(before, after)
  expect impact_lines(renamed, file("?b", needed: "libx.so.1"))
    == ["affects  p: needs the old libx.so.1"]
  expect impact_lines(renamed, file("?a"))
    == ["affects  p: uses a, but doesn't list libx.so.1 as needed"]
  expect impact_lines(renamed, Binary { ..file("?a"), target: SampleTarget.be32.target() })
    == ["affects  p: uses a, but is built for another target"]
  expect impact_lines(renamed, file("?b")).is_empty()
}
