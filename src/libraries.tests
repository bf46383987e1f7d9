import ./helpers { file, library }

test "a library has a dynamic section, and a soname or .so in its own name" {
  nameless = file("", soname: none)
  expect is_library("bin/tool", file(""))
  expect is_library(each("a.so", "lib/a.so.1", "lib/.so", "a.sock"), nameless)
  expect not is_library(each("tool", "a.so/tool", "lib/also"), nameless)
  expect not is_library("a.so.debug", Binary { ..nameless, is_dynamic: false })
}

fn partner(before: Str, candidates: Str) -> Size? {
  find_partner(library(before), candidates.words().map(word => library(word)))
}

test "the same soname comes before the same stem, and that before the same path" {
  expect partner("p=x.so.1", "p=y.so.1 q=x.so.2 !r=x.so.1") == 2
  expect partner("p=x.so.1", "p=y.so.1 !q=x.so.2") == 1
  expect partner("p=x.so.1", "q=y.so.1 !p=y.so.1") == 1
  expect partner("p=x.so.1", each("q=y.so.1", "")) is none
}

test "a stem ends at the first .so, and a soname without one has none" {
  expect partner("p=x.so.1.so.2", each("q=x.so", "q=x.so.3", "q=x.sole")) == 0
  expect partner("p=x.so.1", each("q=x", "q=x-2.so.1", "q=xx.so.1")) is none
  expect partner("p=x.1", "q=x.2 r=x.1") == 1
  expect partner("p=x.1", "q=x.2 r=x.1.so") is none
}

test "a missing soname matches nothing" {
  expect partner("a/x.so=", "b/x.so= c=x.so") is none
  expect partner("p=x.so", "x.so=") is none
  expect partner("a/x.so=", "b/x.so= a/x.so=y.so") == 1
}

test "among several, the same target wins, then the same path, then the first" {
  soname = each("x.so.1", "x.so.2")
  expect partner("p=x.so.1", "!p={soname} q={soname} r={soname}") == 1
  expect partner("p=x.so.1", "o={soname} p={soname}") == 1
  expect partner("p=x.so.1", "!o={soname} !p={soname}") == 1
  expect partner("p=x.so.1", "!q={soname} !r={soname}") == 0
}
