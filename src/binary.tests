import ./builder { Blueprint }
import ./samples { SampleTarget }

test "library names and search paths are read, with or without section headers" {
  blueprint = Blueprint {
    needed: ["libzz.so", "z.so"],
    soname: "liba.so.1",
    rpath: "/a:/b",
    runpath: "/b",
    has_section_headers: each(true, false),
  }

  bytes = builder.build(each(SampleTarget.all).target(), blueprint)
  found = read(bytes)
  expect found.soname?.bytes == "liba.so.1".bytes
  expect found.needed.map(name => name.bytes.utf8_lossy()) == blueprint.needed
  expect found.search_paths.map(path => "{path.kind.name} {path.name.bytes.utf8_lossy()}")
    == ["rpath /a:/b", "runpath /b"]
  for name in found.needed {
    expect bytes[name.at..].starts_with(concat([name.bytes, [u8(0)]]))
  }
}

test "a file that's cut short anywhere is refused" {
  blueprint = Blueprint { soname: "liba.so.1", has_section_headers: each(true, false) }
  bytes = builder.build(each(SampleTarget.all).target(), blueprint)
  for size in 0..bytes.size { expect read(bytes[..size]) fails _ }
}

test "a name that runs off the end of the string table is damage" {
  var bytes = builder.build(SampleTarget.le64.target(), Blueprint { soname: "liba.so.1" })
  at = bytes.find_bytes("liba.so.1") else panic("no soname")
  bytes[at + 9] = 'x'
  expect read(bytes) fails :out_of_bounds(:strings)
}
