import ./helpers { defining, file, name }

// The program needs V1 from `needed`, and C1 from libc.so.6.
fn lost_versions(
  before: Str,
  after: Str,
  soname: Str? = "libx.so.1",
  old_path: Str = "old/plugin.so",
  needed: Str = "libx.so.1",
) -> Text {
  old_build = defining(file("", soname), before)
  new_build = defining(file("", soname), after)
  needed_versions = [
    Need { library: name(needed), versions: [name("V1")] },
    Need { library: name("libc.so.6"), versions: [name("C1")] },
  ]

  VersionRisks.new(old_build, new_build, old_path)
    .lost_by(Binary { ..file(""), needed_versions })
    .map(version => version.bytes.utf8_lossy())
    .join(" ")
}

test "a program loses a version that it needs from this library, though no symbol has it" {
  expect lost_versions("V1 V2 C1", each("V2", "")) == "V1"
  expect lost_versions("V1 V2", each("V1", "*V1")) == ""
  expect lost_versions("V2", each("V2", "")) == ""
  expect lost_versions("V1", "", soname: none) == "V1"
}

test "a library that gains its first versions has to have those that are needed from it" {
  expect lost_versions("", "V2") == "V1"
  expect lost_versions("", each("", "V1")) == ""
  expect lost_versions("", "V2", soname: none) == ""
}

test "with no soname, that goes by the last parts of its path and of the one that's needed" {
  old_path = each("x.so", "old/lib/x.so")
  expect lost_versions("", "V2", none, old_path, needed: each("x.so", "./x.so", "/a/b/x.so"))
    == "V1"
  expect lost_versions("", "V2", none, old_path, needed: each("libx.so", "x.so.1", "x.so/y")) == ""
  expect lost_versions("", each("", "V1"), none, old_path, needed: "x.so") == ""
  expect lost_versions("V2", "V2 V3", none, old_path, needed: "x.so") == ""
  expect lost_versions("", "V2", "y.so", old_path, needed: "x.so") == ""
}
