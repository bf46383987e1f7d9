import ./builder { Blueprint }
import ./dynamic
import ./image
import ./samples { SampleTarget }

test "the section headers agree with the dynamic section in each layout" {
  sample = each(SampleTarget.all)
  bytes = builder.build(sample.target(), Blueprint { soname: "liba.so.1" })
  file = image.read(bytes)
  strings = dynamic.read(file)?.strings else panic("no dynamic section")
  expect file.sections.map(section => (Int(section.kind), Int(section.link)))
    == [(0, 0), (11, 3), (5, 1), (3, 0), (6, 3), (3, 0)]
  expect file.sections[3].offset == strings.at and file.sections[3].size == strings.bytes.size
}

test "sections keep their names in the dynamic strings if the two tables share any byte" {
  layout = each(SampleTarget.all).target().layout

  // e_shstrndx is 1, and the dynamic strings are at 100 to 109.
  var header = List.filled(64, u8(0))
  header[layout.pick(50, 62) + if layout.order is :big { 1 } else { 0 }] = 1
  file = Region { bytes: header, layout, part: :header }
  strings = Region { bytes: "0123456789", layout, part: :strings, at: 100 }
  null = Section { kind: 0, offset: 0, size: 200, link: 0 }  // This size is a count of sections.
  for offset in u64(90)..115 {
    names = Section { kind: 3, offset, size: 5, link: 0 }
    expect keep_names_in(strings, [null, names], file) == (96 <= offset <= 109)
  }
}
