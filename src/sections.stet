// Section headers. The loader ignores them and some files have none, so they only add to what the
// dynamic section says.
must not panic

import ./codes
import ./region { Damage, Region }

// `link` is the index of the section that this one refers to, such as its string table.
pub data Section { kind: u32, offset: u64, size: u64, link: u32 }

pub fn read(file: Region) -> List<Section> {
  layout = file.layout
  offset = file.word(layout.pick(32, 40))
  if offset == 0 { return [] }

  header_size = layout.pick(40, 64)
  if file.u16(layout.pick(46, 58)) != header_size { fail Damage.invalid(:section_headers) }
  headers = file.rest(offset, :section_headers)

  // A count that's too large for the ELF header is in the first section's header.
  var count = u64(file.u16(layout.pick(48, 60)))
  if count == 0 { count = read_section(headers).size }

  headers.records(count, header_size).map(header => read_section(header))
}

fn read_section(header: Region) -> Section {
  layout = header.layout
  Section {
    kind: header.u32(4),
    offset: header.word(layout.pick(16, 24)),
    size: header.word(layout.pick(20, 32)),
    link: header.u32(layout.pick(24, 40)),
  }
}

// The sections that the dynamic section also leads to, and whose names are read that way.
const dynamic_kinds: List<u32> = [
  codes.sht_dynamic,
  codes.sht_dynsym,
  codes.sht_gnu_verdef,
  codes.sht_gnu_verneed,
]

// Returns true if the sections' own names, or those of some other section, are kept in `strings`.
pub fn keep_names_in(strings: Region, all_sections: [Section], file: Region) -> Bool {
  first = all_sections.first() else return false
  stated = file.u16(file.layout.pick(50, 62))
  var links =
    all_sections.filter(section => not dynamic_kinds.has(section.kind)).map(section => section.link)
  links.push(if stated == codes.shn_xindex { first.link } else { stated })
  links.any(
    link => link != 0 and all_sections.get(link) is some(linked) and linked.overlaps(strings)
  )
}

fn Section.overlaps(self, other: Region) -> Bool {
  @offset < other.at + other.bytes.size and other.at < i128(@offset) + @size
}
