// The dynamic section: a list of tags and values, which lead to all the other tables.
must not panic

import ./codes
import ./image { Image }
import ./region { Damage, Name, NameBudget, Part, Region }

pub data Entry { tag: u64, value: u64 }
pub data Dynamic { image: Image, entries: List<Entry>, strings: Region }

// Returns none if the file has no dynamic section.
pub fn read(image: Image) -> Dynamic? {
  claim every file: List<u8> {
    if succeeds
        and result is some(found)
        and every segment in image.segments { region.lies_in(segment.contents, file) } {
      region.lies_in(found.strings, file)
    }
  }

  entries = read_entries(try image.dynamic)
  address = last_value(entries, codes.dt_strtab) else fail Damage.invalid(:dynamic)
  size = last_value(entries, codes.dt_strsz) else fail Damage.invalid(:dynamic)
  Dynamic { image, entries, strings: image.at_address(address, :strings).slice(0, size, :strings) }
}

fn read_entries(section: Region) -> List<Entry> {
  entry_size = section.layout.pick(8, 16)
  var entries = List<Entry>()
  for record in section.records(u64(section.bytes.size / entry_size), entry_size) {
    tag = record.word(0)
    if tag == codes.dt_null { return entries }
    entries.push(Entry { tag, value: record.word(section.layout.pick(4, 8)) })
  }

  fail Damage.out_of_bounds(:dynamic)
}

// If a tag is repeated, the loader goes by the last one.
fn last_value(entries: [Entry], tag: u64) -> u64? {
  entries.last_where(entry => entry.tag == tag)?.value
}

pub fn Dynamic.value(self, tag: u64) -> u64? { last_value(@entries, tag) }

// Returns the table whose address the tag gives, and the rest of its segment.
pub fn Dynamic.table(self, tag: u64, part: Part) -> Region? {
  @image.at_address(try @value(tag), part)
}

// Returns the string of each entry that has this tag.
pub fn Dynamic.names(self, tag: u64, edit budget: NameBudget) -> List<Name> {
  claim if succeeds {
    every name in result { region.holds(@strings, name) }
  }

  claim if succeeds { budget.left + region.total_size(result) == old budget.left }

  var names = List<Name>()
  for entry in @entries {
    if entry.tag == tag { names.push(@strings.name(entry.value, edit budget)) }
  }

  names
}
