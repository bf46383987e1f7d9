// Finds which of many libraries have a name, without asking each one.

pub type NameIndex { positions: Map<[u8], List<Size>> }

// `groups` has the names of each library.
pub fn NameIndex.new(groups: [List<[u8]>]) -> NameIndex {
  claim every name: [u8] {
    every at in result.find(name) { at < groups.size and groups[at].has(name) }
  }

  claim every at, names in groups {
    every name in names { result.find(name).has(at) }
  }

  var positions = Map<[u8], List<Size>>()
  for at, names in groups {
    for name in names { positions.get_or_insert(name, []).push(at) }
  }

  NameIndex { positions }
}

pub fn NameIndex.find(self, name: [u8]) -> [Size] {
  from self

  if @positions.get(name) is some(found) { found } else { [] }
}
