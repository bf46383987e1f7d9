// Finds which of many libraries have a name, without asking each one.

pub type NameIndex { pub readonly count: Size, positions: Map<[u8], List<Size>> }
  claim every name: [u8] {
    every at in @find(name) { at < @count }
  }

// `groups` has the names of each library.
pub fn NameIndex.new(groups: [List<[u8]>]) -> NameIndex {
  claim result.count == groups.size
  claim every name: [u8] {
    every at in result.find(name) { at < groups.size and groups[at].has(name) }
  }

  claim every at, names in groups {
    every name in names { result.find(name).has(at) }
  }

  var positions = Map<[u8], List<Size>>()
  for at, names in groups {
    for name in names { positions.get_or_insert(name, []).push(at) }
  }

  NameIndex { count: groups.size, positions }
}

pub fn NameIndex.find(self, name: [u8]) -> [Size] {
  from self

  if @positions.get(name) is some(found) { found } else { [] }
}

// Returns, for each library, the items that have one of its names.
pub fn NameIndex.deal<T: Copy + Equal>(self, items: [T], name_of: fn(T) -> [u8]) -> List<List<T>> {
  from items
  claim result.size == @count
  claim every hand in result {
    every item in hand { items.has(item) }
  }

  claim every item in items {
    every at in @find(name_of(item)) { result[at].has(item) }
  }

  var hands = List.filled(@count, List<T>())
  for item in items {
    for at in @find(name_of(item)) { hands[at].push(item) }
  }

  hands
}
