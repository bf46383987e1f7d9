// Finds which of many libraries have a key, such as a name, without asking each one.

pub type LibraryIndex<K: Key + Copy> { pub readonly count: Size, positions: Map<K, List<Size>> }
  claim every key: K {
    every at in @find(key) { at < @count }
  }

// `groups` has the keys of each library.
pub fn LibraryIndex.new(groups: [List<K>]) -> LibraryIndex<K> {
  claim result.count == groups.size
  claim every key: K {
    every at in result.find(key) { at < groups.size and groups[at].has(key) }
  }

  claim every at, keys in groups {
    every key in keys { result.find(key).has(at) }
  }

  var positions = Map<K, List<Size>>()
  for at, keys in groups {
    for key in keys { positions.get_or_insert(key, []).push(at) }
  }

  LibraryIndex { count: groups.size, positions }
}

pub fn LibraryIndex.find(self, key: K) -> [Size] {
  from self
  claim every at in result { at < @count }

  if @positions.get(key) is some(found) { found } else { [] }
}

// Returns, for each library, the items that have one of its keys.
pub fn LibraryIndex.deal<K, T: Copy + Equal>(
  self,
  items: [T],
  key_of: fn(T) -> K,
) -> List<List<T>> {
  from items
  claim result.size == @count
  claim every hand in result {
    every item in hand { items.has(item) }
  }

  claim every item in items {
    every at in @find(key_of(item)) { result[at].has(item) }
  }

  var hands = List.filled(@count, List<T>())
  for item in items {
    for at in @find(key_of(item)) { hands[at].push(item) }
  }

  hands
}
