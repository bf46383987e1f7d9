fn name_at(table: [u8], at: Size) -> Name { Name { at, bytes: table[at..].cut(0).0 } }

// The table is written with | for each zero byte.
fn shortened(text: Str, path_at: Size, new_path: Str, others_at: [Size] = []) -> Text {
  table = text.replace("|", "\0")
  patch = plan(table, name_at(table, path_at), new_path, others_at.map(at => name_at(table, at)))
  patch.applied_to(table).utf8_lossy().replace("\0", "|")
}

test "the rest of the old path is erased" {
  expect shortened("|a|/build/lib|b|", 3, "/usr", [0, 1, 13, 14]) == "|a|/usr|||||||b|"
  expect shortened("|/build|", 1, "") == "||||||||"
  expect shortened("|/build|", 1, "/opt/x") == "|/opt/x|"
}

test "a path that doesn't fit, or has a zero byte, is refused" {
  expect shortened("|/build|", 1, "/opt/xy") fails :too_long(6)
  expect shortened("|/build|", 1, "/a\0b") fails :has_zero_byte
}

test "a name that's the end of the path is kept, or else the edit is refused" {
  expect shortened("|/build/lib|", 1, "/usr", [8]) == "|/usr|||lib|"
  expect shortened("|/build/lib|", 1, "/opt/x", [8]) == "|/opt/x|lib|"
  expect shortened("|/build/lib|", 1, "/opt/x/lib", [8]) == "|/opt/x/lib|"
  expect shortened("|/build/lib|", 1, "/opt/xy", [8]) fails :alters(_)
  expect shortened("|/build/lib|", 1, "/build/li", [8]) fails :alters(_)
}

test "a path that's all or the end of another name can't change" {
  expect shortened("|x/build|", 2, "/b", [each(1, 2)]) fails :alters(_)
  expect shortened("|x/build|", 2, "/build", [1, 2]) == "|x/build|"
}

table Letter | byte: u8 {
  a          | 'a'
  b          | 'b'
  end        | 0
}

test "an edit is refused just when writing the new path would alter a name" (
  letters: List<Letter>,
  path_choice: u8,
  new_letters: List<Bool>,
  other_choices: List<u8>,
) {
  table = letters.map(letter => letter.byte) + [0]
  path = name_at(table, Int(path_choice) % table.size)
  others = other_choices.map(choice => name_at(table, Int(choice) % table.size))
  new_path =
    new_letters.first_items(path.bytes.size).map(is_a => if is_a { u8('a') } else { u8('b') })

  // This is the least that any edit has to write.
  least = concat([table[..path.at], new_path, [u8(0)], table[path.at + new_path.size + 1..]])
  if others.any(name => name_at(least, name.at) != name) {
    expect plan(table, path, new_path, others) fails :alters(_)
    return
  }

  edited = plan(table, path, new_path, others).applied_to(table)
  expect name_at(edited, path.at).bytes == new_path
  expect others.all(name => name_at(edited, name.at) == name)
  expect edited[..path.at] == table[..path.at]
  expect edited[path.at + path.bytes.size..] == table[path.at + path.bytes.size..]
}
