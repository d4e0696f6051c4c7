test "a draft can be edited anywhere up to its end" {
  var draft = blank("a", none)
  draft.append("one two")
  draft.write_at(0, "ONE")
  draft.write_at(4, "three")
  draft.splice(3, 1, ", ")
  draft.write_at(10, "!?")
  expect draft.contents == "ONE, three!?".bytes

  draft.truncate(11)
  draft.splice(3, 1 << 56, "")
  expect draft.contents == "ONE".bytes
  expect draft.write_at(4, "x") fails PastEnd { at: 4, size: 3 }
}

test "every kind of edit makes a draft worth saving" {
  var draft = of_file("a", copy "text".bytes, Revision { number: 1, checksum: 0 })
  match each(0..4) {
    0 => draft.append("!")
    1 => draft.truncate(1)
    2 => draft.write_at(0, "n")
    else => draft.splice(0, 1, "")
  }

  expect draft.needs_saving
}
