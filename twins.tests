type Few = Int where 0 <= it < 5
data Change { file: Few, checksum: Bool, base: Few?, is_listed: Bool }

test "it agrees with a plain map of tags" (changes: List<Change>, left_out: Few?) {
  var twins = Twins.new(), model = Map<FileId, Tag>()
  for change in changes {
    tag = Tag { checksum: u64(Int(change.checksum)), base: change.base }
    twins.set(change.file, if change.is_listed { tag } else { none })
    if change.is_listed { model[change.file] = tag } else { model.swap_remove(change.file) }

    wanted = model.filter((file, other) => left_out != file and other.checksum == tag.checksum)
    groups = twins.groups(tag.checksum, left_out)
    expect groups.size == Set.of(wanted.values()).size
    expect groups.sum(group => group.count) == wanted.size
    for group in groups {
      expect group.count == wanted.count((_, other) => other == wanted[group.member])
    }
  }

  for file in 0..5 { twins.set(file, none) }
  expect twins.tags.is_empty() and twins.files.is_empty() and twins.bases.is_empty()
}
