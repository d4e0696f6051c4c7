// Looks up the files that have exactly one text, by its checksum. Samples can't be relied on for
// that, since the part of a file that it doesn't borrow may have none.
//
// Twins are grouped by their base. Those of one group are equally deep, however their chain moves,
// so a lookup learns the depths of a thousand copies from one of them.

import ./chains { FileId }

pub data Tag { checksum: u64, base: FileId? }

// `count` twins have the same base as `member`, which is one of them.
pub data Group { member: FileId, count: Size }

pub type Twins {
  tags: Map<FileId, Tag>,
  files: Map<Tag, Set<FileId>>,
  bases: Map<u64, Set<FileId?>>,
}

pub spec fn Twins.lists_below(self, count: Int) -> Bool {
  every _, group in @files {
    every file in group { file < count }
  }
}

pub fn Twins.new() -> Twins { Twins { tags: Map(), files: Map(), bases: Map() } }

pub fn Twins.tag(self, file: FileId) -> Tag? { @tags.get(file) }

// Replaces a file's tag. With none, the file isn't listed.
pub fn Twins.set(edit self, file: FileId, tag: Tag?) {
  claim never panics
  claim every count: Size {
    if file < count and (old self).lists_below(count) { @lists_below(count) }
  }

  if @tags.swap_remove(file) is some(before) { @leave(file, before) }
  after = tag else return
  @tags[file] = after
  @files.get_or_insert(after, Set()).add(file)
  @bases.get_or_insert(after.checksum, Set()).add(after.base)
}

// The groups that have this checksum, without the file `left_out`.
pub fn Twins.groups(self, checksum: u64, left_out: FileId?) -> List<Group> {
  claim never panics
  claim every count: Size {
    if @lists_below(count) {
      every group in result { group.member < count }
    }
  }

  bases = @bases.get(checksum) else return []
  bases.filter_map(base => @group(Tag { checksum, base }, left_out))
}

fn Twins.group(self, tag: Tag, left_out: FileId?) -> Group? {
  files = try @files.get(tag)
  count = files.size - Int(left_out is some(file) and files.has(file))
  for member in files {
    if left_out != member { return Group { member, count } }
  }

  none
}

fn Twins.leave(edit self, file: FileId, tag: Tag) {
  edit files = @files.get(tag) else return
  files.swap_remove(file)
  if not files.is_empty() { return }

  @files.swap_remove(tag)
  edit bases = @bases.get(tag.checksum) else return
  bases.swap_remove(tag.base)
  if bases.is_empty() { @bases.swap_remove(tag.checksum) }
}
