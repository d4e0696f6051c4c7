// An open file. It's a private copy in memory, so nobody sees its edits until it's closed.

// Identifies a save that created a file or gave it different text. A disk never repeats a number,
// so a text that's changed back is a new revision. The checksum tells apart the revisions of
// different disks, such as a disk and its copy, whose numbers may be the same.
pub data Revision { number: Int, checksum: u64 }

pub type Draft {
  pub readonly name: Text,
  pub readonly contents: List<u8>,
  pub readonly needs_saving: Bool,
  // The revision that it was started from or last saved as, or none if there was no such file.
  internal readonly seen: Revision?,
}
  // No edit can be lost by leaving a draft unmarked.
  claim every method {
    @name == old @name and @seen == old @seen and (@needs_saving or identical(self, old self))
  }

// A write would have left a gap between the end of the draft and the new bytes.
pub data PastEnd { at: Size, size: Size }

PastEnd is Shown {
  fn text(self) -> Text { "can't write at byte {@at} of a draft of {@size} bytes" }
}

pub fn blank(name: Str, seen: Revision?) -> Draft {
  Draft { name, contents: [], needs_saving: true, seen }
}

pub fn of_file(name: Str, take contents: List<u8>, seen: Revision) -> Draft {
  Draft { name, contents, needs_saving: false, seen }
}

// This isn't a method, since the package's users can call those.
pub fn mark_saved(edit draft: Draft, revision: Revision) {
  draft.needs_saving = false
  draft.seen = revision
}

// Overwrites the bytes from `at` on, and grows the draft if they run past its end.
pub fn Draft.write_at(edit self, at: Size, bytes: [u8]) fails PastEnd {
  spec before = old @contents

  claim fails == (at > before.size)
  claim if fails { identical(self, old self) } else { @needs_saving }
  claim if succeeds {
    @contents == before[..at] + bytes + before[min(at + bytes.size, before.size)..]
  }

  @splice(at, bytes.size, bytes)
}

// Removes `size` bytes starting at `at`, or fewer if the draft ends first, and puts `bytes` there.
pub fn Draft.splice(edit self, at: Size, size: Size, bytes: [u8]) fails PastEnd {
  spec before = old @contents

  claim fails == (at > before.size)
  claim if fails { identical(self, old self) } else { @needs_saving }
  claim if succeeds {
    @contents == before[..at] + bytes + before[min(at + size, before.size)..]
  }

  if at > @contents.size { fail PastEnd { at, size: @contents.size } }
  end = min(at + size, @contents.size)
  if end - at == bytes.size {
    @contents[at..end].copy_from(bytes)
  } else {
    @contents.replace_range(at, end, copy bytes)
  }

  @needs_saving = true
}

pub fn Draft.append(edit self, bytes: [u8]) {
  claim @contents == old @contents + bytes and @needs_saving

  @contents.extend(bytes)
  @needs_saving = true
}

// Keeps at most the first `size` bytes.
pub fn Draft.truncate(edit self, size: Size) {
  claim @contents == (old @contents).first_items(size) and @needs_saving

  @contents.truncate(size)
  @needs_saving = true
}
