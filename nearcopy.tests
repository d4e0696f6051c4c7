import random
import ./demo/prose
import ./fingerprints

test "a file reads back until it's replaced or deleted" {
  var fs = FileSystem.new(Options { block_size: 4 })
  fs.write("b", "the first draft")
  fs.write("a", "")
  expect fs.read("b") == "the first draft".bytes and fs.read("a").is_empty()
  expect fs.names() == ["a", "b"] and fs.used_blocks() == 4

  fs.write("b", "short")
  expect fs.read("b") == "short".bytes and fs.used_blocks() == 2

  fs.delete("b")
  expect not fs.has("b") and fs.used_blocks() == 0
  expect fs.read("b") fails :missing("b")
  expect fs.delete("b") fails :missing("b")
}

test "names are compared and sorted by their bytes, and there are no folders" {
  var fs = FileSystem.new()
  for name in ["é", "a/b", "a", "B", "A"] { fs.write(name, name) }
  expect fs.names() == ["A", "B", "a", "a/b", "é"]

  fs.delete("a")
  expect fs.read("a/b") == "a/b".bytes and fs.read("A") == "A".bytes
  expect fs.info("a") fails :missing("a")
  expect fs.read_range("a", 0, 1) fails :missing("a")
  expect fs.read_cost("a", 0, 1) fails :missing("a")
}

test "a range stops at the end of the file" {
  var fs = FileSystem.new(Options { block_size: 4 })
  fs.write("a", "0123456789")
  expect fs.read_range("a", 3, 6) == "345678".bytes
  expect fs.read_range("a", 8, 1 << 56) == "89".bytes
  expect fs.read_range("a", each(10, 11, 1 << 56), 5).is_empty()
}

test "a full disk refuses a write, but counts the blocks that the write frees" {
  var fs = FileSystem.new(Options { block_size: 4, block_count: 2 })
  fs.write("a", "12345678")
  expect fs.write("b", "x") fails :disk_full(Shortage { needed: 3, block_count: 2 })
  expect fs.write("a", "123456789") fails :disk_full(_)
  expect fs.names() == ["a"] and fs.read("a") == "12345678".bytes

  fs.write("a", "abcdefgh")
  expect fs.read("a") == "abcdefgh".bytes
}

test "nobody sees a draft until it's closed" {
  var fs = FileSystem.new()
  var draft = fs.create("a")
  draft.append("hello")
  expect fs.open("a") fails :missing("a")
  fs.close(edit draft)

  draft = fs.open("a")
  draft.write_at(0, "j")
  expect fs.read("a") == "hello".bytes
  fs.close(edit draft)
  expect fs.read("a") == "jello".bytes
}

test "of several open drafts, the first edited one to close wins" {
  var fs = FileSystem.new()
  fs.write("a", "text")
  var ann = fs.open("a"), bo = fs.open("a"), reader = fs.open("a")
  ann.append(" by Ann")
  bo.append(" by Bo")
  fs.close(edit bo)
  expect fs.close(edit ann) fails :conflict("a")
  fs.close(edit reader)
  expect fs.read("a") == "text by Bo".bytes

  fs.delete("a")
  fs.close(edit reader)
  expect not fs.has("a")
  fs.close(edit ann)
  expect fs.read("a") == "text by Ann".bytes
}

test "a draft that didn't fit can be closed once there's room" {
  var fs = FileSystem.new(Options { block_size: 4, block_count: 1 })
  fs.write("old", "old")
  var draft = fs.create("new")
  draft.append("new")
  expect fs.close(edit draft) fails :disk_full(_)
  fs.delete("old")
  fs.close(edit draft)
  expect fs.read("new") == "new".bytes
}

test "each problem says what went wrong" {
  shortage = Shortage { needed: 9, block_count: 8 }
  expect "{Problem.missing("a")}" == "there's no file named a"
  expect "{Problem.conflict("a")}" == "a has changed since this draft was opened or last saved"
  expect "{Problem.disk_full(shortage)}" == "the files would need 9 blocks, and block_count is 8"
  expect "{Problem.bad_image("it's too short")}" == "the image can't be loaded: it's too short"
  expect "{PastEnd { at: 5, size: 3 }}" == "can't write at byte 5 of a draft of 3 bytes"
}

fn FileSystem.holders(self, key: u64) -> List<Text> {
  var names = List<Text>()
  @catalog.each_holder(key, none, id => names.push(@name_of[id]))
  names
}

// Every key that a file could be listed under, as a dead end or not.
fn FileSystem.all_keys(self) -> List<u64> {
  samples = @names().flat_map(name => fingerprints.sample(@read(name)))
  samples.flat_map(found => [found.fingerprint, ~found.fingerprint].list())
}

// Twenty chains of two links, whose files all start alike.
fn letters() -> FileSystem {
  var rng = random.new(1), original = FileSystem.new(Options { block_size: 256, max_depth: 2 })
  letterhead = prose.chapter(edit rng, 200)
  for n in 0..20 {
    var text = letterhead + prose.chapter(edit rng, 1800)
    for part in 0..3 {
      original.write("{n} {part}", text)
      text.append(prose.chapter(edit rng, 1000))
    }
  }

  expect original.names().any(name => original.info(name).depth == 2)
  original
}

fn expect_loads_with_same_lists(original: FileSystem) {
  loaded = FileSystem.load(original.image())
  for key in original.all_keys() { expect loaded.holders(key) == original.holders(key) }
}

// A slip here would only cost space, so no claim would catch it.
test "a loaded disk's catalog has the same lists, if no file has moved" {
  expect_loads_with_same_lists(letters())
}

test "a change of depth lists each file just as loading it would" {
  var fs = letters()
  for _ in 0..3 {
    fs.set_max_depth(each(2, 3, 255))
    expect_loads_with_same_lists(fs)
  }
}

test "so does one that moves files, though those then count as the newest" {
  var fs = letters()
  fs.set_max_depth(1)
  loaded = FileSystem.load(fs.image())
  for key in fs.all_keys() {
    expect loaded.holders(key).sorted() == fs.holders(key).sorted()
  }
}
