// Saving the text that a file already has.

import nearcopy { FileSystem, Info, Options }
import random
import /demo/prose

fn infos(fs: FileSystem) -> List<Info> { fs.names().map(name => fs.info(name)) }

test "a story can be saved again on a full disk, and no file moves" {
  var rng = random.new(1), fs = FileSystem.new(Options { block_count: 26, max_depth: 2 })
  opening = prose.chapter(edit rng, 18_000)
  ending = prose.chapter(edit rng, 18_000)
  other = prose.chapter(edit rng, 40_000)
  for name in ["story", "copy1", "copy2"] { fs.write(name, opening + ending) }
  fs.write("other", other)
  fs.write("merged", other + ending)
  before = infos(fs)
  expect fs.used_blocks() == 26

  fs.write("story", opening + ending)
  expect fs.used_blocks() == 26 and infos(fs) == before

  var draft = fs.open("story")
  draft.append("")
  fs.close(edit draft)
  expect fs.used_blocks() == 26 and infos(fs) == before
}
