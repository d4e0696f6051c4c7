// What exact copies cost.

import nearcopy { FileSystem, Options }
import random
import /demo/prose

fn blocks_of_copy(edit fs: FileSystem, name: Str, text: [u8]) -> Size {
  fs.write(name, text)
  fs.info(name).blocks
}

test "each copy of a chapter with a repetitive ending takes one block, on a loaded disk too" {
  set_time_limit(120s)
  (line, count) = each(
    ("All work and no play makes Jack a dull boy.\n", 5000),
    ("{"_".repeat(72)}\n", 500),
    ("\0", 1_000_000),
  )
  var rng = random.new(1), fs = FileSystem.new(Options { block_count: 2000 })
  chapter = prose.chapter(edit rng, 40_000)
  text = concat([chapter, line.repeat(count)])
  fs.write("chapter", chapter)
  fs.write("orig", text)
  for n in 0..1000 {
    if n == 500 { fs = FileSystem.load(fs.image()) }
    expect blocks_of_copy(edit fs, "copy {n}", text) == 1
  }
}

test "each copy of an edited table takes one block" {
  set_time_limit(120s)
  var rng = random.new(each(1..=10)), fs = FileSystem.new()
  members = List
    .filled_by(50_000, n => "\{\"id\": {n}, \"name\": \"member {n}\", \"active\": true}\n")
    .join("")
  revised = prose.revised(edit rng, members, 20)
  fs.write("members", members)
  fs.write("revised", revised)
  for n in 0..20 { expect blocks_of_copy(edit fs, "copy {n}", revised) == 1 }
}
