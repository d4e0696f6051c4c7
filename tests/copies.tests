// What exact copies cost.

import nearcopy { FileSystem, Options }
import random { Rng }
import /demo/prose
import ./helpers { chapter, write_in_sittings }

fn blocks_of_copy(edit fs: FileSystem, name: Str, text: [u8]) -> Size {
  fs.write(name, text)
  fs.info(name).blocks
}

test "each copy of a chapter with a repetitive ending takes one block, on a loaded disk too" {
  set_time_limit(120s)
  (line, count) = each(
    ("All work and no play makes Jack a dull boy.\n", 5000),
    ("{"_".repeat(72)}\n", 500),
    ("\0", 1_000_000),
  )
  var fs = FileSystem.new(Options { block_count: 2000 })
  text = concat([chapter(), line.repeat(count)])
  fs.write("chapter", chapter())
  fs.write("orig", text)
  for n in 0..1000 {
    if n == 500 { fs = FileSystem.load(fs.image()) }
    expect blocks_of_copy(edit fs, "copy {n}", text) == 1
  }
}

test "each copy of an edited table takes one block" {
  set_time_limit(120s)
  var rng = random.new(each(1..=10)), fs = FileSystem.new()
  members = List
    .filled_by(50_000, n => "\{\"id\": {n}, \"name\": \"member {n}\", \"active\": true}\n")
    .join("")
  revised = prose.revised(edit rng, members, 20)
  fs.write("members", members)
  fs.write("revised", revised)
  for n in 0..20 { expect blocks_of_copy(edit fs, "copy {n}", revised) == 1 }
}

type Name = Int where 0 <= it < 5
type Depth = Int where 0 <= it <= 4
type Pages = Int where 0 <= it <= 12
type Filler = prose | zeros | ruled_lines | rows

// `add_to` and `revise` write their first file, from the text of their second.
type Step =
  | add_to(Name, Name, Filler, Pages)
  | revise(Name, Name)
  | delete(Name)
  | set_depth(Depth)
  | reload

type History = List<Step> where it.size <= 16

const page_size = 500

fn Filler.text(self, size: Size, edit rng: Rng) -> List<u8> {
  match self {
    :prose => prose.chapter(edit rng, size)
    :zeros => List.filled(size, u8(0))
    :ruled_lines => List.filled_by(size, at => if at % 73 == 72 { '\n' } else { '_' })
    :rows =>
      List.filled_by(size / 25, n => "member {n.zero_pad(4)} is active;\n").join("").into_bytes()
  }
}

fn disk_after(history: History, options: Options, edit rng: Rng) -> FileSystem {
  var fs = FileSystem.new(options)
  var latest = prose.chapter(edit rng, 20 * page_size)
  fs.write("first", latest)
  for step in history {
    match step {
      :add_to(to, from, filler, pages) => {
        if fs.has("{from}") { latest = fs.read("{from}") }
        latest.append(filler.text(pages * page_size, edit rng))
        fs.write("{to}", latest)
      }
      :revise(to, from) => {
        if fs.has("{from}") { latest = fs.read("{from}") }
        latest = prose.revised(edit rng, latest, 10)
        fs.write("{to}", latest)
      }
      :delete(name) => if fs.has("{name}") { fs.delete("{name}") }
      :set_depth(depth) => fs.set_max_depth(depth)
      :reload => fs = FileSystem.load(fs.image())
    }
  }

  fs
}

test "a copy of any file that's short of the greatest depth takes one block" (
  history: History,
  max_depth: Depth,
  seed: u8,
) {
  set_time_limit(120s)
  var rng = random.new(seed)
  var fs = disk_after(history, Options { block_size: 100, max_depth }, edit rng)
  for name in fs.names() {
    depth = fs.info(name).depth
    if depth == fs.max_depth() { continue }
    expect blocks_of_copy(edit fs, "copy of {name}", fs.read(name)) == 1
    expect fs.info("copy of {name}").depth <= depth + 1
  }
}

// A table of one piece takes three bytes here.
test "so does a copy of a text that's too short to be sampled" {
  var fs = FileSystem.new(Options { block_size: 3 })
  text = "abcdefghij".repeat(4)[..each(1..=40)]
  fs.write("first", text)
  expect blocks_of_copy(edit fs, "copy", text) == 1
}

test "with tiny blocks, a copy takes as many as its table of six bytes needs" {
  (block_size, blocks) = each((1, 6), (4, 2), (6, 1))
  var fs = FileSystem.new(Options { block_size })
  text = chapter()[..300]
  fs.write("first", text)
  expect blocks_of_copy(edit fs, "copy", text) == blocks
}

test "copies of a large file at the greatest depth become cheap" {
  set_time_limit(120s)
  var rng = random.new(1), fs = FileSystem.new(Options { block_count: 2000 })
  text = write_in_sittings(edit fs, [300_000, 300_000, 300_000, 20_000], edit rng)
  before = fs.used_blocks()
  for n in 0..1000 { fs.write("copy {n}", text) }
  expect fs.used_blocks() - before <= 1675 and fs.info("copy 999").blocks == 1
}

test "copies stay cheap when a smaller depth leaves their text at the greatest" {
  set_time_limit(120s)
  var rng = random.new(1), fs = FileSystem.new(Options { max_depth: 8 })
  text = write_in_sittings(edit fs, [400_000, 20_000], edit rng)
  for n in 0..1000 { fs.write("copy {n}", text) }
  expect fs.used_blocks() == 1103
  fs.set_max_depth(1)
  expect fs.used_blocks() <= 1412
}

test "many copies of any file take a block each and three times its text, even at a new depth" (
  history: History,
  max_depth: Depth,
  later_depth: Depth,
  seed: u8,
) {
  set_time_limit(120s)
  var rng = random.new(seed)
  var fs = disk_after(history, Options { block_size: 100, max_depth }, edit rng)
  if fs.max_depth() == 0 { fs.set_max_depth(1) }
  deepest = fs.names().max_by(name => fs.info(name).depth) else panic("the first file stays")
  text = fs.read(deepest)
  names = List.filled_by(150, n => "copy {n}")
  most = names.size + 3 * text.size.ceil_div(fs.block_size())

  for name in names { fs.write(name, text) }
  expect names.sum(name => fs.info(name).blocks) <= most
  fs.set_max_depth(max(later_depth, 1))
  expect names.sum(name => fs.info(name).blocks) <= most
}
