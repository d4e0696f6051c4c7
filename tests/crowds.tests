// What becomes of a file's dependents when there are many of them, and so they're carried over to
// their new base without a search.

import nearcopy { FileSystem, Options, Shortage }
import random { Rng }
import /demo/prose
import ./helpers

type Depth = Int where 1 <= it <= 4
type Pick = Int where 0 <= it < 4

// Each of these picks one of the files that have the most dependents.
type Step =
  | revise(Pick)
  | turn_around(Pick)
  | halve(Pick)
  | replace(Pick)
  | delete(Pick)
  | copy_often(Pick)
  | reload

type Steps = List<Step> where it.size <= 8
type Files = Map<Text, List<u8>>

fn dependent_count(fs: FileSystem, name: Str) -> Int {
  fs.names().count(other => fs.info(other).base == name)
}

fn busy_file(fs: FileSystem, pick: Pick) -> Text {
  var counts = Map.of(fs.names(), name => (name, 0))
  for name in fs.names() {
    if fs.info(name).base is some(base) { counts.increment(base) }
  }

  fs.names().sorted_by(name => -counts[name])[pick / 3]
}

fn save(edit fs: FileSystem, edit model: Files, name: Str, text: [u8]) {
  fs.write(name, text)
  model[name] = text
}

// Exact copies, revisions and excerpts.
fn copy_often(edit fs: FileSystem, edit model: Files, text: [u8], edit rng: Rng) {
  for _ in 0..rng.below(120) + 20 {
    from = if rng.below(4) == 0 { rng.below(text.size + 1) } else { 0 }
    edit_count = rng.below(3)
    revision = prose.revised(edit rng, text[from..], edit_count)
    save(edit fs, edit model, "{rng.below(1 << 40)}", revision)
  }
}

test "every file of a crowd reads back and keeps the rules, however it has been moved" (
  steps: Steps,
  max_depth: Depth,
  block: u8,
  seed: u8,
) {
  set_time_limit(120s)
  var rng = random.new(seed), model = Files()
  var fs = FileSystem.new(Options { block_size: Int(block) + 16, max_depth })
  first = prose.chapter(edit rng, 1500)
  copy_often(edit fs, edit model, first, edit rng)
  for step in steps {
    match step {
      :reload => fs = FileSystem.load(fs.image())
      :copy_often(pick) => copy_often(edit fs, edit model, fs.read(busy_file(fs, pick)), edit rng)
      :delete(pick) => {
        name = busy_file(fs, pick)
        fs.delete(name)
        model.swap_remove(name)
      }
      :revise(pick) | :turn_around(pick) | :halve(pick) | :replace(pick) => {
        name = busy_file(fs, pick)
        before = fs.read(name)
        middle = before.size / 2
        save(edit fs, edit model, name, match step {
          :revise(_) => prose.revised(edit rng, before, 2)
          :turn_around(_) => before[middle..] + before[..middle]
          :halve(_) => copy before[middle..]
          else => prose.chapter(edit rng, 1500)
        })
      }
    }

    for name, text in model {
      info = fs.info(name)
      expect fs.read(name) == text and info.depth <= max_depth
      expect info.base is none or info.blocks < text.size.ceil_div(fs.block_size())
    }
  }

  // The catalog has followed the moves too.
  for name, text in model {
    if fs.info(name).depth < max_depth {
      fs.write("copy", text)
      expect fs.info("copy").blocks <= 1
      fs.delete("copy")
    }
  }
}

// Twenty members have each added two blocks of their own to a chapter.
fn continuations() -> FileSystem {
  var rng = random.new(1), fs = FileSystem.new()
  chapter = prose.chapter(edit rng, 40_000)
  fs.write("chapter", chapter)
  for n in 0..20 { fs.write("{n}", chapter + prose.chapter(edit rng, 8000)) }
  fs
}

test "a crowd follows its base's new text, and can still be found by its own" {
  var fs = continuations()
  fs.write("chapter", concat(["A title\n", fs.read("chapter")]))
  expect dependent_count(fs, "chapter") == 20 and fs.used_blocks() == 50

  fs.write("sequel", concat([fs.read("7"), "!"]))
  expect fs.info("sequel").base == "7" and fs.info("sequel").blocks == 1
}

test "a crowd gets smaller when its base takes in its text" {
  var fs = continuations()
  endings = List.filled_by(20, n => fs.read_range("{n}", 40_000, 8000))
  fs.write("chapter", fs.read("chapter") + endings.join([]))
  expect fs.used_blocks() == 49 + 20
}

// At a depth of 1, the chapter can only borrow from the spare if its crowd does too.
test "a base stays high enough for its crowd, unless that doesn't fit" {
  (block_count, base) = each((41, none), (40, some("spare")))
  var rng = random.new(2), fs = FileSystem.new(Options { block_count, max_depth: 0 })
  chapter = prose.chapter(edit rng, 10 * fs.block_size())
  for name in ["chapter", "spare"] { fs.write(name, chapter) }
  fs.set_max_depth(1)
  for n in 0..20 { fs.write("{n}", chapter) }
  expect dependent_count(fs, "chapter") == 20

  fs.write("chapter", concat([chapter, "!"]))
  expect fs.info("chapter").base == base
}

test "a file that's backed up after each save keeps few dependents, and its backups stay small" {
  set_time_limit(120s)
  var rng = random.new(3), fs = FileSystem.new(Options { block_size: 512, max_depth: each(3, 8) })
  var text = prose.chapter(edit rng, 5000)
  for n in 0..2000 {
    text.append(prose.chapter(edit rng, 2))
    fs.write("novel", text)
    fs.write("backup {n}", text)
    if n % 50 == 0 { expect dependent_count(fs, "novel") <= 150 }
  }

  expect fs.used_blocks() == 2000 + text.size.ceil_div(512)
  for n in 0..2000 { expect fs.read("backup {n}") == text[..5002 + 2 * n] }
}

test "a delete whose crowd wouldn't fit changes nothing, and says how many blocks would do" {
  var fs = FileSystem.new(Options { block_count: 30 })
  twice = helpers.chapter().repeat(2)
  fs.write("chapter", helpers.chapter())
  for n in 0..20 { fs.write("{n}", twice) }
  image = fs.image()
  expect fs.used_blocks() == 30
  expect fs.delete("chapter") fails :disk_full(Shortage { needed: 39, block_count: 30 })
  expect fs.image() == image

  var larger = FileSystem.load(image, 39)
  larger.delete("chapter")
  expect larger.used_blocks() == 39
  for n in 0..20 { expect larger.read("{n}") == twice }
}

test "a crowd that outlives its base keeps none of its secrets, and its drafts carry on" {
  var fs = FileSystem.new()
  text = helpers.chapter()
  fs.write("diary", concat(["SECRET ".repeat(1000), text]))
  for n in 0..100 { fs.write("{n}", text) }
  expect fs.used_blocks() == 112

  var draft = fs.open("0")
  draft.append("!")
  fs.delete("diary")
  expect fs.used_blocks() == 109
  expect not fs.image().contains("SECRET") and not fs.image().contains("diary")

  fs.close(edit draft)
  expect fs.read("0") == concat([text, "!"])
  for n in 1..100 { expect fs.read("{n}") == text }
}
