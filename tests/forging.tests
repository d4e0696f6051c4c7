// Images with correct checksums that no disk made. They're written from FORMAT.md, with none of the
// package's own code.

import crc
import nearcopy { FileSystem, Shortage }
import random { Rng }

data Row { end: Int, new_end: Int, from: Int }

// Without a base, `new_bytes` is the whole text.
data File {
  name: Text,
  size: Int,
  new_bytes: List<u8> = [],
  base: Int? = none,
  rows: List<Row> = [],
  width: Int = 1,
  revision: Int = 1,
}

data Forgery {
  files: List<File>,
  block_size: Int = 16,
  capacity: Int = 100,
  max_depth: Int = 3,
  last_revision: Int = 1,
}

fn numbers(values: [Int]) -> List<u8> { values.flat_map(value => u64(value).le_bytes().list()) }

fn string(bytes: [u8]) -> List<u8> { numbers([bytes.size]) + bytes }

fn File.bytes(self) -> List<u8> {
  form = if @base is some(base) { numbers([@width, @rows.size, base]) } else { numbers([0]) }
  var cells = List<u8>()
  for row in @rows {
    for cell in [row.end, row.new_end, row.from] { cells.extend(numbers([cell])[..@width]) }
  }

  concat([string(@name), numbers([@revision, @size]), form, string(cells + @new_bytes)])
}

fn Forgery.bytes(self) -> List<u8> {
  body = numbers([@block_size, @capacity, @max_depth, @last_revision, @files.size])
    + @files.flat_map(file => file.bytes())
  sealed(concat(["nearcopy", numbers([1, body.size + 28]), body]))
}

fn sealed(bytes: [u8]) -> List<u8> { concat([bytes, crc.crc32c(0, bytes).le_bytes()]) }

const text = "The quick brown fox jumps over the lazy dog."

fn whole(name: Str) -> File { File { name, size: text.size, new_bytes: copy text.bytes } }

fn borrowing(name: Str, base: Int, size: Int = text.size, from: Int = 0) -> File {
  File { name, size, base, rows: [Row { end: size, new_end: 0, from }], width: 2 }
}

// Checks each rule, and again as the files are changed and deleted. The disk needs room to spare.
fn expect_sound(take fs: FileSystem) {
  var texts = Map.of(fs.names(), name => (copy name, fs.read(name)))
  for name in fs.names() {
    expect_holds(fs, texts)
    texts[name] = concat(["Edited. ", texts[name]])
    fs.write(name, texts[name])
    expect_holds(fs, texts)
    fs.delete(name)
    texts.swap_remove(name)
  }

  expect fs.used_blocks() == 0
}

fn expect_holds(fs: FileSystem, texts: Map<Text, List<u8>>) {
  expect fs.used_blocks() == fs.names().sum(name => fs.info(name).blocks)
  expect FileSystem.load(fs.image()).image() == fs.image()
  for name, contents in texts {
    info = fs.info(name)
    expect fs.read(name) == contents and info.size == contents.size
    expect fs.read_range(name, info.size / 2, 9) == contents[info.size / 2..].first_items(9)
    expect info.depth <= fs.max_depth()
    if info.base is some(base) {
      expect info.blocks < info.size.ceil_div(fs.block_size())
      expect info.depth == fs.info(base).depth + 1
    }
  }
}

test "an image that just keeps each rule loads" {
  files: List<File> = [whole("a"), borrowing("b", 0), borrowing("c", 1, 17, text.size - 17)]
  fs = FileSystem.load(Forgery { files, capacity: 5, max_depth: 2 }.bytes())
  expect fs.read("c") == text.last_bytes(17).bytes and fs.used_blocks() == 5
}

test "an image that breaks a rule is bad, whatever the capacity" {
  forgery = each(
    Forgery { files: [borrowing("a", 1), borrowing("b", 0)] },
    Forgery { files: [borrowing("a", 0)], max_depth: 255 },
    Forgery { files: [whole("a"), borrowing("b", 0), borrowing("c", 1)], max_depth: 1 },
    Forgery { files: [whole("a"), borrowing("b", 0, 17, text.size - 16)] },
    Forgery { files: [whole("a"), borrowing("b", 0, 16)] },
    Forgery { files: [whole("a"), whole("a")] },
    Forgery { files: [whole("a"), whole("b"), whole("a")] },
    Forgery { files: [whole("a"), whole("b")], capacity: 5 },
    Forgery { files: [whole("a")], last_revision: 0 },
  )

  expect FileSystem.load(forgery.bytes(), each(none, 0, 1000)) fails :bad_image(_)
}

test "the longest chain loads, and one more link is bad" {
  chain =
    List.filled_by(257, n => if n == 0 { whole("000") } else { borrowing(n.zero_pad(3), n - 1) })
  forgery = Forgery { files: chain, capacity: 1000, max_depth: 255 }
  expect FileSystem.load(forgery.bytes()) fails :bad_image(_)

  fs = FileSystem.load(Forgery { ..forgery, files: chain[..256].list() }.bytes())
  expect fs.info("255").depth == 255 and fs.read("255") == text.bytes
}

test "the longest chain can be given any smaller depth" {
  chain =
    List.filled_by(256, n => if n == 0 { whole("000") } else { borrowing(n.zero_pad(3), n - 1) })
  var fs = FileSystem.load(Forgery { files: chain, capacity: 10_000, max_depth: 255 }.bytes())
  fs.set_max_depth(each(254, 128, 1, 0))
  expect_holds(fs, Map.of(fs.names(), name => (copy name, copy text.bytes)))
  expect fs.names().size == 256
}

test "a forged size is refused before any memory is spent on it" {
  huge = File { ..borrowing("b", 0, 1 << 50), width: 8 }
  expect FileSystem.load(Forgery { files: [whole("a"), huge] }.bytes()) fails :bad_image(_)
  expect FileSystem.load(
    Forgery { files: [whole("a")], block_size: 1 << 56 }.bytes(),
    0,
  ) fails :disk_full(Shortage { needed: 1, block_count: 0 })
}

test "a forged count of saves can't stop a disk from saving, or its image from loading" {
  at_limit = Forgery { files: [File { ..whole("a"), revision: 1 << 56 }], last_revision: 1 << 56 }
  expect FileSystem.load(
    Forgery { ..at_limit, last_revision: Int.max_value() }.bytes()
  ) fails :bad_image(_)

  var fs = FileSystem.load(at_limit.bytes())
  var late = fs.open("a")
  late.append("!")
  fs.write("a", "new")
  expect fs.close(edit late) fails :conflict("a")

  fs = FileSystem.load(fs.image())
  expect fs.read("a") == "new".bytes
  expect fs.close(edit late) fails :conflict("a")
  expect_sound(fs)
}

// Each file but the first borrows anywhere from any earlier one, in pieces that the package itself
// wouldn't choose. Returns the texts too.
fn tangle(edit rng: Rng) -> (Forgery, List<List<u8>>) {
  var files = [whole("9")].list(), texts = [copy text.bytes].list()
  for n in 1..6 {
    base = rng.below(n)

    // The names sort the other way, so that a base comes after its dependents.
    var file = File { name: "{9 - n}", size: 0, base: 5 - base, width: 2 + rng.below(7) }
    var made = List<u8>()

    // After three short ranges, it takes long ones until it saves a block.
    while file.rows.size < 3
        or made.size < 3 * file.width * file.rows.size + file.new_bytes.size + 30 {
      run = rng.bytes(rng.below(3))
      from = rng.below(10)
      size = if file.rows.size < 3 { 1 + rng.below(30) } else { texts[base].size - from }
      made.extend(run + texts[base][from..][..size])
      file.new_bytes.extend(run)
      file.rows.push(Row { end: made.size, new_end: file.new_bytes.size, from })
    }

    files.push(File { ..file, size: made.size })
    texts.push(made)
  }

  forgery = Forgery { files: files.reversed(), block_size: 4, capacity: 1 << 56, max_depth: 5 }
  (forgery, texts.reversed())
}

test "any tables that keep the rules give the texts that the format says" (seed: Int) {
  var rng = random.new(seed)
  (forgery, texts) = tangle(edit rng)
  fs = FileSystem.load(forgery.bytes())
  expect fs.names().map(name => fs.read(name)) == texts and fs.image() == forgery.bytes()
  expect_sound(fs)
}

test "such tables keep their texts under any other depth" (seed: Int, depth: u8) {
  var rng = random.new(seed)
  (forgery, texts) = tangle(edit rng)
  var fs = FileSystem.load(forgery.bytes())
  fs.set_max_depth(Int(depth) % 7)
  expect fs.names().map(name => fs.read(name)) == texts
  expect_sound(fs)
}

test "any byte can be forged, and the image is either bad or a sound disk" {
  ending = File {
    name: "a",
    size: 43,
    new_bytes: copy "Oh!".bytes,
    base: 2,
    rows: [
      Row { end: 20, new_end: 2, from: 1 },
      Row { end: 42, new_end: 2, from: 9 },
      Row { end: 43, new_end: 3, from: 0 },
    ],
  }

  image = Forgery { files: [ending, whole("b"), borrowing("c", 1)] }.bytes()
  expect_sound(FileSystem.load(image))
  for at in 0..image.size - 4 {
    for byte in [0, 1, 2, 3, 128, 255, image[at] +% 1, image[at] -% 1] {
      var changed = copy image[..image.size - 4]
      changed[at] = byte
      forged = sealed(changed)
      fs = FileSystem.load(forged) catch :bad_image(_) { continue }
      expect fs.image() == forged
      expect_sound(FileSystem.load(forged, 1000))
    }
  }
}
