// Checks on large disks that an image is small, that loading it takes no longer than about what
// saving its files did, and that the loaded disk goes on to save about as much space.

import nearcopy { FileSystem, Options }
import random
import /demo/prose
import ./helpers { Damaged, best_of, circle, time_of, verify, versions }

data ImageTooLarge { bytes: Size }
data TooSlow { save: Duration, load: Duration }
data TooLarge { blocks: Size, without_image: Size }

fn save(edit fs: FileSystem, texts: [List<u8>], from: Size, to: Size) {
  for i in from..to { fs.write("file {i}", texts[i]) }
}

fn best_time<E>(work: fn() fails E) -> Duration fails E { best_of(3, () => time_of(work)) }

fn exercise(title: Str, texts: [List<u8>], options: Options = Options {}) {
  var fs = FileSystem.new(options), image = List<u8>()
  saving = best_time(() => {
    var fresh = FileSystem.new(options)
    save(edit fresh, texts, 0, texts.size)
  })

  // A second disk is loaded halfway through, and given the rest of the texts too.
  save(edit fs, texts, 0, texts.size / 2)
  var resumed = FileSystem.load(fs.image())
  save(edit fs, texts, texts.size / 2, texts.size)
  save(edit resumed, texts, texts.size / 2, texts.size)

  making = best_time(() => image = fs.image())
  loading = best_time(() => _ = FileSystem.load(image))
  Console.print("{title}: {texts.sum(text => text.size) / 1_000_000} MB")
  Console.print("  save {saving.ms()} ms, image {making.ms()} ms, load {loading.ms()} ms")
  Console.print("  {fs.used_blocks()} blocks, or {resumed.used_blocks()} if it's loaded halfway")

  loaded = FileSystem.load(image)
  for i, text in texts {
    name = "file {i}"
    verify(loaded, name, text)
    if loaded.info(name) != fs.info(name) { fail Damaged { name } }
  }

  allowed = fs.used_blocks() * fs.block_size() + 200 + fs.names().sum(name => name.size + 100)
  if image.size > allowed { fail ImageTooLarge { bytes: image.size } }
  if resumed.used_blocks() * 100 > fs.used_blocks() * 105 {
    fail TooLarge { blocks: resumed.used_blocks(), without_image: fs.used_blocks() }
  }

  // The other scripts run at the same time, so this leaves room for noise.
  if loading > saving * 2 + 20ms { fail TooSlow { save: saving, load: loading } }
}

fn main() {
  var rng = random.new(1)
  exercise("10,000 versions of 200 chapters", circle(edit rng))
  first = prose.chapter(edit rng, 32_000)
  exercise("1,000 versions, each made from the last", versions(edit rng, first, 1000))
  exercise("2,000 unrelated chapters", List.filled_by(2000, _ => prose.chapter(edit rng, 32_000)))
  exercise("100,000 notes", List.filled_by(100_000, _ => prose.chapter(edit rng, 20)), Options {
    block_size: 32,
  })

  book = prose.chapter(edit rng, 100_000_000)
  exercise("A huge file", [copy book])
  exercise("A huge file and a revision", [copy book, prose.revised(edit rng, book, 10_000)])

  // Reading the last file goes down the whole chain 200 times, and loading it mustn't.
  root = prose.chapter(edit rng, 30_000)
  var chain = versions(edit rng, root, 100)
  chain.push(List.filled(200, chain[99]).join([]))
  exercise("A long chain, and a file that repeats its end", chain, Options {
    block_size: 128,
    max_depth: 255,
  })
}
