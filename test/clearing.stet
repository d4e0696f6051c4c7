// Checks that old whole copies can be cleared out quickly from under the new ones that borrow from
// them, whichever go first.

import nearcopy { FileSystem, MaxDepth, Options }
import random
import /demo/prose
import ./helpers { best_of, verify }

const count = 3000
const most_slowdown = 3

data TooSlow { cases: List<Text> }
data TooLarge { blocks: Size }

// With `revised`, each file has a few edits of its own. With `drifting`, each old one is made from
// the last. With `excerpts`, the new ones are different halves of the text.
type Copies = exact | revised | drifting | excerpts

// Returns the disk, and the texts of its new files.
fn Copies.disk(self, max_depth: MaxDepth) -> (FileSystem, List<List<u8>>) {
  var rng = random.new(1), fs = FileSystem.new(Options { max_depth: 0 })
  var text = prose.chapter(edit rng, 40_000)
  for n in 0..count {
    if self is :drifting { text = prose.revised(edit rng, text, 1) }
    fs.write("old {n}", prose.revised(edit rng, text, if self is :revised { 5 } else { 0 }))
  }

  fs.set_max_depth(max_depth)
  texts = List.filled_by(count, n => match self {
    :exact => copy text
    :revised | :drifting => prose.revised(edit rng, text, 5)
    :excerpts => copy text[n * 6..][..20_000]
  })

  for n, new_text in texts { fs.write("new {n}", new_text) }
  (fs, texts)
}

// Returns the time that the deletes took, or gives up once that's far over `limit`.
fn clear(take fs: FileSystem, texts: [List<u8>], numbers: [Int], limit: Duration) -> Duration {
  start = Clock.monotonic()
  for n in numbers {
    fs.delete("old {n}")
    if Clock.monotonic() - start > limit * 10 { return limit * 10 }
  }

  taken = Clock.monotonic() - start

  // One whole text is enough, but it takes a few halves to cover the others.
  whole_blocks = if texts[0].size > 20_000 { 9 } else { 20 }
  if fs.used_blocks() > count + whole_blocks { fail TooLarge { blocks: fs.used_blocks() } }
  for n, text in texts { verify(fs, "new {n}", text) }
  taken
}

fn main() {
  var too_slow = List<Text>()
  numbers = List.filled_by(count, n => n)
  for copies in Copies.all {
    for max_depth in [1, 3] {
      start = Clock.monotonic()
      (fs, texts) = copies.disk(max_depth)
      filling = Clock.monotonic() - start
      oldest_first = best_of(5, () => clear(fs, texts, numbers, 1h))

      // The best base for a drifting copy is always the newest that's left, and excerpts can't all
      // follow one of their own. So those have more to do, and are held against filling the disk.
      usual = if copies is :exact | :revised { oldest_first } else { max(oldest_first, filling) }
      limit = usual * most_slowdown
      newest_first = best_of(5, () => clear(fs, texts, numbers.reversed(), limit))
      title = "{copies.name}, at depth {max_depth}"
      Console.print(
        "{title.pad_end(24)}{oldest_first.ms()} ms oldest first, {newest_first.ms()} ms newest first"
      )
      if newest_first > limit { too_slow.push(title) }
    }
  }

  if not too_slow.is_empty() { fail TooSlow { cases: too_slow } }
}
