// Checks that saving a file and then a backup of it is about as quick as the other order, in which
// the backups never borrow from the file that keeps changing.

import nearcopy { FileSystem, Options }
import random { Rng }
import xxh
import /demo/prose

const most_slowdown = 5

data Damaged { name: Text }
data TooSlow { cases: List<Text> }
data TooLarge { blocks: Size }

type Edit = append | insert

data Habit { change: Edit, rounds: Size }

fn Edit.apply(self, text: [u8], edit rng: Rng) -> List<u8> {
  at = match self {
    :append => text.size
    :insert => rng.below(text.size + 1)
  }

  concat([text[..at], prose.chapter(edit rng, 200), text[at..]])
}

// Returns the time that the writes took and the blocks in use, or gives up once it's over `limit`.
fn Habit.follow(self, is_backup_first: Bool, limit: Duration) -> (Duration, Size) {
  var rng = random.new(1), fs = FileSystem.new(), checksums = List<u64>(), taken = 0s
  var text = prose.chapter(edit rng, 400_000)
  for n in 0..@rounds {
    text = @change.apply(text, edit rng)
    start = Clock.monotonic()
    if is_backup_first { fs.write("backup {n}", text) }
    fs.write("novel", text)
    if not is_backup_first { fs.write("backup {n}", text) }
    taken += Clock.monotonic() - start
    checksums.push(xxh.xxh64(text))
    if taken > limit { break }
  }

  for n, checksum in checksums {
    if xxh.xxh64(fs.read("backup {n}")) != checksum { fail Damaged { name: "backup {n}" } }
  }

  (taken, fs.used_blocks())
}

fn main() {
  var too_slow = List<Text>()
  for habit in [Habit { change: :append, rounds: 1000 }, Habit { change: :insert, rounds: 500 }] {
    (before, _) = habit.follow(true, 1h)
    (after, blocks) = habit.follow(false, before * most_slowdown)
    Console.print(
      "{habit}\n  backup first {before.ms()} ms, backup last {after.ms()} ms and {blocks} blocks"
    )
    if after > before * most_slowdown { too_slow.push("{habit}") }
    if blocks > habit.rounds + 400 { fail TooLarge { blocks } }
  }

  if not too_slow.is_empty() { fail TooSlow { cases: too_slow } }
}
