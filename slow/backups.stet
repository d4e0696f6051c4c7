// Checks that a file can be saved and backed up over and over, in either order, about as quickly as
// when no file is ever replaced.

import nearcopy { FileSystem, MaxDepth, Options }
import random { Rng }
import xxh
import /demo/prose
import /test/helpers { Damaged }

const most_slowdown = 5

data TooSlow { cases: List<Text> }
data TooLarge { blocks: Size }

type Edit = append | prepend | insert | overwrite | cut

// With `new_names`, each save of the novel is a new file, so nothing ever has to move.
type Order = new_names | backup_first | backup_last

// The novel starts as the continuation of `draft_count` others, so it's that deep in a chain.
data Habit {
  change: Edit,
  rounds: Size = 400,
  max_depth: MaxDepth = 3,
  draft_count: Size = 0,
  has_heading: Bool = false,
}

data Outcome { taken: Duration, blocks: Size }

fn Edit.apply(self, text: [u8], edit rng: Rng) -> List<u8> {
  at = match self {
    :append => text.size
    :prepend => 0
    :insert | :overwrite | :cut => rng.below(text.size - 200)
  }

  added = prose.chapter(edit rng, if self is :cut { 0 } else { 200 })
  removed = if self is :overwrite | :cut { 200 } else { 0 }
  concat([text[..at], added, text[at + removed..]])
}

// Gives up once the writes have taken longer than `limit`.
fn Habit.follow(self, order: Order, limit: Duration = 1h) -> Outcome {
  var rng = random.new(1), fs = FileSystem.new(Options { max_depth: @max_depth })
  var text = prose.chapter(edit rng, 400_000), checksums = List<u64>(), taken = 0s
  for n in 1..=@draft_count { fs.write("draft {n}", text[..n * 130_000]) }
  for n in 0..@rounds {
    text = @change.apply(text, edit rng)
    backup = concat([if @has_heading { "Backup {n}\n" } else { "" }, text])
    start = Clock.monotonic()
    if order is :backup_first { fs.write("backup {n}", backup) }
    fs.write(if order is :new_names { "novel {n}" } else { "novel" }, text)
    if order is not :backup_first { fs.write("backup {n}", backup) }
    taken += Clock.monotonic() - start
    checksums.push(xxh.xxh64(backup))
    if taken > limit { break }
  }

  for n, checksum in checksums {
    if xxh.xxh64(fs.read("backup {n}")) != checksum { fail Damaged { name: "backup {n}" } }
  }

  Console.print("  {order.name.pad_end(16)}{taken.ms()} ms and {fs.used_blocks()} blocks")
  Outcome { taken, blocks: fs.used_blocks() }
}

fn main() {
  var too_slow = List<Text>()
  for habit in [
    Habit { change: :append, rounds: 1000 },
    Habit { change: :insert, rounds: 500 },
    Habit { change: :prepend, has_heading: true },
    Habit { change: :overwrite },
    Habit { change: :cut },
    Habit { change: :insert, draft_count: 2 },
    Habit { change: :append, max_depth: 1 },
  ] {
    Console.print("{habit}")
    limit = habit.follow(:new_names).taken * most_slowdown
    first = habit.follow(:backup_first, limit)
    last = habit.follow(:backup_last, limit)
    if max(first.taken, last.taken) > limit or last.taken > first.taken * most_slowdown {
      too_slow.push("{habit}")
    }

    // A backup of a text that only grows has nothing of its own.
    is_growing = habit.change is :append | :prepend | :insert
    if is_growing and last.blocks > habit.rounds + 400 { fail TooLarge { blocks: last.blocks } }
  }

  if not too_slow.is_empty() { fail TooSlow { cases: too_slow } }
}
