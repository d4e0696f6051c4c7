// Runs the file system beside a Map of plain files, and checks every rule after every step.

import nearcopy { FileSystem, Options }
import random { Rng }
import /demo/prose

const name_count = 8

type Name = Int where 0 <= it < name_count
type Files = Map<Text, List<u8>>

// Each step but a delete writes its first file, with text that's made from the others.
type Step =
  | fresh(Name)
  | revise(Name, Name)
  | extend(Name, Name)
  | excerpt(Name, Name)
  | join(Name, Name, Name)
  | delete(Name)

type Steps = List<Step> where it.size <= 30
type Depth = Int where 0 <= it <= 4

type World { options: Options, fs: FileSystem, model: Files, rng: Rng, refusals: Int = 0 }

fn World.new(options: Options, seed: Int) -> World {
  World { options, fs: FileSystem.new(options), model: Map(), rng: random.new(seed) }
}

// A file that doesn't exist stands for a stock chapter, so that even short runs have near copies.
fn World.text_of(self, name: Name) -> List<u8> {
  if @model.get("{name}") is some(text) { return text.first_items(900).list() }
  var rng = random.new(0)
  prose.chapter(edit rng, 400)
}

fn World.apply(edit self, step: Step) {
  size = @rng.below(300)
  (number, text): (Name, List<u8>?) = match step {
    :fresh(to) => (to, prose.chapter(edit @rng, size))
    :revise(to, from) => (to, prose.revised(edit @rng, copy @text_of(from), size % 4))
    :extend(to, from) => (to, @text_of(from) + prose.chapter(edit @rng, size))
    :excerpt(to, from) => (to, @text_of(from).last_items(size).list())
    :join(to, first, second) => (to, @text_of(first) + @text_of(second))
    :delete(to) => (to, none)
  }

  name = "{number}"
  before = @fs.names().map(other => @fs.info(other))
  (if text is some(contents) { @fs.write(name, contents) } else { @fs.delete(name) }) catch e {
    match e {
      :missing(_) => expect text is none and not @model.has(name)
      :disk_full(shortage) => {
        // Storing every file whole would always do, and so would deleting one with no dependents.
        var wanted = copy @model
        wanted[name] = text else []
        expect @options.block_count < shortage.needed
        expect shortage.needed <= wanted.values().sum(file => @whole_blocks(file))
        expect text is not none or before.any(info => info.base == name)
        @refusals += 1
      }
    }

    expect @fs.names().map(other => @fs.info(other)) == before
    return
  }

  if text is some(contents) {
    @model[name] = contents
  } else {
    expect @model.swap_remove(name) is not none
  }
}

fn World.whole_blocks(self, text: [u8]) -> Int { text.chunks(@options.block_size).count() }

fn World.check(edit self) {
  expect @fs.names() == @model.keys().sorted()
  var used = 0
  for name, text in @model {
    expect @fs.read(name) == text
    at = @rng.below(text.size + 1)
    size = @rng.below(100)
    expect @fs.read_range(name, at, size) == text[at..].first_items(size)

    info = @fs.info(name)
    expect @fs.read_cost(name, at, size).links <= info.depth
    used += info.blocks
    expect info.size == text.size and info.depth <= @options.max_depth
    if info.base is some(base) {
      expect info.blocks <= @whole_blocks(text) - 1 and info.depth == @fs.info(base).depth + 1
    } else {
      expect info.blocks == @whole_blocks(text) and info.depth == 0
    }
  }

  expect @fs.used_blocks() == used and used <= @options.block_count
}

// The deepest file has no dependents, so deleting from the bottom up needs no room.
fn World.delete_everything(edit self) {
  while @fs.names().max_by(name => @fs.info(name).depth) is some(name) { @fs.delete(copy name) }
  expect @fs.used_blocks() == 0

  // If a block had been freed twice, a file of the disk's whole size wouldn't read back.
  filler = @rng.bytes(@options.block_count * @options.block_size)
  @fs.write("filler", filler)
  expect @fs.read("filler") == filler
}

test "any steps keep every rule" (steps: Steps, max_depth: Depth, block: u8, room: u16, seed: u8) {
  block_size = Int(block) + 1
  block_count = (500 + Int(room) % 5000) / block_size
  var world = World(Options { block_size, block_count, max_depth }, seed)
  for step in steps {
    world.apply(step)
    world.check()
  }

  world.delete_everything()
}

fn random_step(edit rng: Rng) -> Step {
  a = rng.below(name_count)
  b = rng.below(name_count)
  match rng.below(12) {
    0 => :fresh(a)
    1..=3 => :revise(a, b)
    4..=7 => :extend(a, b)
    8 => :excerpt(a, b)
    9 => :join(a, b, rng.below(name_count))
    else => :delete(a)
  }
}

test "a long run reaches the full depth and a full disk, and keeps every rule" {
  max_depth = each(1, 2, 3)
  var world = World(Options { block_size: 32, block_count: 90, max_depth }, 1)
  var rng = random.new(max_depth), deepest = 0
  for _ in 0..1500 {
    world.apply(random_step(edit rng))
    world.check()
    for name in world.fs.names() { deepest = max(deepest, world.fs.info(name).depth) }
  }

  expect deepest == max_depth and world.refusals > 0
  world.delete_everything()
}
