// Runs the file system beside a Map of plain files, and checks every rule after every step.

import nearcopy { Draft, FileSystem, Options, PastEnd }
import random { Rng }
import /demo/prose

const name_count = 8

type Name = Int where 0 <= it < name_count
type Files = Map<Text, List<u8>>

// Several people have a draft open at once, sometimes of the same file.
type Writer = ann | bo | cy
type Edit = append | write_at | splice | truncate

// Each of the first six writes its first file, with text that's made from the files that it names.
type Step =
  | fresh(Name)
  | save_again(Name)
  | revise(Name, Name)
  | extend(Name, Name)
  | excerpt(Name, Name)
  | join(Name, Name, Name)
  | delete(Name)
  | create(Writer, Name)
  | open(Writer, Name)
  | change(Writer, Edit, Name)
  | close(Writer)
  | reload
  | set_depth(Depth)

type Steps = List<Step> where it.size <= 30
type Depth = Int where 0 <= it <= 4

// A real draft, and what it should have in it. It's behind once its file has been created or given
// different text since it saw it.
type Desk { draft: Draft, name: Text, text: List<u8>, needs_saving: Bool, is_behind: Bool = false }

// `scale` multiplies the size of every text.
type World {
  options: Options,
  scale: Size,
  fs: FileSystem,
  model: Files,
  desks: List<Desk>,
  rng: Rng,
  refusals: Int = 0,
  conflicts: Int = 0,
  // These two count what changes of depth have done.
  moves: Int = 0,
  depth_refusals: Int = 0,
}

fn World.new(options: Options, seed: Int, scale: Size = 1) -> World {
  fs = FileSystem.new(options)
  desks = List.filled_by(Writer.all.size, n => blank_desk(fs, "{n}"))
  World { options, scale, fs, model: Map(), desks, rng: random.new(seed) }
}

fn blank_desk(fs: FileSystem, name: Str) -> Desk {
  Desk { draft: fs.create(name), name, text: [], needs_saving: true }
}

// A file that doesn't exist stands for a stock chapter, so that even short runs have near copies.
fn World.text_of(self, name: Name) -> List<u8> {
  if @model.get("{name}") is some(text) { return text.first_items(900 * @scale).list() }
  var rng = random.new(0)
  prose.chapter(edit rng, 400 * @scale)
}

fn World.apply(edit self, step: Step) {
  size = @rng.below(300 * @scale)
  match step {
    :fresh(to) => @write(to, prose.chapter(edit @rng, size))
    :save_again(to) => @write(to, copy (@model.get("{to}") else return))
    :revise(to, from) =>
      @write(to, prose.revised(edit @rng, copy @text_of(from), size % (4 * @scale)))
    :extend(to, from) => @write(to, @text_of(from) + prose.chapter(edit @rng, size))
    :excerpt(to, from) => @write(to, @text_of(from).last_items(size).list())
    :join(to, first, second) => @write(to, @text_of(first) + @text_of(second))
    :delete(name) => @attempt("{name}", none, (edit fs) => fs.delete("{name}"))
    :create(writer, name) => @desks[Int(writer)] = blank_desk(@fs, "{name}")
    :open(writer, name) => @open(writer, "{name}")
    :change(writer, kind, from) => {
      passage = @text_of(from).last_items(2 * size).list()
      @desks[Int(writer)].change(kind, passage, edit @rng)
    }
    :close(writer) => @close(writer)
    :reload => @reload()
    :set_depth(max_depth) => @set_depth(max_depth)
  }
}

// The model and the drafts stay as they are here too, and so does each file that's within the
// depth.
fn World.set_depth(edit self, max_depth: Depth) {
  image = @fs.image()
  before = @infos()
  @fs.set_max_depth(max_depth) catch :disk_full(shortage) {
    expect before.any(info => info.depth > max_depth)

    // Storing the deeper files whole would always do.
    most = before.sum(info => if info.depth > max_depth {
      info.size.ceil_div(@options.block_size)
    } else {
      info.blocks
    })

    expect @options.block_count < shortage.needed and shortage.needed <= most
    expect @fs.image() == image
    @depth_refusals += 1
    return
  }

  if max_depth == @options.max_depth { expect @fs.image() == image }
  @options.max_depth = max_depth
  for at, info in @infos() {
    if before[at].depth <= max_depth { expect info == before[at] } else { @moves += 1 }
  }
}

// Carries on with a disk that's loaded from the image. The model and the drafts stay as they are.
fn World.reload(edit self) {
  image = @fs.image()
  names = @model.keys().sum(name => name.size + 100)
  expect image.size <= @fs.used_blocks() * @options.block_size + 200 + names

  before = @infos()
  original = replace(edit @fs, FileSystem.load(image))
  expect @infos() == before and @fs.image() == image

  // These draws leave the steps' own as they'd be with no reload.
  var rng = random.new(image.size)
  for name, text in @model {
    at = rng.below(text.size + 1)
    size = rng.below(text.size + 1)
    expect @fs.read_cost(name, at, size) == original.read_cost(name, at, size)
  }
}

fn World.close(edit self, writer: Writer) {
  var desk = copy @desks[Int(writer)]
  before = @infos()
  if not desk.needs_saving {
    @fs.close(edit desk.draft)
    expect @infos() == before
  } else if desk.is_behind and @model.get(desk.name) is some(text) and text != desk.text {
    expect @fs.close(edit desk.draft) fails :conflict(_)
    expect @infos() == before
    @conflicts += 1
  } else {
    @attempt(desk.name, desk.text, (edit fs) => fs.close(edit desk.draft))
    if @model.get(desk.name) == desk.text {
      desk.needs_saving = false
      desk.is_behind = false
    }
  }

  @desks[Int(writer)] = desk
}

fn World.write(edit self, name: Name, text: List<u8>) {
  @attempt("{name}", text, (edit fs) => fs.write("{name}", text))
}

fn World.open(edit self, writer: Writer, name: Str) {
  text = @model.get(name) else {
    expect @fs.open(name) fails :missing(_)
    return
  }

  @desks[Int(writer)] = Desk { draft: @fs.open(name), name, text, needs_saving: false }
}

fn Desk.change(edit self, kind: Edit, passage: [u8], edit rng: Rng) {
  // About one position in nine is past the end.
  at = rng.below(@text.size + @text.size / 8 + 2)
  removed = if kind is :write_at { passage.size } else { rng.below(passage.size + 1) }
  match kind {
    :append => {
      @draft.append(passage)
      @text.extend(passage)
    }
    :truncate => {
      @draft.truncate(at)
      @text = @text.first_items(at).list()
    }
    :write_at | :splice => {
      (if kind is :splice {
        @draft.splice(at, removed, passage)
      } else {
        @draft.write_at(at, passage)
      }) catch e {
        expect at > @text.size and e == PastEnd { at, size: @text.size }
        return
      }

      @text = concat([@text[..at], passage, @text[min(at + removed, @text.size)..]])
    }
  }

  @needs_saving = true
}

// Makes a call that should give a file this text, or delete it if there's none.
fn World.attempt(
  edit self,
  name: Str,
  text: List<u8>?,
  call: fn(edit FileSystem) fails nearcopy.Problem,
) {
  before = @infos()
  is_same_text = text is some(contents) and @model.get(name) == contents
  call(edit @fs) catch e {
    expect not is_same_text
    match e {
      :missing(_) => expect text is none and not @model.has(name)
      :conflict(file) => panic("{file} has no conflict")
      :bad_image(_) => panic("no image was loaded")
      :disk_full(shortage) => {
        // Storing every file whole would always do, and so would deleting one with no dependents.
        var wanted = copy @model
        wanted[name] = text else []
        expect @options.block_count < shortage.needed
        expect shortage.needed <= wanted.values().sum(file => @whole_blocks(file))
        expect text is not none or before.any(info => info.base == name)
        @refusals += 1
      }
    }

    expect @infos() == before
    return
  }

  if is_same_text { expect @infos() == before }
  if text is some(contents) {
    @model[name] = contents
    for edit desk in @desks {
      if desk.name == name and not is_same_text { desk.is_behind = true }
    }
  } else {
    expect @model.swap_remove(name) is not none
  }
}

fn World.infos(self) -> List<nearcopy.Info> { @fs.names().map(name => @fs.info(name)) }

fn World.whole_blocks(self, text: [u8]) -> Int { text.chunks(@options.block_size).count() }

fn World.check(edit self) {
  expect @fs.names() == @model.keys().sorted()
  expect @fs.max_depth() == @options.max_depth and @fs.block_size() == @options.block_size
  var used = 0
  for name, text in @model {
    expect @fs.read(name) == text
    at = @rng.below(text.size + 1)
    size = @rng.below(100 * @scale)
    expect @fs.read_range(name, at, size) == text[at..].first_items(size)

    info = @fs.info(name)
    expect @fs.read_cost(name, at, size).links <= info.depth
    used += info.blocks
    expect info.size == text.size and info.depth <= @options.max_depth
    if info.base is some(base) {
      expect info.blocks <= @whole_blocks(text) - 1 and info.depth == @fs.info(base).depth + 1
    } else {
      expect info.blocks == @whole_blocks(text) and info.depth == 0
    }
  }

  expect @fs.used_blocks() == used and used <= @options.block_count
  for desk in @desks {
    expect desk.draft.name == desk.name and desk.draft.contents == desk.text
    expect desk.draft.needs_saving == desk.needs_saving
  }
}

// The deepest file has no dependents, so deleting from the bottom up needs no room.
fn World.delete_everything(edit self) {
  while @fs.names().max_by(name => @fs.info(name).depth) is some(name) { @fs.delete(copy name) }
  expect @fs.used_blocks() == 0

  // If a block had been freed twice, a file of the disk's whole size wouldn't read back.
  filler = @rng.bytes(@options.block_count * @options.block_size)
  @fs.write("filler", filler)
  expect @fs.read("filler") == filler
}

test "any steps keep every rule" (steps: Steps, max_depth: Depth, block: u8, room: u16, seed: u8) {
  block_size = Int(block) + 1
  block_count = (500 + Int(room) % 5000) / block_size
  var world = World(Options { block_size, block_count, max_depth }, seed)
  for step in steps {
    world.apply(step)
    world.check()
  }

  world.delete_everything()
}

// Texts of up to 180 kB, so that a table's numbers take up to three bytes.
test "so do steps on long texts and large blocks" (
  steps: Steps,
  max_depth: Depth,
  block: u16,
  seed: u8,
) {
  set_time_limit(120s)
  block_size = 257 + Int(block) % 8000
  block_count = (100_000 + Int(seed) * 2000) / block_size
  var world = World(Options { block_size, block_count, max_depth }, seed, 100)
  for step in steps {
    world.apply(step)
    world.check()
  }

  world.delete_everything()
}

fn random_step(edit rng: Rng) -> Step {
  a = rng.below(name_count)
  b = rng.below(name_count)
  writer = Writer.all[rng.below(Writer.all.size)]
  match rng.below(21) {
    0 => :fresh(a)
    1..=3 => :revise(a, b)
    4..=7 => :extend(a, b)
    8 => :excerpt(a, b)
    9 => :join(a, b, rng.below(name_count))
    10 | 11 => :delete(a)
    12 => :create(writer, a)
    13 | 14 => :open(writer, a)
    15..=17 => :change(writer, Edit.all[rng.below(Edit.all.size)], a)
    18 => :save_again(a)
    else => :close(writer)
  }
}

test "a long run reaches the full depth and a full disk, and keeps every rule" {
  set_time_limit(120s)
  (max_depth, scale) = each((1, 1), (2, 1), (3, 1), (3, 128))
  var world = World(Options { block_size: 32 * scale, block_count: 90, max_depth }, 1, scale)
  var rng = random.new(max_depth), deepest = 0, has_long_borrower = false
  has_reloads = each(false, true)
  for n in 0..2500 {
    world.apply(random_step(edit rng))
    if has_reloads and n % 10 == 0 { world.reload() }
    world.check()
    for info in world.infos() {
      deepest = max(deepest, info.depth)
      if info.depth > 0 and info.size > 800 * scale { has_long_borrower = true }
    }
  }

  expect deepest == max_depth and has_long_borrower and world.refusals > 0 and world.conflicts > 0
  world.delete_everything()
}

test "so does a long run whose depth keeps changing" {
  set_time_limit(120s)
  var world = World(Options { block_size: 32, block_count: 90 }, 2), rng = random.new(2)
  for n in 0..2500 {
    world.apply(if n % 20 == 0 { :set_depth(rng.below(5)) } else { random_step(edit rng) })
    if n % 60 < 2 { world.reload() }
    world.check()
  }

  expect world.moves > 0 and world.depth_refusals > 0 and world.conflicts > 0
  world.delete_everything()
}
