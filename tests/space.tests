// The claims allow every file to be stored whole, so these draw many disks and check that the space
// is really saved. Their bounds come from the texts, and not from what the planner chose.

import nearcopy { FileSystem, Options }
import random { Rng }
import /demo/prose
import ./helpers { Likeness }

type Name = Int where 0 <= it < 5
type Depth = Int where 1 <= it <= 4
type Pages = Int where 1 <= it <= 8

// `sequel` writes a file that starts with the last few pages of the latest one.
type Step =
  | sequel(Name, Pages, Pages)
  | save_again(Name)
  | touch_up(Name)
  | delete(Name)
  | set_depth(Depth)

type History = List<Step> where it.size <= 12

const page_size = 1000

fn disk_after(history: History, max_depth: Depth, edit rng: Rng) -> FileSystem {
  var fs = FileSystem.new(Options { block_size: 200, max_depth })
  var latest = prose.chapter(edit rng, 4 * page_size)
  fs.write("first", latest)
  for step in history {
    match step {
      :sequel(name, kept, added) => {
        latest = latest.last_items(kept * page_size) + prose.chapter(edit rng, added * page_size)
        fs.write("{name}", latest)
      }
      :save_again(name) => if fs.has("{name}") { fs.write("{name}", fs.read("{name}")) }
      :touch_up(name) => if fs.has("{name}") {
        fs.write("{name}", concat([fs.read("{name}"), "!"]))
      }
      :delete(name) => if fs.has("{name}") { fs.delete("{name}") }
      :set_depth(depth) => fs.set_max_depth(depth)
    }
  }

  fs
}

test "a file that keeps being copied is soon copied cheaply, wherever it is in a chain" (
  history: History,
  max_depth: Depth,
  seed: u8,
) {
  set_time_limit(120s)
  var rng = random.new(seed)
  before = disk_after(history, max_depth, edit rng)
  for name in before.names() {
    var fs = copy before
    text = fs.read(name)
    for n in 0..20 { fs.write("copy {n}", prose.revised(edit rng, text, 1)) }

    // The search is by samples, so any one copy can miss its best base.
    last_five = List.filled_by(5, n => fs.info("copy {15 + n}").blocks * fs.block_size())
    expect last_five.count(size => size <= text.size / 3) >= 3
  }
}

// A file is made of the ends of a few passages that others use too, and then a page of its own.
data Quote { passage: Passage, pages: Pages }

type Passage = Int where 0 <= it < 3
type Quotes = List<Quote> where it.size <= 3
type Shelf = List<Quotes> where it.size <= 8

test "the first copy of a file is cheap, whichever passages other files share with it" (
  shelf: Shelf,
  seed: u8,
) {
  set_time_limit(120s)
  var rng = random.new(seed), before = FileSystem.new(Options { block_size: 200, max_depth: 9 })
  passages = List.filled_by(3, _ => prose.chapter(edit rng, 8 * page_size))
  for n, passage in passages { before.write("passage {n}", passage) }
  for n, quotes in shelf {
    quoted =
      quotes.flat_map(quote => passages[quote.passage].last_items(quote.pages * page_size).list())
    before.write("{n}", quoted + prose.chapter(edit rng, page_size))
  }

  for name in before.names() {
    text = before.read(name)
    for likeness in Likeness.all {
      var fs = copy before
      fs.write("copy", likeness.copy_of(text))
      expect fs.info("copy").blocks * fs.block_size() <= text.size / 3
    }
  }
}

// Up to a third of the book, and whether it then has a dependent of its own.
data Excerpt { first_page: Pages, pages: Pages, has_sequel: Bool }

type Excerpts = List<Excerpt> where it.size <= 8

test "a book's excerpts stay cheap when it goes, as long as a copy of it stays" (
  excerpts: Excerpts,
  max_depth: Depth,
  is_deleted: Bool,
  seed: u8,
) {
  set_time_limit(120s)
  var rng = random.new(seed), fs = FileSystem.new(Options { block_size: 200, max_depth })
  book = prose.chapter(edit rng, 36 * page_size)
  fs.write("book", book)
  for n, excerpt in excerpts {
    text = book[3 * excerpt.first_page * page_size..][..(excerpt.pages + 4) * page_size]
    ending = prose.chapter(edit rng, page_size)
    fs.write("{n}", text + ending)
    if excerpt.has_sequel {
      fs.write("sequel {n}", text + ending + prose.chapter(edit rng, 300))
    }
  }

  fs.write("copy", prose.revised(edit rng, book, 2))
  before = fs.used_blocks()
  if is_deleted { fs.delete("book") } else { fs.write("book", "gone") }

  // The copy's two edits can cost each file that now borrows from it a little.
  expect fs.used_blocks() <= before + 2 * fs.names().size
}

fn drafts_of_a_chapter(max_depth: nearcopy.MaxDepth, seed: Int) -> FileSystem {
  var rng = random.new(seed), fs = FileSystem.new(Options { max_depth })
  var text = prose.chapter(edit rng, 40 * page_size)
  for n in 0..200 {
    fs.write("{n}", text)
    text = prose.revised(edit rng, text, 20)
  }

  fs
}

// Whole files would take 2,000 blocks. The files that stay are where the old depth put them, which
// costs a little.
test "a smaller depth leaves about as much space as a disk that always had it" {
  set_time_limit(120s)
  (before, after) = each((8, 1), (8, 3), (255, 2), (2, 1))
  seed = each(1, 2)
  var fs = drafts_of_a_chapter(before, seed)
  if each(false, true) { fs = FileSystem.load(fs.image()) }
  fs.set_max_depth(after)
  expect fs.used_blocks() * 100 <= drafts_of_a_chapter(after, seed).used_blocks() * 125
}

test "a book that's too deep is placed before its excerpts, even if they were saved first" {
  var rng = random.new(1), fs = FileSystem.new(Options { block_size: 1000, max_depth: 3 })
  start = prose.chapter(edit rng, 30_000)
  middle = start + prose.chapter(edit rng, 30_000)
  book = middle[30_000..] + prose.chapter(edit rng, 100_000)
  fs.write("start", start)
  fs.write("middle", middle)
  fs.write("book", book)
  for n in 0..10 { fs.write("{n}", book.chunk(3 + n, 10_000)) }
  fs.write("book", concat([book, "!"]))
  expect fs.info("book").depth == 2

  fs.set_max_depth(1)
  expect fs.info("book").base is none and fs.used_blocks() <= 210
}

// Up to a third of the book, and how many times it's then continued.
data Serial { first_page: Pages, pages: Pages, sequel_count: Depth }

type Serials = List<Serial> where it.size <= 6

// What happens to the book. In all but the first case, it has an exact copy.
type Fate = fixed | fixed_and_copied | deleted | replaced

// The quote is saved with borrowing off, so that it's a base which the book isn't using.
fn expect_no_loss(serials: [Serial], quoted: Pages, max_depth: Depth, fate: Fate, seed: u8) {
  var rng = random.new(seed), fs = FileSystem.new(Options { block_size: 200, max_depth: 0 })
  var book = prose.chapter(edit rng, 36 * page_size)
  fs.write("book", book)
  fs.write("quote", book[..quoted * page_size / 2])
  fs.set_max_depth(max_depth)
  for n, serial in serials {
    var text = copy book[3 * serial.first_page * page_size..][..(serial.pages + 4) * page_size]
    for sequel in 0..serial.sequel_count {
      fs.write("{n}, {sequel}", text)
      text.append(prose.chapter(edit rng, page_size))
    }
  }

  if fate is not :fixed { fs.write("copy", book) }
  before = fs.used_blocks()
  book[rng.below(book.size)] = '#'
  match fate {
    :fixed | :fixed_and_copied => fs.write("book", book)
    :deleted => fs.delete("book")
    :replaced => fs.write("book", "gone")
  }

  // The new letter can cost each file that has the old one a block.
  expect fs.used_blocks() <= before + fs.names().size
}

test "a file doesn't gain a few blocks from a quote at a greater price for those that need it" (
  serials: Serials,
  quoted: Pages,
  max_depth: Depth,
  fate: Fate,
  seed: u8,
) {
  set_time_limit(120s)
  expect_no_loss(serials, quoted, max_depth, fate, seed)
}

// The last sequel is whole, and has more of the other excerpts' samples than the book does.
test "an excerpt is compared with its book, even if another excerpt looks more like it" {
  serials = [(4, 3), (1, 3), (1, 4)].map(((pages, sequel_count)) => Serial {
    first_page: 1,
    pages,
    sequel_count,
  })

  expect_no_loss(serials, 1, 1, each(Fate.all), 3)
}

// The book is at depth 2, under two drafts of its opening, and its excerpts are at depth 3.
test "nor does a book that's too deep gain a few blocks at a greater price for its excerpts" (
  excerpts: Excerpts,
  opening: Pages,
  seed: u8,
) {
  set_time_limit(120s)
  var rng = random.new(seed), fs = FileSystem.new(Options { block_size: 200 })
  book = prose.chapter(edit rng, 60 * page_size)
  fs.write("opening", book[..opening * page_size])
  fs.write("more", book[..(opening + 4) * page_size])
  fs.write("book", book)
  for n, excerpt in excerpts {
    fs.write(
      "{n}",
      book[(12 + 4 * excerpt.first_page) * page_size..][..(excerpt.pages + 8) * page_size],
    )
  }

  // It would do to store the book whole.
  before = fs.info("book")
  most = fs.used_blocks() - before.blocks + book.size / fs.block_size()
  fs.set_max_depth(1)

  // If the samples missed its best base, it wasn't too deep, and has to stay as it is.
  expect if before.depth > 1 { fs.used_blocks() <= most } else { fs.info("book") == before }
}
