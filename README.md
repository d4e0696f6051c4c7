# nearcopy

A Stet package with a file system that notices when a new file resembles a stored one, and keeps
only its differences. Its disk is simulated, in memory, and can be turned into bytes and back.

Add it to your program with `stet add PATH/TO/THIS/FOLDER circle/nearcopy`, and then:

```stet
import circle/nearcopy { FileSystem, Options }

fn main() {
  var fs = FileSystem.new(Options { block_size: 512, max_depth: 2 })
  chapter = List.filled_by(200, n => "Line {n} of a long chapter.\n").join("")
  fs.write("chapter-1.txt", chapter)

  var draft = fs.create("for-tuesday.txt")
  draft.append(chapter)
  draft.splice(0, 6, "The start")
  fs.close(edit draft)

  info = fs.info("for-tuesday.txt")
  Console.print("{info.size} bytes in {info.blocks} block, based on {info.base else "nothing"}")

  fs.delete("chapter-1.txt")
  Console.print(fs.read_range("for-tuesday.txt", 0, 27).utf8_lossy())
}
```
```text
5493 bytes in 1 block, based on chapter-1.txt
The start of a long chapter
```

demo/main.stet is a longer example. Build it with `stet build demo/main.stet -o tmp/demo`, and run
`tmp/demo`.

## Calls
| Call | What it does |
|-|-|
| `FileSystem.new(options)` | Makes an empty disk. The options are `block_size` (4096), `block_count` (no limit) and `max_depth` (3, and at most 255). |
| `create(name)`, `open(name)` | Return a private draft, empty or with the file's contents. Edit it with `append`, `write_at`, `splice` and `truncate`. |
| `close(edit draft)` | Saves the draft if it has edits, unless that would wipe out another writer's work. You can go on to edit it and close it again. One that's never closed is discarded. |
| `write(name, bytes)` | Creates or replaces a file in one call. If the file already has that text, nothing changes. |
| `read(name)`, `read_range(name, at, size)` | Return a file's bytes. A range stops at the end of the file. |
| `delete(name)` | Removes a file. |
| `info(name)` | Returns a file's size, blocks, base and depth. |
| `read_cost(name, at, size)` | Returns the links that a read follows and the blocks that it touches. |
| `has(name)`, `names()`, `used_blocks()` | Describe the disk. |
| `set_max_depth(depth)` | Gives the disk a new greatest depth, from 0 to 255, which `max_depth()` then returns. |
| `image()` | Returns the disk as bytes, without its drafts. |
| `FileSystem.load(image, block_count)` | Makes a separate disk from an image. It has the image's capacity if you leave out `block_count`. |

A call fails with `:missing`, `:conflict`, `:disk_full` or `:bad_image`, and a draft's edit with
`PastEnd`.

## When two writers have the same file
A draft has *seen* its file as it was when the draft was opened or created, or last closed
successfully with edits. A new draft counts as edited, and so does an edit that changed no byte.
The first row that fits says what `close` does:

| When | `close` |
|-|-|
| The draft has no edits since it saw its file | Does nothing, even if the file has changed or gone. |
| No file has its name now | Saves it. |
| The file already has exactly the draft's text | Succeeds, and the draft has now seen the file. |
| The file has been created or given different text since the draft saw it, even if that was changed back | Fails with `:conflict(name)`, however full the disk is. |
| Otherwise | Saves it. |

A file's moving to another base is no change. A draft that's refused, for a conflict or for room,
keeps its text and still counts as edited.

### After a conflict
Closing the draft again won't help, but `write` never has a conflict. This keeps both writers' work,
by saving the refused text under a name that's free, and carrying on with that file:

```stet
fn close_or_keep(edit fs: FileSystem, edit draft: Draft) {
  fs.close(edit draft) catch :conflict(name) {
    var n = 2
    while fs.has("{name} ({n})") { n += 1 }
    fs.write("{name} ({n})", draft.contents)
    draft = fs.open("{name} ({n})")
  }
}
```

To merge the two, `open` the file again, and make your edits in the new draft. To overwrite the other
writer's work on purpose, call `fs.write(draft.name, draft.contents)`, and then close the draft
before you edit it any more.

## Changing the greatest depth
`fs.set_max_depth(8)` works on a new disk or a loaded one, and later saves, deletes and images go by
it. It isn't a save, so open drafts carry on as before. Files that are already stored can be bases as
far as the new depth allows, even if they were saved with borrowing turned off.

- **A larger depth** always succeeds, and leaves every file stored as it is. The same depth changes
  nothing.
- **A smaller depth** stores again each file that's deeper than it, on a shorter chain or whole, and
  leaves the others as they are. That usually takes more blocks. If they don't fit, it fails with
  `:disk_full`, which says how many it needed, and the disk stays as it was, with its old depth. You
  can then delete some files, or `load` an image of it with more capacity, and try again.

## Keeping a disk
An *image* has a disk's options, and each file just as it's stored. It's no larger than the blocks in
use, plus 68 bytes, plus each file's name and 56 bytes. It has nothing of any text or name that was
deleted or replaced, and the same disk always gives the same bytes. [FORMAT.md](FORMAT.md) describes
it, and every later version will load it.

This keeps one in a real file:

```stet
import io

fn keep(fs: FileSystem, path: Path) { io.save(path, fs.image()) }

fn resume(path: Path) -> FileSystem {
  image = io.read(path) catch io.Error { reason: :missing, .. } { return FileSystem.new() }
  FileSystem.load(image)
}
```

`io.save` writes a new file beside the old one, syncs it, and only then renames it over the old one.
So a crash leaves the previous image or the new one, and never a part. Don't write over the old file
in place, and don't start a new disk after any failure but `:missing`, since keeping that would
replace an image that may still be good.

`load` fails with `:bad_image(reason)` if the image is damaged, is of an unknown version, or describes
a disk that breaks a rule. Otherwise it fails with `:disk_full` if the blocks in use don't fit the
capacity that you gave. An image isn't signed, so anyone can forge one that keeps the rules.

A draft that saw its file before the image was made can be closed on the loaded disk, as if the
original had carried on. One that only saw the original later may be refused with `:conflict`.

## Limits
- **A good image can be too large to load.** A loaded disk takes `block_size` bytes of memory for
  each block in use, besides its catalog. Loading also holds the whole texts of a file and its base,
  and the samples of every file, which can be many times the blocks. It takes as long as reading each
  base through its chain, and going once over every text. A tiny image can ask for more than any
  machine has, by a huge block size or by ranges that are borrowed many times over. Then `load` runs
  out of memory, which ends the program, or runs for as long as those texts take. It has no limit of
  its own, so load a stranger's image in a process whose memory and time are limited. A `:bad_image`
  or a `:disk_full` is found first, in time and memory that go by the image's own size.
- **A delete can fail with `:disk_full`,** and then nothing changes. That happens if the files that
  borrowed from it need more room than the disk has, counting what it frees. Deleting a file that
  nothing borrows from always works.
- **A smaller depth can need far more blocks,** since at 0 every copy is whole. A disk with no
  capacity takes them all from memory, and about as much again while the files move. One with a
  capacity keeps no more than would fit, besides the catalog's samples of the files that move.
- **Each save of an excerpt may read its whole book.** Saving 1,000 chapters of a 32 MB book takes
  about 20 s in all.
- **Very repetitive text may match poorly,** since the matching is meant for prose. A table with
  only a few different rows can take about a sixth of its size after 20 small edits, where one block
  would do. Exact copies don't depend on the matching.
- **A save still visits every file that borrows directly from it.** Backups are gathered under one
  another, which keeps those few, but that needs two free links below the saved file. Without them,
  as at depth 1, each backup adds from 1 to 30 microseconds to a save, by the size of its table.
- **A new file doesn't know what will want to borrow from it.** At depth 1, a book that's saved after
  its blurb borrows a block from that, and its chapters are then whole.

## How it works
1. A saved file's text is sampled by a rolling hash (fingerprints.stet), and the samples are looked
   up in a catalog of stored files (catalog.stet). Its checksum finds the files that have exactly
   that text (twins.stet).
2. A few likely bases, at different depths, are compared with it byte by byte (matching.stet). The
   form with the fewest blocks wins, and then the shorter chain (planning.stet). But a much copied
   text is kept short of `max_depth`, so that its next copies can borrow from it.
3. Differences are stored as a table of borrowed ranges, followed by the new bytes
   (differences.stet). A read finds its place in each table by binary search (volume.stet).
4. When a base changes or goes, each file that borrowed from it is planned again in the same way.
   If some grow because the base has gone too deep for them, it's tried higher up. A crowd of them
   has its tables carried over to a new base instead, with no search, and a large one is gathered
   under one of its own (crowds.stet). The whole plan is then applied, or refused if it doesn't fit.
5. A new greatest depth is planned in the same way, for the files that are deeper than it, largest
   first. The catalog is made again, since it keeps the files at `max_depth` apart.
6. An image has each file's stored bytes (images.stet). Loading checks all of it, and then puts the
   files back, bases first, and samples them again for the catalog (loading.stet).

A save takes time in proportion to the sizes of the file, of the files that borrowed from it, and of
the bases that they're compared with, though a crowd only counts by its stored bytes. Saving a
growing novel and a backup of it 1,000 times takes about a second (test/backups.stet). Saving the
same text again takes about one read. On one core, test/at_scale.stet saves 10,000 versions of 200
chapters (320 MB) in about a second, in a seventh of the blocks, and reads 200 bytes from one of them
in about a microsecond. Long chains are much slower: at depth 245, reading or saving a 200 kB text
that's edited at every link takes about 0.1 s.

Loading an image takes about as long as saving its files did if they're whole, and less if they're
near copies. For those 10,000 versions, test/large_images.stet makes one in about 10 ms, and loads it
in about 0.3 s.

Changing their depth takes about 10 ms if no file moves, and about a second if nearly all do
(test/new_depths.stet). Moving a file takes once or twice as long as reading it and saving it on a
new disk.

## What's proved
These hold for any options, and after any sequence of calls on a new or a loaded disk. The claims
start in nearcopy.stet, and their lemmas are in proofs/.

- **A file reads back as it was last saved,** whole, in any range or as a draft. The proof goes from
  `write` and `close` through the matched ranges, the table and the blocks, and back along the chain.
- **Saving or deleting one file never changes another's contents,** even when that one has to move to
  a new base. Nor does it add or remove any other name.
- **Closing a draft on the disk that it came from never replaces text that it hasn't seen.** If a
  close replaces a file's text, the file has had that text ever since the draft saw it. Any other
  close of an edited draft over a different text fails with `:conflict`. Its own earlier closes never
  give it a conflict. Nor do changes to other files, or saving the text that the file already has.
- **Changing the greatest depth never changes a file's name or text, and never gives a draft a
  conflict or takes one away.** If it succeeds, the disk has the new depth, and every file that was
  within that depth is stored as it was. Giving the depth that the disk already has changes nothing.
  No other call changes the depth, and none changes the block size or capacity.
- **Saving the text that a file already has succeeds,** and leaves the file system exactly as it was.
- **A file that's stored as differences takes at least one block fewer** than it would whole.
- **No chain of borrowing is a loop or is longer than `max_depth`.** So a read follows at most
  `max_depth` links.
- **No block is lost or given to two files.** `used_blocks()` is the total of the files' blocks, is
  never over `block_count`, and is 0 when no file is left.
- **A disk's image always loads, and gives back its files as they were stored:** the same options,
  names and texts, and for each file the same base, stored bytes and number of blocks. With a new
  capacity it loads if the blocks in use fit, and otherwise fails with a `:disk_full` that has those
  two numbers.
- **Any bytes load as a refusal, or as a disk on which all of these rules hold.** An image with one
  changed byte, a missing end or anything added to its end is a `:bad_image`, whatever the capacity.
- **An image has nothing left over.** Besides its header and checksum, it has only the options, the
  count of saves, and each present file's name, revision number, size and text or differences. Its
  size is within the bound above.
- A newly loaded disk gives drafts the same conflicts as the original did when the image was made. A
  draft that saw its file before then never replaces text on the loaded disk that it hasn't seen.
- A `close`, `write`, `delete` or `set_max_depth` that fails leaves the file system and the draft
  exactly as they were. Saving never fails with `:missing`, and deleting only does if there's no such
  file. Only `close` fails with `:conflict`, and `set_max_depth` only fails with `:disk_full`.
- If nothing borrows from a file, deleting it succeeds, and so does saving it if it would fit whole
  and has no conflict. A larger depth succeeds, and so does a smaller one if the files that are too
  deep would fit whole. Other changes may be refused even though there's a way to fit them.
- `open`, `close`, `write`, `delete`, `set_max_depth`, `image`, `load` and the reads always end, and
  neither they nor `info` panic, with the exceptions below.
- `append`, `write_at`, `splice` and `truncate` change just the bytes that they're asked to. The draft
  then counts as edited, even if no byte changed. Closing one that has no edits does nothing.

### Where the proofs stop
- They assume that memory doesn't run out, and that Stet's standard library does what it claims. A
  block takes `block_size` bytes of memory, however little is in it.
- They assume that the numbers you pass are in range. A negative position or size, or a depth over
  255, panics at your call, and isn't a failure that you can catch. So check a user's numbers first.
- They don't cover running out of stack. Reading and linking recurse once for each link, and a test
  does both at the largest depth, which is 255. Planning can recurse up to twice for each link.
- The sum of the blocks that a change needs is checked for overflow at run time, before anything is
  changed. It would take 2^63 blocks to overflow it.
- A disk numbers the saves that change it, and would panic after 2^63 of them, before anything is
  changed. That's 292 years at a billion saves a second, and a loaded disk starts at 2^56 at most.
- What's proved about drafts on a loaded disk leaves out an original that has counted more than 2^56
  saves, which in practice takes a forged image. NOTES.md says what happens then.

## What's only tested
A file system that stored every file whole would meet all of the claims. So these are left to tests:
- That near copies are found, and that a good base is chosen (tests/borrowing.tests). That includes
  the samples, the order of the catalog's lists, and that a tie goes to the shorter chain.
- That an exact copy takes one block if a file that's short of `max_depth` has its text, and that any
  number of them take at most a block each plus three times the text (tests/copies.tests). A text
  that's crafted to have another's checksum could make its copies take more.
- That near copies of prose soon become cheap, wherever it is in a chain, that a book's excerpts stay
  cheap when only a copy of it is left, and that a file doesn't gain a few blocks at a greater price
  for those that borrow from it (tests/space.tests).
- That a crowd stays small, and can still be found, when it's carried over or gathered
  (tests/crowds.tests). The claims above cover its texts and chains.
- That the largest and then the tallest dependents move first, and can be found as bases afterward
  (tests/moving.tests).
- That a change to a base, or a save that only fits as differences, is usually accepted when there's
  room, and the numbers in a `disk_full`. The planner places one file at a time, so it can miss an
  arrangement that would fit.
- That stored files are found as bases after a change of depth, and the numbers when one is refused
  (tests/depths.tests). That a smaller depth takes about as much space as a disk that always had it
  (tests/space.tests), though it too can miss an arrangement that would fit.
- That `info` and `read_cost` report the real base, links and blocks, that a short read touches few
  blocks (tests/reading.tests), and that `names()` is sorted.
- That a draft which is closed on some other disk doesn't replace text there that it hasn't seen
  (tests/conflicts.tests). That includes a copy of its own, and a disk that's loaded from an image
  which was made before the draft saw its file. It rests on a 64-bit checksum, which tells texts
  apart unless someone has crafted one to match.
- That images follow FORMAT.md, and that a forged one which breaks a rule there is a `:bad_image`
  (tests/forging.tests). That a loaded disk gives the same image again, and its reads have the same
  costs (tests/model.tests). That a power cut leaves the old image or the new (tests/keeping.tests).
- That a loaded disk finds near copies and saves about as much space, and how long loading takes
  (test/large_images.stet).
- Speed, and the space that's saved on hundreds of megabytes (test/at_scale.stet), and how the time
  grows with the disk (test/growth.stet) and with the depth (test/deep_chain.stet). How long a change
  of depth takes (test/new_depths.stet). That backing up a file and clearing out old copies are quick
  in either order (test/backups.stet and test/clearing.stet).

tests/model.tests also checks the proved rules against a map of plain files, on disks that are small
enough to fill. Its generated steps have three writers with drafts open at once, texts of up to about
200 kB, blocks of 1 byte to 8 kB, and the disk being loaded from its image or given a new depth at any
point.
