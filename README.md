# nearcopy

nearcopy is a Stet package for programs that keep many lightly edited copies of the same texts. It's
a file system that notices when a new file resembles a stored one, and keeps only the differences.
Its disk is simulated in memory, and you can turn it into bytes to keep it between runs.

## A first program
Add the package to your project with `stet add PATH/TO/THIS/FOLDER circle/nearcopy`. Put this in
src/main.stet, and run it with `stet run src/main.stet`:

```stet
import circle/nearcopy { FileSystem, Options }

fn main() {
  var fs = FileSystem.new(Options { block_size: 512, max_depth: 2 })
  chapter = List.filled_by(200, n => "Line {n} of a long chapter.\n").join("")
  fs.write("chapter-1.txt", chapter)

  var draft = fs.create("for-tuesday.txt")
  draft.append(chapter)
  draft.splice(0, 6, "The start")
  fs.close(edit draft)

  info = fs.info("for-tuesday.txt")
  Console.print("{info.size} bytes in {info.blocks} block, based on {info.base else "nothing"}")

  fs.delete("chapter-1.txt")
  Console.print(fs.read_range("for-tuesday.txt", 0, 27).utf8_lossy())
}
```
```text
5493 bytes in 1 block, based on chapter-1.txt
The start of a long chapter
```

The second file *borrows* most of its text from the first, which is its *base*. A file has at most
one base, but that may have its own, and a file's *depth* is the number of links in this chain. A
whole file has depth 0. When a base is changed or deleted, the files that borrowed from it find new
ones, or are stored whole.

For a longer example, run `stet run demo/main.stet` in this folder.

## Calls
| Call | What it does |
|-|-|
| `FileSystem.new(options)` | Makes an empty disk. The options are `block_size` (4096), `block_count` (no limit) and `max_depth` (3). A depth of 0 turns borrowing off, and the greatest is 255. |
| `write(name, bytes)` | Creates or replaces a file. If the file already has that text, nothing changes. |
| `read(name)`, `read_range(name, at, size)` | Return a file's bytes. A range stops at the end of the file. |
| `delete(name)` | Removes a file. |
| `create(name)`, `open(name)` | Return a private draft, empty or with the file's text. Edit it with `append`, `write_at`, `splice` and `truncate`. |
| `close(edit draft)` | Saves a draft, which you can then edit and close again. One that's never closed is discarded. |
| `has(name)`, `names()`, `used_blocks()` | Describe the disk. The names are sorted by their bytes. |
| `info(name)` | Returns a file's size, blocks, base and depth. |
| `read_cost(name, at, size)` | Returns the links that a read follows and the blocks that it touches. |
| `max_depth()`, `set_max_depth(depth)` | Return and change the disk's greatest depth. |
| `image()` | Returns the disk as bytes, without its drafts. |
| `FileSystem.load(image, block_count)` | Makes a separate disk from an image. It has the image's capacity if you leave out `block_count`. |

A call fails with `:missing`, `:conflict`, `:disk_full` or `:bad_image`, and a draft's edit with
`PastEnd`. A negative position or size, or a depth over 255, panics, so check a user's numbers
first.

## Keeping a disk between runs
An *image* has a disk's options, and each file just as it's stored. The same disk always gives the
same bytes, and every later version will load them. [FORMAT.md](FORMAT.md) describes them. This
keeps an image in a real file:

```stet
import io

fn keep(fs: FileSystem, path: Path) { io.save(path, fs.image()) }

fn resume(path: Path) -> FileSystem {
  image = io.read(path) catch io.Error { reason: :missing, .. } { return FileSystem.new() }
  FileSystem.load(image)
}
```

**Only one program at a time may use a path.** If two programs `resume` and `keep` on one path, the
later `keep` silently loses the other's files.

`io.save` replaces the file in one step, so a crash leaves the old image or the new one. Don't start
a new disk after any failure but `:missing`, since keeping that would replace an image that may be
good.

`load` fails with `:bad_image` if the image is damaged, is of an unknown version or breaks a rule,
and otherwise with `:disk_full` if its blocks don't fit the capacity that you gave. An image isn't
signed, so anyone can forge one that keeps the rules.

## When two writers have the same file
A draft has *seen* its file as it was when the draft was opened or created, or last closed
successfully with edits. A new draft counts as edited, and so does an edit that changed no byte. The
first row that fits says what `close` does:

| When | `close` |
|-|-|
| The draft has no edits since it saw its file | Does nothing, even if the file has changed or gone. |
| No file has its name now | Saves it. |
| The file already has exactly the draft's text | Succeeds, and the draft has now seen the file. |
| The file has been created or given different text since the draft saw it, even if that was changed back | Fails with `:conflict(name)`, however full the disk is. |
| Otherwise | Saves it. |

A file's moving to another base is no change. A draft that saw its file before an image was made can
be closed on the loaded disk by the same rules.

A draft that's refused keeps its text and its edits. Closing it again won't end a conflict, but
`write` never has one. This keeps both writers' work, by carrying on under a name that's free:

```stet
fn close_or_keep(edit fs: FileSystem, edit draft: Draft) {
  fs.close(edit draft) catch :conflict(name) {
    var n = 2
    while fs.has("{name} ({n})") { n += 1 }
    fs.write("{name} ({n})", draft.contents)
    draft = fs.open("{name} ({n})")
  }
}
```

To merge the two texts, `open` the file again and edit the new draft. To overwrite the other
writer's work, call `fs.write(draft.name, draft.contents)`, and close the draft before you edit it
any more.

## Changing the greatest depth
A greater depth can save space, and a smaller one keeps reads short. Changing it isn't a save, so
open drafts carry on. Afterward, any stored file that's shallower than the new depth can be a base.

- **A larger depth** always succeeds, and leaves every file stored as it is.
- **A smaller depth** stores each file that's too deep again, on a shorter chain or whole. If they
  don't fit, it fails with `:disk_full`, which says how many blocks it needed. You can then delete
  some files, or load an image with more capacity. Leave some to spare, since a loaded disk may plan
  differently.

**Keep an image before you lower the depth.** At depth 0 every copy is whole, and neither raising
the depth again nor saving the same texts gives that space back.

## Limits

### Memory
- A disk can take far more memory than its blocks, since it also has samples and records of each
  file, and loading holds the whole texts of a file and its base. 5,000 copies of a 10 MB text have
  30 MB of blocks, and loading them peaked at about 500 MB. 300,000 notes in blocks of 128 bytes
  have 38 MB of blocks, and saving or loading them peaked at about 1 GB.
- `load` has no limit of its own, and running out of memory ends the program. A forged image of 110
  bytes can ask for more than any machine has. So load a stranger's image in a process whose memory
  and time are limited. A `:bad_image` or a `:disk_full` is found first, at a cost that goes by the
  image's own size.
- A smaller depth needs about twice the memory of its new blocks while the files move.

### Space
- A delete can fail with `:disk_full`, if the files that borrowed from it would no longer fit.
  Deleting a file that nothing borrows from always works.
- The matching is meant for prose, so a near copy of repetitive text may save nothing. One sentence
  25,000 times over, with 20 small edits, is stored whole. Exact copies don't depend on the
  matching.
- A long history takes much more than its new text, and a greater depth may not help. 2,000
  snapshots of a text that grows from 1 MB to 5 MB took 250 MB at depth 1, 125 MB at depth 3 and 180
  MB at depth 8.
- A new file doesn't know what will want to borrow from it. At depth 1, a book that's saved after
  its blurb borrows a block from that, and its chapters are then whole.

### Time
- On one core, saving 10,000 versions of 200 chapters (320 MB) takes about a second, and a seventh
  of the blocks. Loading them takes half a second, and reading 200 bytes takes about a microsecond.
  Lowering their depth takes as long as saving them, if nearly all of them move.
- Loading goes over every file's whole text, so those 5,000 copies of 10 MB took about a minute.
- Saving an excerpt may read its whole book, so 1,000 chapters of a 32 MB book can take 20 s.
- Saving a file visits each one that borrows directly from it. Backups are gathered under one
  another to keep those few, but that needs two free links below the file. Without them, as at depth
  1, each backup adds up to 30 microseconds to a save.
- Long chains are slow. At depth 245, reading or saving a 200 kB text that's edited at every link
  takes about 0.1 s.

## What's proved
These hold for any options, and after any calls on a new or a loaded disk. The claims start in
nearcopy.stet.

- **A file reads back as it was last saved,** whole, in any range or as a draft. A draft's edit
  changes just the bytes that it's asked to.
- **Saving or deleting one file never changes another's text,** and never adds or removes another
  name. Saving the text that a file already has succeeds, and changes nothing.
- **A file that's stored as differences takes at least one block fewer** than it would whole.
- **No chain is a loop or is longer than `max_depth`,** so a read follows at most that many links.
- **No block is lost or given to two files,** and the blocks in use always fit the capacity.
- **A save, a delete or a change of depth that fails changes nothing,** on the disk or in the draft.
  If nothing borrows from a file, deleting it succeeds, and so does saving it with no conflict if it
  would fit whole. A change of depth succeeds if the files that are too deep would fit whole.
- **Closing a draft on its own disk never replaces text that it hasn't seen.** Changes to other
  files never give it a conflict, and nor do its own closes.
- **Changing the depth changes no name, text or conflict,** and moves no file that's within the new
  depth.
- **A disk's image always loads, and gives back its files as they were stored.** It has nothing that
  was deleted or replaced, and is no larger than the blocks in use, plus 68 bytes, plus each file's
  name and 56 bytes. Drafts have the same conflicts on the newly loaded disk, unless the original
  has counted over 2^56 saves.
- **Any bytes load as a refusal, or as a disk on which all of these rules hold.** An image with one
  changed byte, a missing end or an added one is refused.
- **The calls that save, delete, read, change the depth, or make or load an image always end, and
  don't panic,** short of counting 2^63 saves or blocks.

The proofs assume that memory and the stack don't run out, and that Stet's standard library does
what it claims. Some calls recurse along a chain, so tests read, load and move the longest one.

## What's only tested
A file system that stored every file whole would meet all of those claims. So saving space is only
tested, along with the rest of this list.

- **Near copies find a good base,** and stay small when it changes or the depth does.
- **An exact copy takes one block** of 24 bytes or more, if a file that's shallower than `max_depth`
  has its text. With room to spare and borrowing on, any number of them take at most a block each,
  plus three times the blocks of their text.
- **Other changes are usually accepted when there's room,** and a refusal says what it needed. Files
  are placed one at a time, so an arrangement that would fit can be missed.
- **A draft that's closed on another disk doesn't replace text there that it hasn't seen.** This and
  the cost of exact copies rest on a 64-bit checksum, which someone could craft a text to match.
- **`info` and `read_cost` report the real base, links and blocks,** and `names()` is sorted.
- **Images follow FORMAT.md,** and a power cut during `keep` leaves the old one or the new.
- **Large disks stay quick and small.** The scripts in test/ and slow/ check that. The memory
  figures above were measured by hand.

## Working on the package
Run `stet test` as you work. Before you finish, run `stet prove --thorough`,
`stet test --thorough --scripts` and `stet run slow/backups.stet`. tests/model.tests checks
generated steps against a map of plain files. [NOTES.md](NOTES.md) has the rules that must always
hold, and the finer ones that this page leaves out.

| To | Start in |
|-|-|
| Follow a call | nearcopy.stet and drafts.stet |
| See how similar files and exact copies are found | listings.stet, then fingerprints.stet, catalog.stet and twins.stet |
| See how a base is chosen | planning/choosing.stet and matching.stet |
| See how files move when a base or the depth changes | planning.stet, then planning/changing.stet and planning/lowering.stet |
| See how files are stored and read | volume.stet, then differences.stet, chains.stet and disk.stet |
| See how an image is made and loaded | images.stet and loading.stet |
