# Reviews

## 2027-01-09, of 282e259
I found no lost or wrong text. There are two bugs, one of space and one of time. Texts below are
`prose.chapter` from demo/prose.stet, with seed 1, and options are the defaults unless they're given.

### What I tried
- About 1.2 million random writes, deletes, changes of depth and loads against a map, on disks that
  fill, with blocks of 1 byte to 4 kB, odd names, and a disk's own image as a file. After each, I
  checked every text, a range, the depths and the blocks.
- Every cut of an image, and 30,000 forged ones with right checksums. Those that loaded gave the
  same image again, took a new depth, and could be emptied.
- Two drafts of one file, across changes of depth, a load and the deletion of its base.
- Nine kinds of disk lowered from 8 to 3, 2 and 1. None took 2% more blocks than a copy by hand.
- 2,000 snapshots of a growing diary, source code, UTF-16, JSON, and README.md's first example from
  another project.

### Bugs
**1. Exact copies of a large file at `max_depth` never become cheap, if only a little of it is its
own.**
- Input: write a text in four sittings, each under a new name, adding 300,000, 300,000, 300,000 and
  20,000 bytes. That takes 227 blocks, and the last is at depth 3. Write that same text under 1,000
  more names.
- Right: about 1,300 blocks. NOTES.md says that when such files keep storing the same text, "the next
  one goes higher up the chain, or whole, and later copies borrow from it". README.md says that
  "copies of any file soon become cheap, wherever it is in a chain". With a *larger* last sitting, of
  30,000 bytes, that does happen, and the disk takes 1,380.
- Seen: every copy takes 5 blocks, and the disk 5,227. With `block_count: 2000`, the 355th copy is
  refused with `disk_full`.
- It grows with the file. With `max_depth: 1` and sittings of 4,000,000 and 200,000 bytes, every copy
  takes 49 blocks, and the disk 50,026 where about 3,100 would do. Lowering the depth does it too:
  sittings of 400,000 and 20,000 bytes and 1,000 copies go from 1,103 blocks at depth 8 to 5,103 at
  depth 1, where about 1,200 would do.

**2. Deleting copies that were saved with borrowing off takes quadratic time, if the newest go
first.**
- Input: with `max_depth: 0`, write one text of 40,000 bytes as "old 0" to "old 5999". Change the
  depth to 3, and write it as "new 0" to "new 5999". Delete "old 5999" down to "old 0".
- Right: a few seconds. The same deletes take 3 s from "old 0" up, or shuffled, and leave as many
  blocks in use. Saving all 12,000 files takes under 1 s. Clearing out the whole copies is a natural
  thing to do after turning borrowing on.
- Seen: 104 s. With 3,000 of each it's 24 s, and with 1,500 it's 7 s. Lightly edited copies are as
  slow. So is adding a byte to every file, newest first: with 3,000 of each, 42 s against 4 s.

### For the owner to decide
README.md or NOTES.md allows each of these, but they could hurt a user.
- **Fixing one letter in a book can nearly double the disk, or be refused with a third of it free.**
  With `max_depth: 1`, write a book of 1,000,000 bytes, its 25 chapters of 40,000, and its first 4,000
  bytes as "blurb": 271 blocks. Change one byte of the book. It now borrows from the blurb, which saves
  one block, so no chapter can borrow from it, and the disk takes 495. With `block_count: 400` the save
  fails with `disk_full`, though 271 would still do. It happens at the default depth too, if the
  chapters have been continued twice (421 blocks to 645). Should a save count what it costs the file's
  dependents? Of this list, I'd mend this first.
- **A depth that's lowered by mistake can't be undone.** 1,000 copies of 1 MB go from 1,244 blocks to
  245,000 at depth 0, which took 2 GB of memory. Raising the depth again gives none back, as the ticket
  asks, and nor does saving the same texts. Only an earlier image or a copy by hand does.
- **A forged image of 110 bytes ends the program that loads it.** It has one file of one byte, and a
  block size of 2^56. `load` runs out of memory, which `catch` can't handle. Should it take a limit?
- **Repetitive text can do worse than README.md's "about a sixth".** One sentence 25,000 times over,
  with 20 small edits, is stored whole beside its original, in 269 blocks. So is a file of zeros. A
  JSON file of 50,000 different rows takes 55 blocks of its 584 after 20 edits.
- **A delete can be refused on a disk that isn't full.** With `block_count: 110`, a text of 400,000
  bytes can't be deleted while another file has it twice over. Deleting that one first works.
- **The blocks that a refused depth says it needs aren't always enough.** In 8 of about 9,300 refusals,
  I loaded the image with just that capacity, as README.md suggests, and was refused again.

1,000 excerpts of a 32 MB book took 6 s to save, which is within what README.md says. I didn't try a
crafted checksum or 2^56 saves, since the ticket lets those two limits stay.
