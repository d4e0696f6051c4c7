# Reviews

## 2027-01-09, of 282e259
I found no lost or wrong text. There are two bugs, one of space and one of time. Texts below are
`prose.chapter` from demo/prose.stet, with seed 1, and options are the defaults unless they're given.

### What I tried
- About 1.2 million random writes, deletes, changes of depth and loads against a map, on disks that
  fill, with blocks of 1 byte to 4 kB, odd names, and a disk's own image as a file. After each, I
  checked every text, a range, the depths and the blocks.
- Every cut of an image, and 30,000 forged ones with right checksums. Those that loaded gave the
  same image again, took a new depth, and could be emptied.
- Two drafts of one file, across changes of depth, a load and the deletion of its base.
- Nine kinds of disk lowered from 8 to 3, 2 and 1. None took 2% more blocks than a copy by hand.
- 2,000 snapshots of a growing diary, source code, UTF-16, JSON, and README.md's first example from
  another project.

### Bugs
**1. Exact copies of a large file at `max_depth` never become cheap, if only a little of it is its
own.**
- Input: write a text in four sittings, each under a new name, adding 300,000, 300,000, 300,000 and
  20,000 bytes. That takes 227 blocks, and the last is at depth 3. Write that same text under 1,000
  more names.
- Right: about 1,300 blocks. NOTES.md says that when such files keep storing the same text, "the next
  one goes higher up the chain, or whole, and later copies borrow from it". README.md says that
  "copies of any file soon become cheap, wherever it is in a chain". With a *larger* last sitting, of
  30,000 bytes, that does happen, and the disk takes 1,380.
- Seen: every copy takes 5 blocks, and the disk 5,227. With `block_count: 2000`, the 355th copy is
  refused with `disk_full`.
- It grows with the file. With `max_depth: 1` and sittings of 4,000,000 and 200,000 bytes, every copy
  takes 49 blocks, and the disk 50,026 where about 3,100 would do. Lowering the depth does it too:
  sittings of 400,000 and 20,000 bytes and 1,000 copies go from 1,103 blocks at depth 8 to 5,103 at
  depth 1, where about 1,200 would do.

**2. Deleting copies that were saved with borrowing off takes quadratic time, if the newest go
first.**
- Input: with `max_depth: 0`, write one text of 40,000 bytes as "old 0" to "old 5999". Change the
  depth to 3, and write it as "new 0" to "new 5999". Delete "old 5999" down to "old 0".
- Right: a few seconds. The same deletes take 3 s from "old 0" up, or shuffled, and leave as many
  blocks in use. Saving all 12,000 files takes under 1 s. Clearing out the whole copies is a natural
  thing to do after turning borrowing on.
- Seen: 104 s. With 3,000 of each it's 24 s, and with 1,500 it's 7 s. Lightly edited copies are as
  slow. So is adding a byte to every file, newest first: with 3,000 of each, 42 s against 4 s.

### For the owner to decide
README.md or NOTES.md allows each of these, but they could hurt a user.
- **Fixing one letter in a book can nearly double the disk, or be refused with a third of it free.**
  With `max_depth: 1`, write a book of 1,000,000 bytes, its 25 chapters of 40,000, and its first 4,000
  bytes as "blurb": 271 blocks. Change one byte of the book. It now borrows from the blurb, which saves
  one block, so no chapter can borrow from it, and the disk takes 495. With `block_count: 400` the save
  fails with `disk_full`, though 271 would still do. It happens at the default depth too, if the
  chapters have been continued twice (421 blocks to 645). Should a save count what it costs the file's
  dependents? Of this list, I'd mend this first.
- **A depth that's lowered by mistake can't be undone.** 1,000 copies of 1 MB go from 1,244 blocks to
  245,000 at depth 0, which took 2 GB of memory. Raising the depth again gives none back, as the ticket
  asks, and nor does saving the same texts. Only an earlier image or a copy by hand does.
- **A forged image of 110 bytes ends the program that loads it.** It has one file of one byte, and a
  block size of 2^56. `load` runs out of memory, which `catch` can't handle. Should it take a limit?
- **Repetitive text can do worse than README.md's "about a sixth".** One sentence 25,000 times over,
  with 20 small edits, is stored whole beside its original, in 269 blocks. So is a file of zeros. A
  JSON file of 50,000 different rows takes 55 blocks of its 584 after 20 edits.
- **A delete can be refused on a disk that isn't full.** With `block_count: 110`, a text of 400,000
  bytes can't be deleted while another file has it twice over. Deleting that one first works.
- **The blocks that a refused depth says it needs aren't always enough.** In 8 of about 9,300 refusals,
  I loaded the image with just that capacity, as README.md suggests, and was refused again.

1,000 excerpts of a 32 MB book took 6 s to save, which is within what README.md says. I didn't try a
crafted checksum or 2^56 saves, since the ticket lets those two limits stay.

## 2027-01-09, a second review, of c38b3d1
I found no lost or wrong text within a disk. There are two more bugs, one of space and one of memory.
The code hasn't changed since the review above, and I didn't try its bugs again. Texts and options are
as they are there.

### What I tried
- 25 exact copies of each of 16,296 files, on 1,500 disks of prose that was cut and pasted at random.
  Unless it was at `max_depth`, the last copy never took more than 2 blocks.
- Copies of padded, ruled and repetitive files, beside the files that they came from.
- Six kinds of history of up to 4,000 versions, at depths 1, 3 and 8, each deleted and edited from
  both ends. The slowest took 12 s, and none grew the disk by more than 5% on the way.
- 4,000 snapshots of a text that grows from 10 MB to 14 MB, and a working file with daily backups.
- README.md's `close_or_keep`, `keep` and `resume`, from another project and on real files: through a
  link, cut short, empty, doubled, a folder, and two runs at once.
- Chains of about 200 links that are loaded and lowered inside tasks, and the memory that loading takes.

### Bugs
**1. Exact copies of a file never become cheap, at any depth, if it only differs from its base by
repetitive text or a few edits to a table.**
- Input: write 40,000 bytes of prose as "chapter". Write it again as "orig", followed by 5,000 lines of
  `All work and no play makes Jack a dull boy.` That takes 64 blocks, and "orig" is at depth 1. Write
  the text of "orig" under 1,000 more names.
- Right: about 1,064 blocks, since each copy can borrow all of "orig". README.md says that "copies of
  any file soon become cheap, wherever it is in a chain". The disk does take 1,064 if "chapter" was
  never written, or if the lines are replaced by as much prose.
- Seen: every copy takes 54 blocks, and the disk 54,064. With `block_count: 2000`, the 36th copy is
  refused with `disk_full`. Depths of 2, 8 and 255 are no better, and nor is a loaded disk.
- With 500 ruled lines of 72 underscores in their place, it's 9,019 blocks for 1,019. With 1,000,000
  zeros and 200 copies, it's 49,255 for 455.
- No line has to be repeated. Write 50,000 lines of `{"id": N, "name": "member N", "active": true}`,
  with N from 0, and then `prose.revised` of that with 20 edits: 668 blocks. 100 exact copies of the
  revised file take 14 blocks each, where 1 would do. Of seeds 1 to 10, three gave 14 to 26 blocks.
- This isn't the earlier bug 1, since "orig" isn't at `max_depth`. Nor is it README.md's limit on
  matching repetitive text, since these are exact copies, and the first example's match perfectly
  when "orig" is alone.

**2. Loading takes many times the memory that README.md says it does.**
- Input: write one text of 10,000,000 bytes under 5,000 names, and keep the image, which is 10 MB. Load
  it in a new process.
- Right: about 70 MB. README.md says that a loaded disk takes `block_size` bytes for each block in
  use, which is 30 MB here, and that loading also holds the texts of a file and its base. It tells
  users to limit the memory of a process that loads, and this is all that they have to go by. The
  process that saved the files and made the image peaked at 67 MB.
- Seen: a peak of 458 MB. 2,000 copies with 100 edits each have 18 MB of blocks, and peak at 349 MB.
  300,000 notes of 100 bytes with `block_size: 128` have 38 MB of blocks, and peak at 1,025 MB. Those
  two disks take most of that before they're loaded too: 222 MB and 941 MB.

### For the owner to decide
- **Backing up a file after each save takes quadratic time.** Start with 400,000 bytes. 1,000 times
  over, add 200 bytes, write the text as "novel", and then write it as "backup N". That takes 182 s,
  and the last save of "novel" takes 0.4 s. Writing each backup just *before* "novel" takes 3 s in all,
  though 2,121 blocks for 1,147. README.md allows it, since a save pays for every file that borrowed
  from it, but this is an ordinary way to work. Of this list, I'd mend this first.
- **Two runs that use README.md's `resume` and `keep` on one path lose one's files, with no warning.**
  The later `keep` wins, and there's no conflict. It happened in 41 of 50 tries. The disk is a shared
  one, so should README.md warn of that, or show how to take turns?
- **A greater depth buys little for a long history.** 2,000 snapshots of a text that grows from 1 MB to
  5 MB take 60,702 blocks at depth 1, 45,618 at depth 3 and 43,620 at depth 8, though each adds only
  half a block. At depth 3, deleting the third snapshot then frees over 13,000 of them.
