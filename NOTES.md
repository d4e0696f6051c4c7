# Notes

## Open questions
None.

## Rules that must always hold
1. I read back exactly what I last saved, whichever range I ask for.
2. Editing or deleting one file never changes another's contents.
3. A file is stored as differences only when that saves at least one whole block.
4. Chains of borrowing never form a loop, and are never longer than the depth that I last chose.
5. A save, a delete or a change of depth that's refused changes nothing, on the disk or in the draft.
6. No block is lost or given to two files: when I delete everything, the whole disk is free.
7. Saving the text that a file already has always succeeds, and changes nothing.
8. Closing a draft never replaces saved text that the draft hasn't seen.
9. A disk's image always loads, and gives back exactly its files, stored as they were.
10. Whatever bytes I load, I get either a refusal or a disk on which every rule holds.
11. An image has nothing left over from what I deleted or replaced.
12. Changing the greatest depth never changes a file's name or text, and never gives a draft a
    conflict or takes one away.

## Other rules

### Names, drafts and blocks
- A name is any text, compared byte for byte. There are no folders.
- A draft can't have holes, so a write that starts past its end is refused.
- A draft can be closed on a disk that it didn't come from. If that has a file of its name, the close
  can be a conflict even though the file has the text that the draft saw. To a draft that only saw
  its file after an image was made, the loaded disk is such a one.
- The table of borrowed ranges counts toward a file's blocks, so a file of one block is always whole.
  With blocks of under 24 bytes, even an exact copy's table can need more than one. Names, block lists
  and the catalog are kept outside the blocks, and don't count.
- A change is refused if the blocks in use afterward wouldn't fit. The blocks that it frees count as
  room, and those that a saved base's dependents would need count against it.
- A deleted file's bytes stay in its free blocks until those are reused, but no call can read them.

### Choosing a base
- A file only chooses a base when it gets new text, when its own base does or is deleted, or when it's
  deeper than a new `max_depth`. No other file moves, even if that would make room for those that do.
- The search for near copies is by samples, so it can miss a base or choose a worse one, which only
  costs space. About one in 50 excerpts of 4 kB misses its book.
- If more than 16 files hold a passage, the search only sees the newest 16. It sees the oldest 16
  instead when one of the newest is being changed, so that files don't move to the next one to go.
- Nothing can borrow from a file at `max_depth`. So when such files keep storing the same text, the
  next one goes higher up the chain, or whole, and later copies borrow from it. That takes more
  blocks at first, and is skipped if they don't fit.
- A saved file stays higher up its chain than would be cheapest for itself, if that takes no more
  blocks once its dependents are counted. So does the first of them to move, for the sake of the rest.
  A file that a smaller depth moves only goes to `max_depth` if it gains more there than its
  dependents are likely to lose.
- Dependents that have more than 8 times their base's text are a *crowd*. Each of those follows the
  base's new text, or the first of them to move, if that takes it no more blocks than it has. It
  doesn't look for a better base then, or a shorter chain. A base that keeps most of its text stays
  high enough for its crowd, unless the save only fits another way.
- When more than 64 of a crowd move, they go under one of their own, as far as the depth allows and
  it costs them no blocks. So a moved file's chain can be longer than a new file's would be.

### Images
- An image whose files don't fit its own capacity is a `bad_image`, whatever capacity I give.
- An image shows how many saves have changed the disk, and which of them last changed each file,
  since drafts need that. It can't count more than 2^56, which only a forged one comes near. A disk
  that has passed that starts again from 0 in its image, and a draft from before that image then
  counts as one from another disk.
