# Notes

## Open questions
- **What should happen when a delete needs more room than the disk has?** The files that borrowed
  from the deleted one have to keep their text somewhere. For now the delete is refused with
  `disk_full`, and nothing changes. Deleting a file that nothing borrows from always works. The
  other choice is to keep the deleted text on the disk, with no name, until there's room.
- **What should happen when two writers have the same file open?** For now each has a private
  draft, and the last changed draft to close wins.

## Rules that must always hold
1. I read back exactly what I last saved, whichever range I ask for.
2. Editing or deleting one file never changes another's contents.
3. A file is stored as differences only when that saves at least one whole block.
4. Chains of borrowing never form a loop, and are never longer than the depth that I chose.
5. A save or a delete that's refused changes nothing.
6. No block is lost or given to two files: when I delete everything, the whole disk is free.
