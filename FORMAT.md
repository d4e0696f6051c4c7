# The image format, version 1

An image is what `FileSystem.image` makes and `FileSystem.load` reads. Every later version of
nearcopy has to load version 1, so a change to anything here needs a new version number.

A *number* is 8 bytes, unsigned and little-endian, and is at most 2^56. A *string* is a number, and
then that many bytes. Fields follow one another with no padding.

## The whole image
| Field | Type | What it holds |
|-|-|-|
| Signature | 8 bytes | `nearcopy`, in ASCII |
| Version | number | 1. Every version starts with these two fields. |
| Length | number | The size of the whole image in bytes, from its signature to its checksum |
| Block size | number | At least 1 |
| Capacity | number | How many blocks the disk has. A disk with no limit has 2^56. |
| Greatest depth | number | At most 255 |
| Last revision | number | How many saves have created a file or given one different text |
| File count | number | How many files follow |
| Files | | Sorted by the bytes of their names, with a name before any longer one that it starts |
| Checksum | 4 bytes | The CRC-32C of all the earlier bytes, little-endian |

CRC-32C (Castagnoli) has the polynomial 0x1EDC6F41, is reflected, and starts and ends by inverting
every bit. For the ASCII text `123456789`, it's 0xE3069283.

## A file
| Field | Type | What it holds |
|-|-|-|
| Name | string | UTF-8, which may be empty |
| Revision | number | What the last revision was just after this file's text was saved |
| Size | number | The size of its text in bytes |
| Width | number | 0 if it's stored whole. For differences, the size of each cell of its table, from 1 to 8 |
| Piece count | number | Only if the width isn't 0: how many rows its table has |
| Base | number | Only if the width isn't 0: the position among the files, from 0, of the one that it borrows from |
| Stored bytes | string | The text if it's stored whole, and otherwise its differences |

A file takes as many blocks as its stored bytes need: their size divided by the block size, rounded
up. Which blocks those were isn't kept, and nor is the rest of the last one.

Revisions let a draft tell whether its file has changed. A program that changes a file, or adds one,
should add 1 to the last revision and give the file that number. One that writes a new disk can
number its files from 1.

## Differences
These are a table, followed by the file's *new bytes*. The table has a row for each piece of the
text, in order. A piece is a run of new bytes and then a range of the base's text, and its row has
three unsigned little-endian cells, each as many bytes as the width:

| Cell | What it holds |
|-|-|
| `end` | Where the piece ends in the file's text |
| `new_end` | Where its run ends among the new bytes |
| `from` | Where its borrowed range starts in the base's text |

A piece starts at the previous row's `end`, and its run starts at the previous row's `new_end`. Both
are 0 for the first. So this gives the text:

```text
text = "", new_start = 0
for each row:
  text += new_bytes[new_start .. new_end]
  text += base_text[from .. from + end - size of text]
  new_start = new_end
```

## Rules
An image is refused unless all of the above holds, the checksum comes straight after the last file,
and:

1. No two files have the same name.
2. No file's revision is greater than the last revision.
3. A whole file's size is that of its stored bytes.
4. A base is one of the files, and isn't empty.
5. Following bases from any file leads to a whole one, in no more steps than the greatest depth. So
   there's no loop.
6. A table fits in its file's stored bytes. No run or range has a negative size, and each range ends
   within the base's text.
7. Each piece borrows at least one byte, except that the last may borrow none if its `from` is 0.
8. The last row's `end` is the file's size, and its `new_end` is the number of new bytes.
9. A file that's stored as differences takes fewer blocks than its text would.
10. The files' blocks add up to no more than the capacity.

## An example
This disk has 100 blocks of 16 bytes, and a greatest depth of 3. It was given "a", with the text
`The quick brown fox jumps over the lazy dog.`, and then "b", with `Oh! ` and the same sentence.

```text
6e 65 61 72 63 6f 70 79  nearcopy
01 00 00 00 00 00 00 00  version 1
d9 00 00 00 00 00 00 00  217 bytes
10 00 00 00 00 00 00 00  blocks of 16 bytes
64 00 00 00 00 00 00 00  a capacity of 100
03 00 00 00 00 00 00 00  a greatest depth of 3
02 00 00 00 00 00 00 00  the last revision is 2
02 00 00 00 00 00 00 00  2 files

01 00 00 00 00 00 00 00  a name of 1 byte
61                       a
01 00 00 00 00 00 00 00  revision 1
2c 00 00 00 00 00 00 00  44 bytes of text
00 00 00 00 00 00 00 00  stored whole
2c 00 00 00 00 00 00 00  44 stored bytes
54 68 65 ... 6f 67 2e    The quick brown fox jumps over the lazy dog.

01 00 00 00 00 00 00 00  a name of 1 byte
62                       b
02 00 00 00 00 00 00 00  revision 2
30 00 00 00 00 00 00 00  48 bytes of text
01 00 00 00 00 00 00 00  differences, with cells of 1 byte
01 00 00 00 00 00 00 00  1 piece
00 00 00 00 00 00 00 00  its base is file 0
07 00 00 00 00 00 00 00  7 stored bytes
30 04 00                 end 48, new_end 4, from 0
4f 68 21 20              Oh! and a space

1b 80 61 90              the checksum
```
