// A writing circle passes a chapter around, and each member saves it under a name of their own.

import nearcopy { FileSystem, Options }
import random
import ./prose

fn show(fs: FileSystem, title: Str) {
  Console.print("{title}:")
  var whole_blocks = 0
  for name in fs.names() {
    info = fs.info(name)
    whole_blocks += info.size.ceil_div(fs.block_size())
    form = if info.base is some(base) { "borrows from {base}" } else { "whole" }
    blocks = info.blocks.with_noun("block", "blocks")
    Console.print("  {name.pad_end(16)}{info.size} bytes in {blocks.pad_end(11)}{form}")
  }

  Console.print(
    "  {fs.used_blocks()} blocks are in use, where whole files would take {whole_blocks}.\n"
  )
}

fn main() {
  var rng = random.new(7), fs = FileSystem.new(Options { block_size: 1024, max_depth: 2 })
  chapter = prose.chapter(edit rng, 30_000)
  fs.write("chapter-1.txt", chapter)
  fs.write("for-tuesday.txt", prose.revised(edit rng, chapter, 12))

  var draft = fs.create("bo-rewrite.txt")
  draft.append(prose.revised(edit rng, chapter, 40))
  draft.append(prose.chapter(edit rng, 4000))
  fs.close(edit draft)

  final = prose.revised(edit rng, draft.contents, 8)
  fs.write("FINAL.txt", final)
  show(fs, "Four versions of a chapter")

  cost = fs.read_cost("FINAL.txt", 15_000, 200)
  Console.print(
    "Reading 200 bytes of FINAL.txt follows {cost.links} links, and touches {cost.blocks} blocks.\n"
  )

  fs.delete("chapter-1.txt")
  show(fs, "After the original is deleted")
  Console.print(
    "FINAL.txt is {if fs.read("FINAL.txt") == final { "unchanged" } else { "damaged" }}."
  )
}
