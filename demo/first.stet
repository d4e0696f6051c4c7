// README.md's first example. first.tests checks that the two agree.

import nearcopy { FileSystem, Options }

fn main() {
  var fs = FileSystem.new(Options { block_size: 512, max_depth: 2 })
  chapter = List.filled_by(200, n => "Line {n} of a long chapter.\n").join("")
  fs.write("chapter-1.txt", chapter)

  var draft = fs.create("for-tuesday.txt")
  draft.append(chapter)
  draft.splice(0, 6, "The start")
  fs.close(edit draft)

  info = fs.info("for-tuesday.txt")
  Console.print("{info.size} bytes in {info.blocks} block, based on {info.base else "nothing"}")

  fs.delete("chapter-1.txt")
  Console.print(fs.read_range("for-tuesday.txt", 0, 27).utf8_lossy())
}
