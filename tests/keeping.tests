// Keeping an image in a real file.

import io
import nearcopy { FileSystem }
import system { FakeDisk }

with Fs, Disk, FileInfo, FileControl = FakeDisk.new()

// These two are README.md's example.
fn keep(fs: FileSystem, path: Path) { io.save(path, fs.image()) }

fn resume(path: Path) -> FileSystem {
  image = io.read(path) catch io.Error { reason: :missing, .. } { return FileSystem.new() }
  FileSystem.load(image)
}

test "a power cut while an image is being kept leaves the old one or the new" {
  var fs = resume("circle.image"), is_kept = true
  fs.write("ch", "Monday ".repeat(2000))
  keep(fs, "circle.image")
  monday = fs.image()

  fs.write("ch", "Tuesday ".repeat(2000))
  changes = each(0..12)
  Disk.power_loss_after = changes
  keep(fs, "circle.image") catch _ { is_kept = false }
  Disk.restart(each(0..10))

  found = resume("circle.image").image()
  expect found == fs.image() or (found == monday and not is_kept)

  // The cuts range from before the first change to after the last.
  if changes is 0 | 11 { expect is_kept == (changes == 11) }
}

test "a damaged image isn't taken for a new disk" {
  io.save("circle.image", FileSystem.new().image()[1..])
  expect resume("circle.image") fails nearcopy.Problem.bad_image(_)
}
