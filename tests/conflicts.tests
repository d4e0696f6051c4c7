// Several writers with drafts of one file.

import nearcopy { FileSystem }

test "a late writer doesn't wipe out an earlier one's work" {
  var fs = FileSystem.new()
  fs.write("ch", "one")
  var a = fs.open("ch"), b = fs.open("ch")
  a.append(" two")
  fs.close(a)
  b.append(" three")
  fs.close(b) catch _ {}
  expect fs.read("ch") == "one two".bytes
}

test "closing a draft again doesn't bring back its old text" {
  var fs = FileSystem.new()
  fs.write("ch", "one")
  var a = fs.open("ch")
  a.append(" two")
  fs.close(a)
  fs.write("ch", "new")
  fs.close(a)
  expect fs.read("ch") == "new".bytes
}
