// Several writers with drafts of one file.

import nearcopy { Draft, FileSystem, Options }
import ./helpers { chapter }

test "a late writer doesn't wipe out an earlier one's work" {
  var fs = FileSystem.new()
  fs.write("ch", "one")
  var a = fs.open("ch"), b = fs.open("ch")
  a.append(" two")
  fs.close(edit a)
  b.append(" three")
  expect fs.close(edit b) fails :conflict("ch")
  expect fs.close(edit b) fails :conflict("ch")
  expect fs.read("ch") == "one two".bytes and b.contents == "one three".bytes

  fs.write("ch-b", b.contents)
  fs.write("ch", b.contents)
  expect fs.read("ch-b") == "one three".bytes and fs.read("ch") == "one three".bytes
}

test "closing a draft again doesn't bring back its old text" {
  var fs = FileSystem.new()
  fs.write("ch", "one")
  var a = fs.open("ch")
  a.append(" two")
  fs.close(edit a)
  a.append(" three")
  fs.close(edit a)
  expect fs.read("ch") == "one two three".bytes

  fs.write("ch", "new")
  fs.close(edit a)
  expect fs.read("ch") == "new".bytes
  a.append("")
  expect fs.close(edit a) fails :conflict("ch")
}

test "of several new drafts of one name, only those that agree with the first are closed" {
  var fs = FileSystem.new()
  var a = fs.create("n"), b = fs.create("n"), c = fs.create("n")
  a.append("a")
  b.append("b")
  c.append("a")
  fs.close(edit a)
  expect fs.close(edit b) fails :conflict("n")
  fs.close(edit c)
  c.append("c")
  fs.close(edit c)
  expect fs.read("n") == "ac".bytes

  var blank = fs.create("n")
  fs.close(edit blank)
  expect fs.read("n").is_empty()
}

test "a text that's changed back is a conflict, but one that's saved again or deleted isn't" {
  var fs = FileSystem.new()
  fs.write("ch", "one")
  var a = fs.open("ch"), b = fs.open("ch"), c = fs.open("ch")
  a.append("!")
  b.append("!")
  c.append("!")
  fs.write("ch", "one")
  fs.close(edit a)
  fs.write("ch", "one")
  expect fs.close(edit b) fails :conflict("ch")

  fs.delete("ch")
  fs.close(edit c)
  expect fs.read("ch") == "one!".bytes
  fs.delete("ch")
  fs.close(edit c)
  expect not fs.has("ch")
}

test "a file that's deleted and then created with its old text is a conflict" {
  var fs = FileSystem.new()
  fs.write("ch", "one")
  var a = fs.open("ch")
  a.append("!")
  fs.delete("ch")
  fs.write("ch", "one")
  expect fs.close(edit a) fails :conflict("ch")
}

test "a file's moving to another base isn't a conflict" {
  var fs = FileSystem.new()
  fs.write("base", chapter())
  fs.write("copy", chapter())
  expect fs.info("copy").base == "base"

  var a = fs.open("copy")
  a.append("!")
  fs.delete("base")
  expect fs.info("copy").base is none
  fs.close(edit a)
  expect fs.read("copy") == concat([chapter(), "!"])
}

test "a conflict comes before a full disk" {
  var fs = FileSystem.new(Options { block_count: 1 })
  fs.write("ch", "one")
  var a = fs.open("ch")
  a.append("x".repeat(5000))
  expect fs.close(edit a) fails :disk_full(_)
  fs.write("ch", "two")
  expect fs.close(edit a) fails :conflict("ch")
}

test "a draft doesn't replace a different text on another disk, or on a copy of its own" {
  var here = FileSystem.new()
  if each(true, false) { here.write("ch", "one") }
  var there = copy here
  here.write("ch", "mine")
  there.write("ch", "ours")
  var a = here.open("ch")
  a.append("!")
  expect there.close(edit a) fails :conflict("ch")
}

test "a draft from before an image is closed on the loaded disk by the same rules" {
  var original = FileSystem.new()
  original.write("a", "one")
  original.write("b", "one")
  var a = original.open("a"), b = original.open("b")
  a.append("!")
  b.append("!")
  original.delete("b")

  var loaded = FileSystem.load(original.image())
  loaded.write("b", "one")
  loaded.close(edit a)
  expect loaded.read("a") == "one!".bytes
  expect loaded.close(edit b) fails :conflict("b")
}

test "a text that's changed back is a conflict, whenever the image is made" {
  var fs = FileSystem.new()
  fs.write("ch", "one")
  var a = fs.open("ch")
  a.append("!")
  when = each(0..3)
  for step, text in ["two", "one", "one"] {
    if step == when { fs = FileSystem.load(fs.image()) }
    fs.write("ch", text)
  }

  expect fs.close(edit a) fails :conflict("ch")
}

test "a draft from after an image doesn't replace what the loaded disk has" {
  var original = FileSystem.new()
  original.write("ch", "one")
  var loaded = FileSystem.load(original.image())
  original.write("ch", "two")
  var a = original.open("ch")
  a.append("!")
  expect loaded.close(edit a) fails :conflict("ch")
  expect loaded.read("ch") == "one".bytes

  loaded.write("ch", "six")
  expect loaded.close(edit a) fails :conflict("ch")
}

// This is README.md's example.
fn close_or_keep(edit fs: FileSystem, edit draft: Draft) {
  fs.close(edit draft) catch :conflict(name) {
    var n = 2
    while fs.has("{name} ({n})") { n += 1 }
    fs.write("{name} ({n})", draft.contents)
    draft = fs.open("{name} ({n})")
  }
}

test "late writers can each keep their text under another name" {
  var fs = FileSystem.new()
  fs.write("ch", "one")
  var drafts = List.filled(3, fs.open("ch"))
  for n in 0..3 {
    drafts[n].append(" by {n}")
    close_or_keep(edit fs, edit drafts[n])
  }

  drafts[2].append("!")
  close_or_keep(edit fs, edit drafts[2])
  expect fs.names() == ["ch", "ch (2)", "ch (3)"]
  expect fs.names().map(name => fs.read(name).utf8_lossy()) == ["one by 0", "one by 1", "one by 2!"]
}

test "a late writer can overwrite on purpose, and go on with the same draft" {
  var fs = FileSystem.new()
  var draft = fs.create("ch")
  draft.append("mine")
  fs.write("ch", "theirs")
  expect fs.close(edit draft) fails :conflict("ch")

  fs.write(draft.name, draft.contents)
  fs.close(edit draft)
  draft.append("!")
  fs.close(edit draft)
  expect fs.read("ch") == "mine!".bytes
}

// There are few names and texts, so that writers often meet, agree, or change a text back.
type Name = ch | notes
type Word = empty | one | two
type Writer = ann | bo | cy

type Step =
  | write(Name, Word)
  | delete(Name)
  | create(Writer, Name)
  | open(Writer, Name)
  | retype(Writer, Word)
  | close(Writer)
  | reload
  | set_depth(u8)

fn Word.bytes(self) -> [u8] {
  if self is :empty { [] } else { @name.bytes }
}

// A writer is behind once their file has been created or given different text since they saw it.
type Desk { draft: Draft, is_edited: Bool, is_behind: Bool = false }
type Circle { fs: FileSystem, desks: List<Desk> }

fn Circle.new() -> Circle {
  var fs = FileSystem.new()
  fs.write("ch", "one")
  desks = List.filled(Writer.all.size, Desk { draft: fs.open("ch"), is_edited: false })
  Circle { fs, desks }
}

fn Circle.text(self, name: Str) -> List<u8>? {
  if @fs.has(name) { @fs.read(name) } else { none }
}

// Call this just before a file is saved.
fn Circle.announce(edit self, name: Str, text: [u8]) {
  if @text(name) == text { return }
  for edit desk in @desks {
    if desk.draft.name == name { desk.is_behind = true }
  }
}

fn Circle.apply(edit self, step: Step) {
  match step {
    :write(file, word) => {
      @announce(file.name, word.bytes())
      @fs.write(file.name, word.bytes())
    }
    :delete(file) => if @fs.has(file.name) { @fs.delete(file.name) }
    :create(writer, file) => @desks[Int(writer)] = Desk {
      draft: @fs.create(file.name),
      is_edited: true,
    }
    :open(writer, file) => if @fs.has(file.name) {
      @desks[Int(writer)] = Desk { draft: @fs.open(file.name), is_edited: false }
    }
    :retype(writer, word) => {
      edit desk = @desks[Int(writer)]
      desk.draft.truncate(0)
      desk.draft.append(word.bytes())
      desk.is_edited = true
    }
    :close(writer) => @close(Int(writer))
    :reload => @fs = FileSystem.load(@fs.image())
    :set_depth(max_depth) => @fs.set_max_depth(Int(max_depth))
  }
}

fn Circle.close(edit self, at: Int) {
  Desk { draft, is_edited, is_behind } = copy @desks[at]
  before = @text(draft.name)
  is_late = is_behind and before is some(text) and text != draft.contents
  if not is_edited or is_late {
    if is_edited {
      expect @fs.close(edit @desks[at].draft) fails :conflict(name) and name == draft.name
    } else {
      @fs.close(edit @desks[at].draft)
    }

    expect @text(draft.name) == before and @desks[at].draft == draft
    return
  }

  @announce(draft.name, draft.contents)
  @fs.close(edit @desks[at].draft)
  expect @text(draft.name) == draft.contents
  @desks[at].is_edited = false
  @desks[at].is_behind = false
}

test "a close saves every edit, unless that would replace work that its writer hasn't seen" (
  steps: List<Step>,
) {
  var circle = Circle.new()
  for step in steps { circle.apply(step) }
  for writer in Writer.all { circle.apply(:close(writer)) }
}

test "after two disks part, a draft of one only replaces the text that it saw" (
  shared: List<Step>,
  here: List<Step>,
  there: List<Step>,
) {
  var original = Circle.new()
  for step in shared { original.apply(step) }
  var loaded = Circle { ..original, fs: FileSystem.load(original.fs.image()) }
  for step in here { original.apply(step) }
  for step in there { loaded.apply(step) }

  for file in Name.all {
    var draft = original.fs.create(file.name)
    draft.append("late")
    before = loaded.text(file.name)
    loaded.fs.close(edit draft) catch :conflict(_) {
      expect loaded.text(file.name) == before
      continue
    }

    expect before is none or before == original.text(file.name)
  }
}
