// Finds the ranges that a text can borrow from a base, in time that's linear in their sizes.
//
// The base is cut into anchors of 16 bytes, which go in a hash table. Each position of the text is
// looked up there, and a hit is stretched in both directions for as long as the bytes agree.

const anchor_size = 16

// The text's `size` bytes at `at` are the same as the base's at `from`.
pub data Borrowed { at: Size, size: Size, from: Size }

pub fn Borrowed.end(self) -> Int { @at + @size }

// A text with its anchors. Finding those is most of the work of comparing a short text with it.
pub type Base { pub readonly text: List<u8>, anchors: Anchors }

pub fn Base.of(take text: List<u8>) -> Base {
  claim result.text == text
  claim never panics

  Base { anchors: Anchors.of(text), text }
}

// Returns ranges in the text's order, which don't overlap there. What's between them is new.
pub fn borrowed_ranges(text: [u8], indexed: Base) -> List<Borrowed> {
  claim are_true_copies(result, text, indexed.text) and every range in result { range.size > 0 }
  claim never panics
  claim terminates
  claim if indexed.text.is_empty() { result.is_empty() }

  base = indexed.text[..]
  var ranges = List<Borrowed>()
  if base.size < anchor_size {
    if text == base and not text.is_empty() {
      ranges.push(Borrowed { at: 0, size: text.size, from: 0 })
    }

    return ranges
  }

  var at = 0, covered = 0, base_covered = 0
  while at + anchor_size <= text.size {
    invariant covered <= at and every found in ranges { found.end() <= covered }
    invariant 0 <= covered and 0 <= base_covered <= base.size
    decreases text.size - at

    anchor = indexed.anchors.guess(text, at)
    if not starts_alike(text, at, base, anchor) {
      at += 1
      continue
    }

    // In repetitive text the anchor may be the wrong occurrence, and then it's often better to
    // carry on in step with the previous range.
    var range = stretch(text, at, base, anchor, covered)
    in_step = base_covered + at - covered
    if in_step != anchor and starts_alike(text, at, base, in_step) {
      other = stretch(text, at, base, in_step, covered)
      if other.size >= range.size { range = other }
    }

    ranges.push(range)
    at = range.end()
    covered = at
    base_covered = range.from + range.size
  }

  ranges
}

// A text borrows `ranges` from a middle text, which borrows `onward` from a base. Returns what the
// text can borrow from that base directly, without looking at any of the three.
pub fn composed(ranges: [Borrowed], onward: [Borrowed]) -> List<Borrowed> {
  proved require are_in_order(ranges) and are_in_order(onward)
  proved require every range in ranges {
    range.end() <= 1 << 56 and range.from + range.size <= 1 << 56
  }

  proved require every range in onward {
    range.end() <= 1 << 56 and range.from + range.size <= 1 << 56
  }

  claim never panics
  claim are_in_order(result)
  claim every part in result { part.size > 0 and is_part_of_both(part, ranges, onward) }

  var parts = List<Borrowed>()
  for done, range in ranges {
    invariant are_in_order(parts)
      and if parts.last() is some(last) { done > 0 and last.end() <= ranges[done - 1].end() }

    first = onward.partition_point(other => other.end() <= range.from)
    for n in first..onward.size {
      invariant are_in_order(parts)
        and if parts.last() is some(last) {
          last.end() <= range.at
            or (n > first
              and last.end() <= range.end()
              and last.end() <= range.at + onward[n - 1].end() - range.from)
        }

      next = onward[n]
      start = max(range.from, next.at)
      end = min(range.from + range.size, next.end())
      if start >= end { break }
      parts.push(Borrowed {
        at: range.at + start - range.from,
        size: end - start,
        from: next.from + start - next.at,
      })
    }
  }

  parts
}

pub spec fn is_part_of_both(part: Borrowed, ranges: [Borrowed], onward: [Borrowed]) -> Bool {
  any range in ranges {
    any next in onward {
      middle = range.from + part.at - range.at
      range.at <= part.at
        and part.end() <= range.end()
        and next.at <= middle
        and middle + part.size <= next.end()
        and part.from == next.from + middle - next.at
    }
  }
}

pub spec fn are_in_order(ranges: [Borrowed]) -> Bool {
  every i in 1..ranges.size { ranges[i - 1].end() <= ranges[i].at }
}

// A text of this size could borrow these ranges.
pub spec fn are_ranges_of(ranges: [Borrowed], size: Int) -> Bool {
  are_in_order(ranges) and every range in ranges { range.end() <= size }
}

// The same, for a `require`, which may run and so can't call a spec function.
pub fn can_borrow(ranges: [Borrowed], size: Size) -> Bool {
  claim never panics
  claim result == are_ranges_of(ranges, size)

  var covered = 0
  for range in ranges {
    if range.at < covered or range.end() > size { return false }
    covered = range.end()
  }

  true
}

pub spec fn are_true_copies(ranges: [Borrowed], text: [u8], base: [u8]) -> Bool {
  are_in_order(ranges) and every range in ranges { is_true_copy(range, text, base) }
}

pub proof fn composed_is_true(
  ranges: [Borrowed],
  onward: [Borrowed],
  parts: [Borrowed],
  text: [u8],
  middle: [u8],
  base: [u8],
) {
  require are_true_copies(ranges, text, middle) and are_true_copies(onward, middle, base)
  require every part in parts { is_part_of_both(part, ranges, onward) }
  claim every part in parts { is_true_copy(part, text, base) }
}

pub spec fn is_true_copy(range: Borrowed, text: [u8], base: [u8]) -> Bool {
  range.at + range.size <= text.size
    and range.from + range.size <= base.size
    and every i in 0..range.size { text[range.at + i] == base[range.from + i] }
}

inline fn starts_alike(text: [u8], at: Size, base: [u8], from: Size) -> Bool {
  claim if result {
    at < text.size and from < base.size and text[at] == base[from]
  }

  from + anchor_size <= base.size
    and text.load_le64(at) == base.load_le64(from)
    and text.load_le64(at + 8) == base.load_le64(from + 8)
}

// The longest range that pairs `at` with `from`, and doesn't start before `earliest`.
fn stretch(text: [u8], at: Size, base: [u8], from: Size, earliest: Size) -> Borrowed {
  claim is_true_copy(result, text, base)
  claim earliest <= result.at <= at <= result.end()
  claim if at < text.size and from < base.size and text[at] == base[from] { at < result.end() }

  before = text[earliest..at].common_suffix(base[..from]).size
  after = text[at..].common_prefix(base[from..]).size
  Borrowed { at: at - before, size: before + after, from: from - before }
}

// Each slot has the number of an anchor. One that was never filled has 0, which is a harmless
// guess, since every guess is compared with the text.
type Anchors { slots: List<u32> }
  claim not @slots.is_empty()

fn Anchors.of(base: [u8]) -> Anchors {
  // Past 64 GiB, the base can only be reached by stretching.
  count = min(base.size / anchor_size, 1 << 32)
  var anchors = Anchors { slots: List.filled(max(2 * count, 1), u32(0)) }

  // The earliest anchor keeps a contested slot, since it has the most text after it to match.
  for number in reverse 0..count {
    slot = anchors.slot(base, number * anchor_size)
    anchors.slots[slot] = u32(number)
  }

  anchors
}

// Where the base may have the anchor that the text has at `at`.
inline fn Anchors.guess(self, text: [u8], at: Size) -> Size {
  Int(@slots[@slot(text, at)]) * anchor_size
}

inline fn Anchors.slot(self, bytes: [u8], at: Size) -> Int {
  first = bytes.load_le64(at) *% 0x9e37_79b9_7f4a_7c15
  hash = (first.rotate_left(32) ^ bytes.load_le64(at + 8)) *% 0xbf58_476d_1ce4_e5b9
  Int(hash.mul_high(u64(@slots.size)))
}
