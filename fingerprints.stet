// Samples a text, so that texts with passages in common tend to have fingerprints in common.
//
// Every window of 32 bytes is hashed, and a hash is sampled if it's small enough. That depends on
// the window's bytes and not on its position, so an insertion only disturbs the samples around it.

import splitmix
import ./matching { Borrowed }

pub type Fingerprint = u64

// A fingerprint, and where the first window that has it ends.
pub data Sample { fingerprint: Fingerprint, end: Size }

// A text's fingerprints, sorted, for comparing it with another.
pub type Sketch { pub readonly fingerprints: List<Fingerprint> }

// The hash shifts by two bits for each byte, so a byte has left it this many bytes later.
const window_size = 32

// A text gets about `base_count` samples, plus one for every `spacing` bytes so that an excerpt
// can find a long book.
const base_count = 32
const spacing = 1024

const fewest_wanted = 8
const byte_hashes: [u64; 256] = hash_every_byte()

fn hash_every_byte() -> [u64; 256] {
  var hashes = [u64(0); 256], state: u64 = 0
  for edit hash in hashes { hash = splitmix.next(edit state) }
  hashes
}

// Returns different fingerprints, in the text's order.
pub fn sample(text: [u8]) -> List<Sample> {
  claim never panics

  wanted = base_count + text.size / spacing
  var one_in = max(text.size / wanted, 1)
  loop {
    decreases one_in

    samples = sample_one_in(text, one_in)
    if samples.size >= fewest_wanted or one_in == 1 { return samples }

    // A repetitive text has few different windows, so more of them have to be taken.
    one_in = max(one_in / 16, 1)
  }
}

fn sample_one_in(text: [u8], one_in: Int) -> List<Sample> {
  limit = u64.max_value() / u64(one_in)
  var samples = List<Sample>(), seen = Set<Fingerprint>(), hash: u64 = 0
  for at, byte in text {
    hash = (hash <<% 2) +% byte_hashes[byte]
    if hash <= limit and at + 1 >= window_size and seen.add(hash) {
      samples.push(Sample { fingerprint: hash, end: at + 1 })
    }
  }

  samples
}

pub fn Sketch.of(fingerprints: [Fingerprint]) -> Sketch {
  Sketch { fingerprints: fingerprints.sorted() }
}

// This goes through the shorter of the two, so that comparing an excerpt with its book is quick.
pub fn Sketch.count_shared(self, other: Sketch) -> Size {
  if @fingerprints.size <= other.fingerprints.size {
    @fingerprints.count(fingerprint => other.has(fingerprint))
  } else {
    other.fingerprints.count(fingerprint => @has(fingerprint))
  }
}

pub fn Sketch.has(self, wanted: Fingerprint) -> Bool {
  @fingerprints.get(@fingerprints.partition_point(fingerprint => fingerprint < wanted)) == wanted
}

// The fingerprints of the windows that don't lie wholly in one borrowed range. Both lists have to
// be in the text's order.
pub fn not_borrowed(samples: [Sample], ranges: [Borrowed]) -> List<Fingerprint> {
  var own = List<Fingerprint>(), next = 0
  for found in samples {
    while next < ranges.size and ranges[next].end() < found.end { next += 1 }
    is_borrowed = next < ranges.size and ranges[next].at <= found.end - window_size
    if not is_borrowed { own.push(found.fingerprint) }
  }

  own
}
