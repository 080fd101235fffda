// Which pieces are free. A tree over a bitmap finds the lowest free run of any length, or shows
// that there is none, in logarithmic time.

import ./bits { bit_range, find_ones, longest_ones, word_bits }
import ./space { Capacity }

// The lengths of three free runs in a span of pieces: those at its two ends, and the longest.
data Runs { at_start: u32 = 0, at_end: u32 = 0, longest: u32 = 0 }

pub type FreeMap {
  // A set bit is a free piece. Zeros pad the list to a size that's a power of two.
  words: List<u64>,
  // Node 1 is the root, the halves of node n are 2n and 2n + 1, and each word has a leaf.
  tree: List<Runs>,
  pub readonly count: Size,
}

pub fn FreeMap.new(pieces: Capacity) -> FreeMap {
  claim result.count == pieces

  var size = 1
  while size * word_bits < pieces { size *= 2 }

  var map = FreeMap {
    words: List.filled(size, u64(0)),
    tree: List.filled(2 * size, Runs {}),
    count: 0,
  }

  if pieces > 0 { map.give_back(0, pieces) }
  map
}

// Takes the lowest run of this many free pieces, and returns its first.
pub fn FreeMap.take_run(edit self, size: Size) -> Size? {
  require size >= 1
  claim if result is none { identical(self, old self) } else { @count == old @count - size }

  start = try @find_run(size)
  @set_range(start, start + size, is_free: false)
  @count -= size
  start
}

// Takes the lowest free pieces, wherever they are, and fills `pieces` with their numbers.
pub fn FreeMap.take_scattered(edit self, edit pieces: [u32]) {
  require pieces.size <= @count
  claim @count == old @count - pieces.size

  var taken = 0
  while taken < pieces.size {
    lowest = @find_run(1) else panic("the bitmap has as many free pieces as were counted")
    at = lowest / word_bits
    var word = @words[at]
    while word != 0 and taken < pieces.size {
      pieces[taken] = u32(at * word_bits + word.trailing_zeros())
      word &= word - 1
      taken += 1
    }

    @words[at] = word
    @refresh(at, at)
  }

  @count -= pieces.size
}

pub fn FreeMap.give_back(edit self, start: Size, size: Size) {
  require size >= 1
  claim @count == old @count + size

  @set_range(start, start + size, is_free: true)
  @count += size
}

fn FreeMap.find_run(self, size: Size) -> Size? {
  if @tree[1].longest < size { return none }

  var node = 1, start = 0, span = @words.size * word_bits
  while node < @words.size {
    span /= 2
    node *= 2
    low = @tree[node]
    if low.longest >= size { continue }
    if low.at_end + @tree[node + 1].at_start >= size { return start + span - low.at_end }
    node += 1
    start += span
  }

  start + (find_ones(@words[node - @words.size], size) else panic("a leaf describes its word"))
}

fn FreeMap.set_range(edit self, start: Size, end: Size, is_free: Bool) {
  first = start / word_bits
  last = (end - 1) / word_bits
  for at in first..=last {
    base = at * word_bits
    mask = bit_range(max(start - base, 0), min(end - base, word_bits))
    if (@words[at] & mask) != (if is_free { 0 } else { mask }) {
      panic("no piece is freed twice or taken twice")
    }

    @words[at] ^= mask
  }

  @refresh(first, last)
}

// Brings the tree up to date with the words first..=last.
fn FreeMap.refresh(edit self, first: Size, last: Size) {
  for at in first..=last { @tree[@words.size + at] = runs_in(@words[at]) }

  var low = @words.size + first, high = @words.size + last, half = word_bits, has_changed = true
  while low > 1 and has_changed {
    low /= 2
    high /= 2
    has_changed = false
    for node in low..=high {
      runs = joined(@tree[2 * node], @tree[2 * node + 1], half)
      if runs != @tree[node] { has_changed = true }
      @tree[node] = runs
    }

    half *= 2
  }
}

fn runs_in(word: u64) -> Runs {
  Runs {
    at_start: u32((~word).trailing_zeros()),
    at_end: u32((~word).leading_zeros()),
    longest: u32(longest_ones(word)),
  }
}

// The runs of two neighboring spans, each of `half` pieces, taken together.
fn joined(low: Runs, high: Runs, half: Int) -> Runs {
  Runs {
    at_start: if low.at_start == half { low.at_start + high.at_start } else { low.at_start },
    at_end: if high.at_end == half { low.at_end + high.at_end } else { high.at_end },
    longest: max(max(low.longest, high.longest), low.at_end + high.at_start),
  }
}
