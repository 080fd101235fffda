// A tree over a bitmap, which finds the lowest run of set bits of any length, or shows that there
// is none, in logarithmic time. Node 1 is the root, the halves of node n are 2n and 2n + 1, and
// each word has a leaf.

part proofs/run_tree

import ./bits {
  all_set, bits_of_word, find_ones, has_ones, is_set, longest_ones, ones_at_ends, word_bits,
}
import ./memory { written_list }

// The lengths of three runs in a span of bits: those at its two ends, and the longest.
pub data Runs { at_start: u32 = 0, at_end: u32 = 0, longest: u32 = 0 }

// Whether every node is up to date with the words below it.
pub spec fn describes(tree: [Runs], words: [u64]) -> Bool {
  opaque
  has_shape(tree, words.size) and every node in 1..tree.size { is_current(tree, words, node) }
}

// The fewest words that have this many bits and make a full tree, all clear, and their tree.
pub fn empty(bits: Int) -> (List<u64>, List<Runs>) {
  require bits <= 1 << 31
  claim describes(result.1, result.0) and bits <= result.0.size * word_bits <= 1 << 31
  claim every word in result.0 { word == 0 }
  claim never panics

  var size = 1
  while size * word_bits < bits {
    invariant is_full_tree(size) and size.is_power_of_two()

    proof doubles(1, size)
    size *= 2
  }

  words = written_list(size, u64(0))
  tree = written_list(2 * size, Runs {})
  proof clear_tree_is_current(tree, words)
  (words, tree)
}

// Where the lowest run of this many set bits starts.
pub fn find_run(tree: [Runs], words: [u64], size: Size) -> Size? {
  require size >= 1
  proved require describes(tree, words)
  claim if result is some(start) {
    start + size <= words.size * word_bits and all_set(words, start, start + size)
  }

  claim if result is none {
    every start in 0..words.size * word_bits { not all_set(words, start, start + size) }
  }

  claim never panics
  claim terminates

  proof { root_is_whole(words.size) }

  if tree[1].longest < size {
    prove every start in 0..words.size * word_bits { not all_set(words, start, start + size) } by {
      if all_set(words, start, start + size) { run_is_seen(tree, words, 1, start, start + size) }
    }

    return none
  }

  var node = 1, start = 0, span = words.size * word_bits
  while node < words.size {
    invariant 1 <= node < tree.size and tree[node].longest >= size
    invariant start == start_of(node, words.size) and span == span_of(node, words.size)
    invariant 0 <= start and start + span <= words.size * word_bits
    decreases tree.size - node

    proof {
      halves(node, words.size)
      ends_are_set(tree, words, 2 * node)
      ends_are_set(tree, words, 2 * node + 1)
    }

    span /= 2
    node *= 2
    low = tree[node]
    if low.longest >= size { continue }
    if low.at_end + tree[node + 1].at_start >= size { return start + span - low.at_end }
    node += 1
    start += span
  }

  start + (find_ones(words[node - words.size], size) else panic("a leaf describes its word"))
}

// Brings the tree up to date with the words first..=last, which are all that have changed.
pub fn refresh(
  edit tree: [Runs],
  words: [u64],
  first: Size,
  last: Size,
  earlier: ProofOnly<List<u64>>,
) {
  proved require describes(tree, earlier)
    and earlier.size == words.size
    and first <= last < words.size
  proved require every at in 0..words.size { first <= at <= last or words[at] == earlier[at] }
  claim describes(tree, words)
  claim never panics
  claim terminates

  for at in first..last + 1 {
    invariant every node in 1..tree.size {
      words.size + at <= node <= words.size + last
        or (words.size + first) / 2 <= node <= (words.size + last) / 2
        or is_current(tree, words, node)
    }

    tree[words.size + at] = runs_in(words[at])
  }

  var low = words.size + first, high = words.size + last, half = word_bits, has_changed = true
  spec var width = words.size
  proof has_width(low, width)
  while low > 1 and has_changed {
    invariant has_shape(tree, words.size)
      and 1 <= width <= low <= high < 2 * width
      and width <= words.size
    invariant width == width_of(low) and half == span_of(width, words.size)
    invariant every node in 1..tree.size {
      has_changed and low / 2 <= node <= high / 2 or is_current(tree, words, node)
    }

    decreases low

    low /= 2
    high /= 2
    spec width = width_of(low)
    proof has_level(low, words.size)
    prove span_of(width, words.size) == 2 * half
    has_changed = false
    for node in low..high + 1 {
      invariant every other in 1..tree.size {
        node <= other <= high
          or has_changed and low / 2 <= other <= high / 2
          or is_current(tree, words, other)
      }

      proof {
        same_level(width, node, words.size)
        halves(node, words.size)
      }

      runs = joined(tree[2 * node], tree[2 * node + 1], half)
      if runs != tree[node] { has_changed = true }
      tree[node] = runs
    }

    half *= 2
  }
}

fn runs_in(word: u64) -> Runs {
  claim describes_word(result, word) and fits(result, word_bits)
  claim never panics

  proof ones_at_ends(word)
  Runs {
    at_start: u32((~word).trailing_zeros()),
    at_end: u32((~word).leading_zeros()),
    longest: u32(longest_ones(word)),
  }
}

// The runs of two neighboring spans, each of `half` bits, taken together.
fn joined(low: Runs, high: Runs, half: Int) -> Runs {
  Runs {
    at_start: if low.at_start == half { low.at_start + high.at_start } else { low.at_start },
    at_end: if high.at_end == half { low.at_end + high.at_end } else { high.at_end },
    longest: max(max(low.longest, high.longest), low.at_end + high.at_start),
  }
}
