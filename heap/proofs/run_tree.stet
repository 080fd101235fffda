// Why a tree that's right at each node, given the two below it, finds every run and only real ones.

part of run_tree

// Whether a full tree with this many leaves has a level of `width` nodes.
spec fn is_level(width: Int, leaves: Int) -> Bool {
  decreases leaves - width

  width >= 1 and (width == leaves or width < leaves and is_level(2 * width, leaves))
}

// The number of nodes on a node's level, which is also the number of the first.
spec fn width_of(node: Int) -> Int {
  claim if node >= 1 { 1 <= result <= node < 2 * result }

  if node <= 1 { 1 } else { 2 * width_of(node / 2) }
}

// How many bits a node covers, and where they start.
spec fn span_of(node: Int, leaves: Int) -> Int {
  decreases leaves - node
  claim result >= word_bits

  if 1 <= node < leaves { 2 * span_of(2 * node, leaves) } else { word_bits }
}

spec fn start_of(node: Int, leaves: Int) -> Int {
  decreases leaves - node

  if 1 <= node < leaves { start_of(2 * node, leaves) } else { (node - leaves) * word_bits }
}

spec fn is_full_tree(leaves: Int) -> Bool {
  1 <= leaves <= 1 << 25
    and is_level(1, leaves)
    and span_of(1, leaves) == leaves * word_bits
    and width_of(leaves) == leaves
}

spec fn fits(runs: Runs, span: Int) -> Bool { runs.at_start <= span and runs.at_end <= span }

spec fn has_shape(tree: [Runs], leaves: Int) -> Bool {
  is_full_tree(leaves)
    and tree.size == 2 * leaves
    and every node in 1..tree.size { fits(tree[node], span_of(node, leaves)) }
}

spec fn describes_word(runs: Runs, word: u64) -> Bool {
  opaque
  has_ones(word, 0, runs.at_start)
    and not has_bit(word, runs.at_start)
    and has_ones(word, word_bits - runs.at_end, runs.at_end)
    and not has_bit(word, 63 - runs.at_end)
    and (any start in 0..=word_bits { has_ones(word, start, runs.longest) })
    and every start in 0..word_bits { not has_ones(word, start, runs.longest + 1) }
}

spec fn describes_halves(runs: Runs, low: Runs, high: Runs, half: Int) -> Bool {
  runs.at_start == low.at_start + (if low.at_start == half { high.at_start } else { 0 })
    and runs.at_end == high.at_end + (if high.at_end == half { low.at_end } else { 0 })
    and runs.longest == max(max(low.longest, high.longest), low.at_end + high.at_start)
}

spec fn is_current(tree: [Runs], words: [u64], node: Int) -> Bool {
  require tree.size == 2 * words.size, 1 <= node < tree.size

  if node >= words.size { return describes_word(tree[node], words[node - words.size]) }
  describes_halves(tree[node], tree[2 * node], tree[2 * node + 1], span_of(2 * node, words.size))
}

proof fn doubles(width: Int, leaves: Int) {
  require is_level(width, leaves)
  decreases leaves - width
  claim is_level(width, 2 * leaves) and span_of(width, 2 * leaves) == 2 * span_of(width, leaves)

  if width < leaves { doubles(2 * width, leaves) }
}

proof fn has_width(node: Int, width: Int) {
  require width == width_of(width), width <= node < 2 * width
  claim width_of(node) == width

  if node > 1 { has_width(node / 2, width / 2) }
}

proof fn has_level(node: Int, leaves: Int) {
  require is_full_tree(leaves), 1 <= node < 2 * leaves
  claim is_level(width_of(node), leaves) and span_of(width_of(node), leaves) <= 1 << 31

  if node > 1 { has_level(node / 2, leaves) }
}

// The nodes of a level cover spans of one size, end to end.
proof fn same_level(width: Int, node: Int, leaves: Int) {
  require is_level(width, leaves), width <= node < 2 * width
  decreases leaves - width
  claim span_of(node, leaves) == span_of(width, leaves)
  claim start_of(width, leaves) == 0
  claim if node + 1 < 2 * width {
    start_of(node + 1, leaves) == start_of(node, leaves) + span_of(node, leaves)
  }

  if width < leaves {
    same_level(2 * width, 2 * node, leaves)
    same_level(2 * width, 2 * node + 1, leaves)
  }
}

proof fn root_is_whole(leaves: Int) {
  require is_full_tree(leaves)
  claim start_of(1, leaves) == 0

  same_level(1, 1, leaves)
}

// A node's span is its two children's, end to end.
proof fn halves(node: Int, leaves: Int) {
  require is_full_tree(leaves), 1 <= node < leaves

  spec half = span_of(2 * node, leaves)
  claim span_of(node, leaves) == 2 * half
    and span_of(2 * node + 1, leaves) == half
    and half <= 1 << 30
  claim start_of(2 * node, leaves) == start_of(node, leaves)
  claim start_of(2 * node + 1, leaves) == start_of(node, leaves) + half

  has_level(node, leaves)
  same_level(2 * width_of(node), 2 * node, leaves)
  same_level(2 * width_of(node), 2 * node + 1, leaves)
}

// The runs that a node has at its ends are real.
proof fn ends_are_set(tree: [Runs], words: [u64], node: Int) {
  require describes(tree, words), 1 <= node < tree.size
  decreases tree.size - node

  spec start = start_of(node, words.size)
  spec end = start + span_of(node, words.size)
  claim all_set(words, start, start + tree[node].at_start)
  claim all_set(words, end - tree[node].at_end, end)

  if node < words.size {
    halves(node, words.size)
    ends_are_set(tree, words, 2 * node)
    ends_are_set(tree, words, 2 * node + 1)
  }
}

// A node accounts for every real run in its span.
proof fn run_is_seen(tree: [Runs], words: [u64], node: Int, from: Int, to: Int) {
  require describes(tree, words), 1 <= node < tree.size

  spec start = start_of(node, words.size)
  spec end = start + span_of(node, words.size)

  require start <= from < to <= end, all_set(words, from, to)
  decreases tree.size - node

  claim tree[node].longest >= to - from
  claim if from == start { tree[node].at_start >= to - from }
  claim if to == end { tree[node].at_end >= to - from }

  if node < words.size {
    halves(node, words.size)
    middle = start_of(2 * node + 1, words.size)
    if from < middle { run_is_seen(tree, words, 2 * node, from, min(to, middle)) }
    if to > middle {
      run_is_seen(tree, words, 2 * node + 1, max(from, middle), to)
    }
  } else {
    word = words[node - words.size]
    prove has_ones(word, from - start, to - from)
  }
}

proof fn clear_tree_is_current(tree: [Runs], words: [u64]) {
  require is_full_tree(words.size), tree.size == 2 * words.size
  require every word in words { word == 0 }
  require every runs in tree { runs == Runs {} }
  claim describes(tree, words)
}
