// Bitmaps, and runs of ones in their words.

pub const word_bits = 64

// Whether the word has this many ones side by side, from the bit `start` up.
pub spec fn has_ones(word: u64, start: Int, count: Int) -> Bool {
  0 <= start
    and start + count <= word_bits
    and every bit in start..start + count { has_bit(word, bit) }
}

// A word with ones in the bits from..to.
pub fn bit_range(from: Int, to: Int) -> u64 {
  require 0 <= from < to <= word_bits
  claim every bit in 0..64 { has_bit(result, bit) == (from <= bit < to) }
  claim never panics

  (u64.max_value() >> (word_bits - (to - from))) <<% from
}

// The bit at which the lowest run of at least this many ones starts.
pub fn find_ones(word: u64, count: Int) -> Int? {
  require count >= 1
  claim if result is some(start) { has_ones(word, start, count) }
  claim every start in 0..(result else word_bits) { not has_ones(word, start, count) }
  claim never panics
  claim terminates

  if count > word_bits { return none }

  // A bit stays set if `covered` ones start there, and each pass doubles that at most.
  var starts = word, covered = 1
  while covered < count {
    invariant every bit in 0..64 { has_bit(starts, bit) == has_ones(word, bit, covered) }

    shift = min(covered, count - covered)
    starts &= starts >> shift
    covered += shift
  }

  if starts == 0 { none } else { starts.trailing_zeros() }
}

// The length of the longest run of ones.
pub fn longest_ones(word: u64) -> Int {
  claim 0 <= result <= word_bits
  claim any start in 0..=word_bits { has_ones(word, start, result) }
  claim every start in 0..word_bits { not has_ones(word, start, result + 1) }
  claim never panics
  claim terminates

  if word == u64.max_value() {
    prove has_ones(word, 0, word_bits)
    return word_bits
  }

  var rest = word, longest = 0

  // `rest` is the word without its first `passed` bits, and the longest run so far starts at
  // `best`.
  spec var passed = 0
  spec var best = 0
  while rest != 0 {
    invariant 0 <= passed <= word_bits and 0 <= longest <= word_bits and rest != u64.max_value()
    invariant every bit in 0..64 { has_bit(rest, bit) == has_bit(word, passed + bit) }
    invariant 0 <= best <= word_bits and has_ones(word, best, longest)
    invariant every start in 0..passed { not has_ones(word, start, longest + 1) }
    decreases word_bits - passed

    spec gap = rest.trailing_zeros()
    proof {
      lowest_one(rest)
      shifts_down(rest, gap)
    }

    rest >>= rest.trailing_zeros()
    spec passed += gap
    prove every bit in 0..64 { has_bit(rest, bit) == has_bit(word, passed + bit) }
    run = (~rest).trailing_zeros()

    prove run >= 1 and has_bit(word, passed + run - 1) and not has_bit(word, passed + run)
    spec best = if run > longest { passed } else { best }
    longest = max(longest, run)
    rest >>= run
    spec passed += run
  }

  prove every bit in passed..word_bits { not has_bit(word, bit) }

  longest
}

pub proof fn lowest_one(word: u64) {
  claim if word != 0 { has_bit(word, word.trailing_zeros()) } by bits
  claim every bit in 0..64 {
    if word == 0 or bit < word.trailing_zeros() { not has_bit(word, bit) }
  } by bits
}

pub proof fn ones_at_ends(word: u64) {
  spec low = (~word).trailing_zeros()
  spec high = (~word).leading_zeros()

  claim every bit in 0..64 {
    if bit < low or bit >= 64 - high { has_bit(word, bit) }
  } by bits

  claim not has_bit(word, low) and not has_bit(word, 63 - high) by bits
  claim (low == 64) == (word == u64.max_value()) by bits
}

proof fn shifts_down(word: u64, shift: Int) {
  require 0 <= shift < word_bits
  claim every bit in 0..64 { has_bit(word >> shift, bit) == has_bit(word, bit + shift) } by bits
  claim if word != u64.max_value() { word >> shift != u64.max_value() } by bits
}

// Whether a bit of a whole bitmap is set. Those beyond its ends aren't.
pub spec fn is_set(words: [u64], bit: Int) -> Bool {
  opaque
  0 <= bit < words.size * word_bits and has_bit(words[bit / word_bits], bit % word_bits)
}

pub spec fn all_set(words: [u64], from: Int, to: Int) -> Bool {
  every bit in from..to { is_set(words, bit) }
}

pub proof fn bits_of_word(words: [u64], at: Int) {
  require 0 <= at < words.size
  claim every bit in 0..word_bits {
    has_bit(words[at], bit) == is_set(words, at * word_bits + bit)
  }

  claim every bit in at * word_bits..(at + 1) * word_bits {
    is_set(words, bit) == has_bit(words[at], bit - at * word_bits)
  }
}

pub inline fn set_bit(edit words: [u64], bit: Size, to: Bool) {
  proved require bit < words.size * word_bits
  claim every other in 0..words.size * word_bits {
    is_set(words, other) == if other == bit { to } else { is_set(old words, other) }
  }

  claim never panics

  mask = u64(1) << (bit % word_bits)
  if to { words[bit / word_bits] |= mask } else { words[bit / word_bits] &= ~mask }
}

// Moves the cursor past the next set bit and returns that, or else moves it to the next word.
pub inline fn next_set_bit(words: [u64], edit cursor: Size) -> Size? {
  proved require cursor < words.size * word_bits <= 1 << 32
  claim old cursor < cursor <= words.size * word_bits
  claim if result is some(bit) { is_set(words, bit) and cursor == bit + 1 }
  claim every bit in old cursor..(result else cursor) { not is_set(words, bit) }
  claim never panics

  ahead = words[cursor / word_bits] >> (cursor % word_bits)
  proof { shifts_down(words[cursor / word_bits], cursor % word_bits) }

  if ahead == 0 {
    cursor = (cursor / word_bits + 1) * word_bits
    return none
  }

  bit = cursor + ahead.trailing_zeros()
  cursor = bit + 1
  bit
}
