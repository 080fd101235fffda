// Runs of ones in a word of a bitmap.

pub const word_bits = 64

// A word with ones in the bits from..to.
pub fn bit_range(from: Int, to: Int) -> u64 {
  require 0 <= from < to <= word_bits

  (u64.max_value() >> (word_bits - (to - from))) <<% from
}

// The bit at which the lowest run of at least this many ones starts.
pub fn find_ones(word: u64, count: Int) -> Int? {
  require count >= 1

  if count > word_bits { return none }

  // A bit stays set if `covered` ones start there, and each pass doubles that at most.
  var starts = word, covered = 1
  while covered < count {
    shift = min(covered, count - covered)
    starts &= starts >> shift
    covered += shift
  }

  if starts == 0 { none } else { starts.trailing_zeros() }
}

// The length of the longest run of ones.
pub fn longest_ones(word: u64) -> Int {
  if word == u64.max_value() { return word_bits }

  var rest = word, longest = 0
  while rest != 0 {
    rest >>= rest.trailing_zeros()
    run = (~rest).trailing_zeros()
    longest = max(longest, run)
    rest >>= run
  }

  longest
}
