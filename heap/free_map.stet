// Which pieces are free: a bitmap, a count of its bits, and a tree that finds runs of them.

import ./bits { bit_range, bits_of_word, is_set, word_bits }
import ./run_tree { Runs }
import ./space { Capacity }

pub type FreeMap {
  // A set bit is a free piece. Zeros pad the list to a size that's a power of two.
  words: List<u64>,
  tree: List<Runs>,
  pub readonly count: Size,
  // The same thing said plainly, with a flag for each piece.
  pub readonly is_free: ProofOnly<List<Bool>>,
}
  claim @count == @is_free.count(free => free)
  claim stands_for(@words, @is_free)
  claim run_tree.describes(@tree, @words)

// Code can't compare a proof-only field, and this one follows from the words.
pub FreeMap is Equal {
  fn equals(self, other: FreeMap) -> Bool {
    @words == other.words and @tree == other.tree and @count == other.count
  }
}

spec fn stands_for(words: [u64], flags: [Bool]) -> Bool {
  opaque
  flags.size <= words.size * word_bits <= 1 << 31 and every piece in 0..words.size * word_bits {
    is_set(words, piece) == (piece < flags.size and flags[piece])
  }
}

pub spec fn is_free_run(is_free: [Bool], start: Int, size: Int) -> Bool {
  0 <= start
    and start + size <= is_free.size
    and every piece in start..start + size { is_free[piece] }
}

pub spec fn has_free_run(is_free: [Bool], size: Int) -> Bool {
  any start in 0..is_free.size { is_free_run(is_free, start, size) }
}

// The flags, with those in start..end replaced.
pub spec fn with_range(flags: [Bool], start: Int, end: Int, flag: Bool) -> List<Bool> {
  require 0 <= start <= end <= flags.size
  decreases end - start
  claim result.size == flags.size
  claim every at in 0..flags.size {
    result[at] == if start <= at < end { flag } else { flags[at] }
  }

  claim if every at in start..end { flags[at] != flag } {
    result.count(free => free)
      == flags.count(free => free) + if flag { end - start } else { start - end }
  }

  if start == end {
    flags
  } else {
    with_range(flags, start, end - 1, flag).with_item_at(end - 1, flag)
  }
}

pub proof fn run_is_counted(is_free: [Bool], size: Int) {
  require size >= 0
  claim if has_free_run(is_free, size) { size <= is_free.count(free => free) }

  prove every start in 0..is_free.size {
    if is_free_run(is_free, start, size) { size <= is_free.count(free => free) }
  } by {
    prove with_range(is_free, start, start + size, false).count(free => free) >= 0
  }
}

pub fn FreeMap.new(pieces: Capacity) -> FreeMap {
  claim result.count == pieces
    and result.is_free.size == pieces
    and is_free_run(result.is_free, 0, pieces)
  claim never panics

  (words, tree) = run_tree.empty(pieces)

  var map = FreeMap {
    words,
    tree,
    count: 0,
    is_free: proof_only(range_list(0, pieces).map(_ => false)),
  }

  if pieces > 0 { map.give_back(0, pieces) }
  map
}

// Takes the lowest run of this many free pieces, and returns its first.
pub fn FreeMap.take_run(edit self, size: Size) -> Size? {
  require size >= 1
  spec was_free = old @is_free

  claim (result is not none) == has_free_run(was_free, size)
  claim if result is some(start) {
    is_free_run(was_free, start, size)
      and @is_free == with_range(was_free, start, start + size, false)
  }

  claim if result is none { identical(self, old self) } else { @count == old @count - size }
  claim if size == 1 and old @count > 0 { result is not none }
  claim never panics
  claim terminates

  start = try @find_run(size)
  @set_range(start, start + size, is_free: false)
  start
}

// Takes the lowest free pieces, wherever they are, and fills `pieces` with their numbers.
pub fn FreeMap.take_scattered(edit self, edit pieces: [u32]) {
  proved require pieces.size <= @count
  claim @count == old @count - pieces.size
  claim were_taken(pieces, old @is_free, @is_free)
  claim never panics
  claim terminates

  var taken = 0
  while taken < pieces.size {
    invariant 0 <= taken <= pieces.size and @count == old @count - taken
    decreases pieces.size - taken

    lowest = @find_run(1) else panic("the bitmap has as many free pieces as were counted")
    spec before = @is_free
    spec earlier = pieces[..taken]
    more = @take_from_word(lowest / word_bits, edit pieces[taken..], proof_only(lowest))
    proof both_were_taken(earlier, pieces[taken..][..more], old @is_free, before, @is_free)
    taken += more
  }
}

// These pieces, which all differ, were free and now aren't. Nothing else has changed.
pub spec fn were_taken(pieces: [u32], before: [Bool], after: [Bool]) -> Bool {
  after.size == before.size
    and (every piece in pieces { piece < before.size and before[piece] and not after[piece] })
    and (every j in 0..pieces.size {
      every i in 0..j { pieces[i] != pieces[j] }
    })
    and every piece in 0..before.size { after[piece] == before[piece] or pieces.has(u32(piece)) }
}

proof fn both_were_taken(a: [u32], b: [u32], before: [Bool], between: [Bool], after: [Bool]) {
  require were_taken(a, before, between), were_taken(b, between, after)
  claim were_taken(a + b, before, after)
}

// Fills the start of `pieces` with as many of one word's free pieces as fit, and returns how many.
fn FreeMap.take_from_word(edit self, at: Size, edit pieces: [u32], lowest: ProofOnly<Int>) -> Size {
  proved require pieces.size > 0 and is_free_run(@is_free, lowest, 1) and at == lowest / word_bits
  claim 1 <= result <= pieces.size and @count == old @count - result
  claim were_taken(pieces[..result], old @is_free, @is_free)
  claim never panics
  claim terminates

  proof {
    unfold stands_for(@words, @is_free)
    bits_of_word(@words, at)
  }

  prove is_set(@words, lowest)
  var word = @words[at], taken = 0
  spec var flags = @is_free
  spec base = at * word_bits
  while word != 0 and taken < pieces.size {
    invariant flags.count(free => free) == @count - taken
    invariant were_taken(pieces[..taken], @is_free, flags)
    invariant every bit in 0..word_bits {
      has_bit(word, bit) == (base + bit < flags.size and flags[base + bit])
    }

    invariant every piece in 0..flags.size {
      base <= piece < base + word_bits or flags[piece] == @is_free[piece]
    }

    decreases pieces.size - taken

    pieces[taken] = u32(at * word_bits + word.trailing_zeros())
    spec flags = flags.with_item_at(pieces[taken], false)
    word &= word - 1
    taken += 1
  }

  spec earlier_words = @words
  @words[at] = word
  @count -= taken
  @is_free = proof_only(flags)
  prove every piece in 0..@words.size * word_bits {
    is_set(@words, piece) == (piece < flags.size and flags[piece])
  }

  run_tree.refresh(edit @tree, @words, at, at, proof_only(earlier_words))
  taken
}

pub fn FreeMap.give_back(edit self, start: Size, size: Size) {
  require size >= 1
  proved require start + size <= @is_free.size
    and every piece in start..start + size { not @is_free[piece] }
  claim @count == old @count + size
  claim @is_free == with_range(old @is_free, start, start + size, true)
  claim never panics
  claim terminates

  @set_range(start, start + size, is_free: true)
}

pub fn FreeMap.give_back_scattered(edit self, pieces: [u32]) {
  proved require every piece in pieces { piece < @is_free.size and not @is_free[piece] }
  proved require every j in 0..pieces.size {
    every i in 0..j { pieces[i] != pieces[j] }
  }

  claim @count == old @count + pieces.size
  claim were_taken(pieces, @is_free, old @is_free)
  claim never panics
  claim terminates

  for position, piece in pieces {
    invariant were_taken(pieces[..position], @is_free, old @is_free)

    @give_back(piece, 1)
  }
}

fn FreeMap.find_run(self, size: Size) -> Size? {
  require size >= 1
  claim if result is some(start) {
    is_free_run(@is_free, start, size)
  } else {
    not has_free_run(@is_free, size)
  }

  claim if size == 1 and @count > 0 { result is not none }
  claim never panics
  claim terminates

  run_tree.find_run(@tree, @words, size)
}

fn FreeMap.set_range(edit self, start: Size, end: Size, is_free: Bool) {
  proved require start < end <= @is_free.size
    and every piece in start..end { @is_free[piece] != is_free }
  claim @is_free == with_range(old @is_free, start, end, is_free)
  claim @count == old @count + if is_free { end - start } else { start - end }
  claim never panics
  claim terminates

  spec earlier = @words
  first = start / word_bits
  last = (end - 1) / word_bits
  for at in first..last + 1 {
    invariant every piece in 0..@words.size * word_bits {
      is_set(@words, piece)
        == if start <= piece < min(end, at * word_bits) { is_free } else { is_set(earlier, piece) }
    }

    base = at * word_bits
    mask = bit_range(max(start - base, 0), min(end - base, word_bits))
    proof { bits_of_word(@words, at) }

    if (@words[at] & mask) != (if is_free { 0 } else { mask }) {
      panic("no piece is freed twice or taken twice")
    }

    @words[at] ^= mask
  }

  @is_free = proof_only(with_range(@is_free, start, end, is_free))
  @count += if is_free { end - start } else { start - end }
  prove stands_for(@words, @is_free)
  run_tree.refresh(edit @tree, @words, first, last, proof_only(earlier))
}
