fn plain_find_ones(word: u64, count: Int) -> Int? {
  var run = 0
  for bit in 0..64 {
    run = if ((word >> bit) & 1) == 1 { run + 1 } else { 0 }
    if run == count { return bit + 1 - count }
  }

  none
}

fn expect_plain_answers(word: u64) {
  for count in 1..=65 {
    start = plain_find_ones(word, count)
    expect find_ones(word, count) == start
    expect (longest_ones(word) >= count) == (start is not none)
  }
}

test "runs are found as they are one bit at a time" (a: u64, b: u64) {
  expect_plain_answers(a)
  expect_plain_answers(~(a & b))
}

test "every single run, and every single gap, is measured exactly" {
  for from in 0..64 {
    for to in from + 1..=64 {
      word = bit_range(from, to)
      expect word.count_ones() == to - from and longest_ones(word) == to - from
      expect find_ones(word, to - from) == from and find_ones(word, to - from + 1) is none
      expect longest_ones(~word) == max(from, 64 - to)
    }
  }
}
