import random

fn plain_find_run(is_free: [Bool], size: Int) -> Int? {
  var run = 0
  for piece, free in is_free {
    run = if free { run + 1 } else { 0 }
    if run == size { return piece + 1 - size }
  }

  none
}

type Pieces = Int where 1 <= it <= 600

test "it agrees with a list of flags" (pieces: Pieces, seed: u64) {
  var map = FreeMap.new(pieces), is_free = List.filled(pieces, true), rng = random.new(seed)
  for _ in 0..150 {
    size = 1 + rng.below(if rng.below(3) == 0 { 200 } else { 6 })
    match rng.below(4) {
      0 => {
        expected = plain_find_run(is_free, size)
        expect map.take_run(size) == expected
        if expected is some(start) { is_free[start..start + size].fill(false) }
      }
      1 => {
        var taken = List.filled(min(size, map.count), u32(0))
        map.take_scattered(edit taken)
        for piece in taken {
          expect is_free.find(true) == Int(piece)
          is_free[piece] = false
        }
      }
      else => {
        start = rng.below(pieces)
        used = min(size, is_free[start..].find(true) else (pieces - start))
        if used > 0 { map.give_back(start, used) }
        is_free[start..start + used].fill(true)
      }
    }

    expect map.count == is_free.count(free => free)
  }
}

test "the whole map is one run, and its padding is never handed out" {
  pieces = each(1, 63, 64, 65, 128, 129, 1000)
  var map = FreeMap.new(pieces)
  expect map.take_run(pieces + 1) is none
  expect map.take_run(pieces) == 0
  expect map.take_run(1) is none
}

test "pieces that are freed one by one join into a run across words" {
  var map = FreeMap.new(512)
  _ = map.take_run(512)
  for piece in 100..400 {
    if piece != 256 { map.give_back(piece, 1) }
  }

  expect map.take_run(157) is none
  map.give_back(256, 1)
  expect map.take_run(300) == 100
}
