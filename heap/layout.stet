// A proof's picture of who has which pieces. A layout has a list of pieces for each owner.

import ./free_map { were_taken, with_range }
import ./space { piece_length }

// Where an element is among those of all the pieces, for an array that has these ones.
pub spec fn place_of(pieces: [Int], index: Int) -> Int {
  require 0 <= index < pieces.size * piece_length

  pieces[index / piece_length] * piece_length + index % piece_length
}

// No piece has two owners, or is listed twice, and none that has an owner is free.
pub spec fn are_apart(layout: [List<Int>], is_free: [Bool]) -> Bool {
  opaque
  (every a in 0..layout.size {
    every i in 0..layout[a].size {
      0 <= layout[a][i] < is_free.size and not is_free[layout[a][i]]
    }
  })
    and (every a in 0..layout.size {
      every i in 0..layout[a].size {
        every b in 0..layout.size {
          every j in 0..layout[b].size {
            if layout[a][i] == layout[b][j] { a == b and i == j }
          }
        }
      }
    })
}

// No two elements have the same place.
pub proof fn places_differ(layout: [List<Int>], is_free: [Bool], a: Int, i: Int, b: Int, j: Int) {
  require are_apart(layout, is_free), 0 <= a < layout.size, 0 <= b < layout.size
  require 0 <= i < layout[a].size * piece_length, 0 <= j < layout[b].size * piece_length
  claim if place_of(layout[a], i) == place_of(layout[b], j) { a == b and i == j }
}

// An owner gets pieces that were free.
pub proof fn takes(
  layout: [List<Int>],
  owner: Int,
  pieces: List<Int>,
  before: [Bool],
  after: [Bool],
) {
  require are_apart(layout, before), 0 <= owner < layout.size, after.size == before.size
  require every piece in pieces {
    0 <= piece < before.size and before[piece] and not after[piece]
  }

  require every j in 0..pieces.size {
    every i in 0..j { pieces[i] != pieces[j] }
  }

  require every piece in 0..before.size { before[piece] or not after[piece] }
  claim are_apart(layout.with_item_at(owner, pieces), after)
}

pub proof fn takes_scattered(
  layout: [List<Int>],
  owner: Int,
  pieces: [u32],
  before: [Bool],
  after: [Bool],
) {
  require are_apart(layout, before), 0 <= owner < layout.size, were_taken(pieces, before, after)
  claim are_apart(layout.with_item_at(owner, pieces.map(piece => Int(piece))), after)
}

// An owner gets more pieces, which were free.
pub proof fn takes_more(
  layout: [List<Int>],
  owner: Int,
  pieces: [u32],
  before: [Bool],
  after: [Bool],
) {
  require are_apart(layout, before), 0 <= owner < layout.size, were_taken(pieces, before, after)
  claim are_apart(
    layout.with_item_at(owner, layout[owner] + pieces.map(piece => Int(piece))),
    after,
  )
}

// An owner keeps its first few pieces, and gives back the rest.
pub proof fn keeps_first(
  layout: [List<Int>],
  owner: Int,
  kept: Int,
  rest: [u32],
  before: [Bool],
  after: [Bool],
) {
  require are_apart(layout, before), 0 <= owner < layout.size, were_taken(rest, after, before)
  require kept >= 0, kept + rest.size == layout[owner].size
  require every at in 0..rest.size { rest[at] == layout[owner][kept + at] }
  claim are_apart(layout.with_item_at(owner, layout[owner][..kept]), after)
}

pub proof fn hands_over(layout: [List<Int>], from: Int, to: Int, is_free: [Bool]) {
  require are_apart(layout, is_free), 0 <= from < to < layout.size
  claim are_apart(layout.with_item_at(from, []).with_item_at(to, layout[from]), is_free)
}

// An owner gives back its first few pieces, which lie side by side.
pub proof fn gives_back(layout: [List<Int>], owner: Int, start: Int, size: Int, is_free: [Bool]) {
  require are_apart(layout, is_free), 0 <= owner < layout.size, 1 <= size <= layout[owner].size
  require every i in 0..size { layout[owner][i] == start + i }
  claim 0 <= start
    and start + size <= is_free.size
    and every piece in start..start + size { not is_free[piece] }
  claim are_apart(
    layout.with_item_at(owner, layout[owner][size..]),
    with_range(is_free, start, start + size, true),
  )

  prove layout[owner][0] == start and layout[owner][size - 1] == start + size - 1
  prove every piece in start..start + size { layout[owner][piece - start] == piece }

  // No piece that still has an owner is among them.
  spec rest = layout.with_item_at(owner, layout[owner][size..])
  prove every a in 0..rest.size {
    every i in 0..rest[a].size { not start <= rest[a][i] < start + size }
  } by {
    piece = rest[a][i]
    if start <= piece < start + size {
      pieces_differ(layout, is_free, a, if a == owner { size + i } else { i }, owner, piece - start)
    }
  }

  drops_first(layout, owner, size, is_free)
  stay_apart(rest, is_free, with_range(is_free, start, start + size, true))
}

proof fn pieces_differ(layout: [List<Int>], is_free: [Bool], a: Int, i: Int, b: Int, j: Int) {
  require are_apart(layout, is_free), 0 <= a < layout.size, 0 <= b < layout.size
  require 0 <= i < layout[a].size, 0 <= j < layout[b].size
  claim if layout[a][i] == layout[b][j] { a == b and i == j }
}

proof fn drops_first(layout: [List<Int>], owner: Int, size: Int, is_free: [Bool]) {
  require are_apart(layout, is_free), 0 <= owner < layout.size, 0 <= size <= layout[owner].size
  claim are_apart(layout.with_item_at(owner, layout[owner][size..]), is_free)
}

// Only pieces that have no owner are freed.
proof fn stay_apart(layout: [List<Int>], before: [Bool], after: [Bool]) {
  require are_apart(layout, before), after.size == before.size
  require every a in 0..layout.size {
    every i in 0..layout[a].size { after[layout[a][i]] == before[layout[a][i]] }
  }

  claim are_apart(layout, after)
}
