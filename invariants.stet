// The words in which Heap's claims are written. An array is known by its first piece, which is also
// its place among the headers.

part of arraylets

spec fn is_array(headers: [Header], first: Int) -> Bool {
  0 <= first < headers.size and headers[first].serial != 0
}

spec fn is_marked(headers: [Header], first: Int, mark: Bool) -> Bool {
  is_array(headers, first) and headers[first].mark == mark
}

// The collector's walks meet every array, and nothing else.
spec fn arrays_are_listed(headers: [Header], first_pieces: [u64]) -> Bool {
  opaque
  every piece in 0..first_pieces.size * word_bits {
    is_set(first_pieces, piece) == is_array(headers, piece)
  }
}

// No serial number is ahead of the count, and a piece that starts no array describes none.
spec fn serials_are_spent(headers: [Header], last_serial: Int) -> Bool {
  opaque
  every header in headers {
    0 <= header.serial <= last_serial
      and if header.serial == 0 { header.length == 0 and header.is_contiguous }
  }
}

// A held array is marked before marking passes it, and an unmarked one is gone once the sweep has.
spec fn marks_follow_cursor(headers: [Header], phase: Phase, mark: Bool, cursor: Int) -> Bool {
  opaque
  every first in 0..headers.size {
    if is_array(headers, first) and headers[first].mark != mark {
      match phase {
        :idle => false
        :marking => first >= cursor or headers[first].holds == 0
        :sweeping => first >= cursor and headers[first].holds == 0
      }
    }
  }
}
