// Lists whose memory is really there from the start.

// Like `List.filled`, which leaves a list of zeros unwritten. The system finds memory for a page
// only when it's first written to, and that could be years later, when it has none left.
pub fn written_list<T: Copy>(size: Size, item: T) -> List<T> {
  claim result.size == size and every at in 0..size { identical(result[at], item) }

  List.filled_by(size, _ => item)
}
