// Policies and categories are mostly named by their positions in a list.

// Returns 0, 1, 2 and so on, for a list of this size.
pub fn positions_of(size: Size) -> List<Int> {
  claim result == range_list(0, size)

  List.filled_by(size, at => at)
}
