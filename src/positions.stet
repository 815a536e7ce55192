// Sites, leaks and winds are known by their positions in their lists.

// Returns the position of every item, from 0 up.
pub fn positions<T>(items: [T]) -> List<Int> {
  claim result.size == items.size, every at, position in result { position == at }

  List.filled_by(items.size, at => at)
}

expect positions(["a", "b", "c"]) == [0, 1, 2]
