// Keeps the things in a list where they were, so that they don't dodge a pointer or the focus.

// Items go where `earlier` had the ones with the same keys, and any new ones go last.
pub fn keep<T: Owned, K: Key + Copy + Owned>(
  edit items: List<T>,
  earlier: [T],
  key: fn(T) -> read K,
) {
  claim is_permutation(items, old items)

  var places = Map<K, Int>()
  for place, item in earlier { places[key(item)] = place }
  items.sort_by(item => places.get(key(item)) else places.size)
}

test "items keep their earlier order, and new ones follow in their own" {
  var items: List<(Text, Int)> = [("d", 4), ("a", 3), ("c", 2), ("b", 1)]
  keep(edit items, [("b", 9), ("gone", 8), ("a", 7)], item => item.0)
  expect items == [("b", 1), ("a", 3), ("d", 4), ("c", 2)]
}
