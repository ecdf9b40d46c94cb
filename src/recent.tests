type Small = Int where 1 <= it <= 5

test "it has the latest value of each of the last keys, and at most twice as many" (
  min_size: Small,
  keys: List<Small>,
) {
  var recent = Recent<Int, Int>.new(min_size)
  for at, key in keys {
    recent.put(key, at)
    so_far = keys[..at + 1]
    for last in so_far.last_items(min_size) {
      expect recent.get(last) == so_far.find_last_where(other => other == last)
    }

    expect recent.size() <= 2 * min_size
  }
}
