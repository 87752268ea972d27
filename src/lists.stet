// Selects from a list by position.

// Returns the items at these positions, in the order given.
pub fn pick<T: Copy>(items: [T], wanted: [Int]) -> List<T> { wanted.map(at => items[at]) }

// Returns the positions of the items that are wanted.
pub fn positions<T>(items: [T], is_wanted: fn(T) -> Bool) -> List<Int> {
  var found = List<Int>()
  for at, item in items {
    if is_wanted(item) { found.push(at) }
  }

  found
}
