// Finds the nearest place that will do, among cells or among spots.

// The places go from 0 up to `size`, across and down. Of several that are as near in a straight
// line, it's the first in reading order.
pub fn find(size: (Int, Int), from: (Int, Int), will_do: fn(Int, Int) -> Bool) -> (Int, Int)? {
  // It's usually close by, so the search starts small.
  var reach = 1
  while reach < 2 * (size.0 + size.1) {
    var found: (Int, Int)? = none, least = reach * reach + 1
    for y in max(from.1 - reach, 0)..min(from.1 + reach + 1, size.1) {
      for x in max(from.0 - reach, 0)..min(from.0 + reach + 1, size.0) {
        square = (x - from.0) * (x - from.0) + (y - from.1) * (y - from.1)
        if square < least and will_do(x, y) { (found, least) = ((x, y), square) }
      }
    }

    if found is not none { return found }
    reach *= 2
  }

  none
}

test "it agrees with a search of every place" (places: List<(u8, u8)>, x: u8, y: u8) {
  wanted = places.map(place => (Int(place.0) % 23, Int(place.1) % 9))
  from = (Int(x) % 23, Int(y) % 9)
  expect find((23, 9), from, (across, down) => wanted.has((across, down)))
    == wanted.min_by(it => ((it.0 - from.0).pow(2) + (it.1 - from.1).pow(2), it.1, it.0))
}
