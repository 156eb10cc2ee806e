// Finds how something varies over all the tolls, without trying each of them. Where two tolls give
// the same value, those between aren't tried, so this only suits a value that never comes back once
// it has changed. The caller tries the tolls, so that its proofs can say what each value means.
import ./network { Toll, max_toll }

// A run of tolls whose two ends gave the same value.
pub data Band<T> { from: Toll, up_to: Toll, value: T }

// Begins with the values at the lowest toll and the highest.
pub fn start<T: Equal + Copy>(take free: T, take dearest: T) -> List<Band<T>> {
  if free == dearest { return [Band { from: 0, up_to: max_toll, value: free }] }
  [
    Band { from: 0, up_to: 0, value: free },
    Band { from: max_toll, up_to: max_toll, value: dearest },
  ]
}

// The middle of the first gap between two bands, or none once they cover every toll.
pub fn next_toll<T>(found: [Band<T>]) -> Toll? {
  for i in 1..found.size {
    (low, high) = (found[i - 1].up_to, found[i].from)
    if high - low > 1 { return (low + high) / 2 }
  }

  none
}

// Adds what came of a toll in a gap.
pub fn record<T: Equal + Copy>(edit found: List<Band<T>>, toll: Toll, take value: T) {
  above = found.find_where(band => band.from > toll) else panic("a gap has a band above it")
  if found[above - 1].value == value {
    found[above - 1].up_to = toll
  } else if found[above].value == value {
    found[above].from = toll
  } else {
    found.insert(above, Band { from: toll, up_to: toll, value })
  }
}

pub fn band_at<T>(found: [Band<T>], toll: Toll) -> read Band<T> {
  found.first_where(band => band.from <= toll <= band.up_to)
    else panic("the bands cover every toll")
}
