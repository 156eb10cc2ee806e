// Finds how something varies over all the tolls, without trying each of them.
import ./network { Toll, max_toll }

// A run of tolls that all give the same value.
pub data Band<T> { from: Toll, up_to: Toll, value: T }

// Divides the tolls from 0 to 999 into bands. Where two tolls give the same value, those between
// aren't tried, so this only suits a value that never comes back once it has changed.
pub fn find<T: Equal + Copy>(try_toll: fn(Toll) -> T) -> List<Band<T>> {
  var found: List<Band<T>> = [Band { from: 0, up_to: 0, value: try_toll(0) }]
  extend(edit found, max_toll, try_toll(max_toll), try_toll)
  found
}

// Carries the bands on to a higher toll, whose value is known.
fn extend<T: Equal + Copy>(
  edit found: List<Band<T>>,
  toll: Toll,
  take value: T,
  try_toll: fn(Toll) -> T,
) {
  last = found.size - 1
  reached = found[last].up_to
  if found[last].value == value {
    found[last].up_to = toll
  } else if toll == reached + 1 {
    found.push(Band { from: toll, up_to: toll, value })
  } else {
    middle = (reached + toll) / 2
    extend(edit found, middle, try_toll(middle), try_toll)
    extend(edit found, toll, value, try_toll)
  }
}

pub fn value_at<T>(found: [Band<T>], toll: Toll) -> read T {
  band = found.first_where(next => toll <= next.up_to) else panic("the bands cover every toll")
  band.value
}
