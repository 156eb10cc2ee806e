fn find<T: Equal + Copy>(try_toll: fn(Toll) -> T) -> List<Band<T>> {
  var found = start(try_toll(0), try_toll(max_toll))
  while next_toll(found) is some(toll) { record(edit found, toll, try_toll(toll)) }
  found
}

expect find(_ => 7) == [Band { from: 0, up_to: 999, value: 7 }]

test "a change is found at either end of the tolls" {
  last: Toll = each(0, 1, 997, 998)
  expect find(toll => toll > last) == [
    Band { from: 0, up_to: last, value: false },
    Band { from: last + 1, up_to: 999, value: true },
  ]
}

test "there's one band for each value, and every toll has its own value" (changes: List<Toll>) {
  found = find(toll => changes.count(change => change <= toll))
  expect found.size == Set.of(changes + [0]).size
  for toll in 0..=max_toll {
    expect band_at(found, toll).value == changes.count(change => change <= toll)
  }
}
