fn mile(carrier: Company, from: Site, to: Site, price: Toll) -> Leg {
  Leg { from: Stop { site: from, carrier }, to: Stop { site: to, carrier }, price, line: 0 }
}

fn transfer(carrier: Company, site: Site, price: Toll) -> Leg {
  Leg {
    from: Stop { site, carrier },
    to: Stop { site, carrier: carrier.rival() },
    price,
    line: none,
  }
}

expect cheapest([], 0, 1, :canal) is none
expect cheapest([mile(:canal, 0, 1, 1), mile(:road, 1, 2, 1)], 0, 2, :canal) is none

test "a longer route wins only if it's cheaper" {
  detour = [mile(:road, 0, 2, 2), mile(:road, 2, 1, 2)]
  expect cheapest(detour + [mile(:canal, 0, 1, 5)], 0, 1, :canal) == detour
  expect cheapest(detour + [mile(:canal, 0, 1, 4)], 0, 1, :road) == [mile(:canal, 0, 1, 4)]
}

test "in a tie, fewer transfers count for more than fewer miles" {
  mixed = [mile(:canal, 0, 1, 1), transfer(:canal, 1, 2), mile(:road, 1, 2, 1)]
  direct = [mile(:road, 0, 3, 1), mile(:road, 3, 4, 1), mile(:road, 4, 5, 1), mile(:road, 5, 2, 1)]
  expect cheapest(mixed[..] + direct, 0, 2, :canal) == direct
}

test "the favored company wins a dead heat" {
  favored = each(Company.all)
  legs = [mile(:canal, 0, 1, 3), mile(:road, 0, 1, 3)]
  expect cheapest(legs, 0, 1, favored) == [mile(favored, 0, 1, 3)]
}

test "cargo doesn't go round a free loop" {
  legs = [mile(:road, 0, 1, 0), mile(:road, 1, 0, 0), mile(:road, 1, 2, 0)]
  expect cheapest(legs, 0, 2, :road) == [legs[0], legs[2]]
}
