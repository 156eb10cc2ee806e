import ./fixtures { plain, sites }

test "a grid reference reads back as its site" {
  for site in 0..site_count { expect parse_site(site_name(site)) == site }
  expect site_name(0) == "a1" and site_name(site_count - 1) == "o9"
}

expect parse_site(each("", "a", "a0", "a10", "p1", "1a", "é")) is none

// The claims about freight take a trade's two ends from `site_of`.
expect Town.all.map(town => plain().site_of(town)) == sites("b2 d2 f2 h2 b4 d4 f4 h4")

test "the ends of two rows aren't neighbors" {
  expect distance(site_at(14, 0), site_at(0, 1)) == 15
  expect distance(site_at(3, 3), site_at(3, 4)) == 1
}

test "each town has open ground of its own, and the ridge has two passes" (seed: u64) {
  var rng = random.new(seed)
  land = generate(edit rng)
  for town in Town.all {
    expect land.town_at(land.site_of(town)) == town
    expect not land.crags.has(land.site_of(town))
  }

  expect land.crags.size == rows - 2
}
