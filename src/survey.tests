import random
import ./fixtures { at, line, network_of, plain, sites }
import ./network { Line }
import ./positions

test "a canal goes round a hill that a road goes over" {
  var hilly = plain()
  for site in sites("c1 c2") { hilly.heights[site] = 1 }
  expect course_through(Network(hilly), :road, sites("b2 d2")) == sites("b2 c2 d2")
  expect course_through(Network(hilly), :canal, sites("b2 d2")) == sites("b2 b3 c3 d3 d2")
}

test "a course visits its places in order, without touching itself" {
  expect course_through(Network(plain()), :road, sites("a1 c1 b1")) == sites("a1 a2 b2 c2 c1 b1")
  expect course_through(Network(plain()), :road, sites("a1 c1 a1")) fails :no_course
}

test "there's no course to a place whose miles are all taken" {
  built = network_of([line(:road, "b1 a1 a2")])
  expect course_through(built, :canal, sites("d4 a1")) fails :shut(site) and site == at("a1")
}

test "a surveyed course can be built, and no detour is cheaper" (seed: u64, builder: Company) {
  var rng = random.new(seed)
  var built = Network(land.generate(edit rng))
  for owner in [builder, builder.rival(), builder, builder.rival()] {
    towns = rng.sample(built.land.town_sites, 3)
    course = course_through(built, owner, [towns[0], towns[2]]) catch _ { continue }
    by_all_three: List<Site>? = course_through(built, owner, towns) catch _ { none }
    if by_all_three is some(detour) {
      expect built.obstacle_to_line(detour) is none
      expect built.works_for(owner, course).cost(owner)
        <= built.works_for(owner, detour).cost(owner)
    }

    built.add_line(Line { owner, course, toll: 1 })
  }
}

test "either order of the places has one price, and it's the lower of the two ends'" (
  seed: u64,
  builder: Company,
) {
  var rng = random.new(seed)
  built = positions.draw(edit rng).network
  for _ in 0..5 {
    places = positions.draw_places(built, edit rng)
    var found = List<List<Site>>()
    found.push(one_way(built, builder, places)) catch _ {}
    found.push(one_way(built, builder, places.reversed()).reversed()) catch _ {}
    cheapest = found.min_by(course => built.works_for(builder, course).cost(builder)) else {
      expect course_through(built, builder, places) fails _
      expect course_through(built, builder, places.reversed()) fails _
      continue
    }

    course = course_through(built, builder, places)
    expect course == cheapest
    expect built.obstacle_to_line(course) is none
    expect course.filter(site => places.has(site)) == places
    expect course.first() == places.first() and course.last() == places.last()
    expect built.works_for(builder, course_through(built, builder, places.reversed())).cost(builder)
      == built.works_for(builder, course).cost(builder)

    // One stretch is already the cheapest there is, so the far end has nothing to add.
    if places.size == 2 { expect course == one_way(built, builder, places) }
  }
}
