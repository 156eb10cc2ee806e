// Finds a cheap course for a new line, so that a player only has to name the places on it.
import graph
import ./company { Company }
import ./land { Site, site_count }
import ./network { Network }

pub type Impasse =
  | no_course            // No free course runs through the places in that order.
  | cut_off(Site, Site)  // One might, if the earlier stretches took other ground.
  | shut(Site)           // Every mile into this place has a line, so no other places would help.

spec fn is_shut(built: Network, site: Site) -> Bool {
  every other: Site {
    if land.are_neighbors(site, other) {
      any line in built.lines { line.has_mile(site, other) }
    }
  }
}

// Works from each end, and takes the cheaper course, or the first end's if they cost the same.
// Either way, the course runs from the first place to the last. It still may not be the cheapest
// there is.
pub fn course_through(built: Network, builder: Company, places: [Site]) -> List<Site> {
  require not places.is_empty()

  // Trying the far end never loses a course, or makes one dearer.
  claim if one_way(built, builder, places) returns first {
    succeeds and built.price_of_line(builder, result) <= built.price_of_line(builder, first)
  }

  // The far end's course is taken exactly when it's the cheaper, or the only one.
  claim if one_way(built, builder, places.reversed()) returns back
      and not (one_way(built, builder, places) returns first
        and built.price_of_line(builder, first) <= built.price_of_line(builder, back)) {
    succeeds and result == back.reversed()
  } else if one_way(built, builder, places) fails impasse {
    // The first place that has no free mile is the reason, if there is one.
    fails failure
      and if places.first_where(place => is_shut(built, place)) is some(site) {
        failure == :shut(site)
      } else {
        failure == impasse
      }
  } else {
    succeeds and result == one_way(built, builder, places)
  }

  backward: List<Site>? = one_way(built, builder, places.reversed()).reversed() catch _ { none }
  forward = one_way(built, builder, places) catch impasse {
    if backward is some(course) { return course }
    site = places.first_where(place => not has_free_mile(built, place)) else fail impasse
    fail Impasse.shut(site)
  }

  other = backward else return forward
  is_cheaper =
    built.works_for(builder, other).cost(builder) < built.works_for(builder, forward).cost(builder)
  if is_cheaper { other } else { forward }
}

fn has_free_mile(built: Network, site: Site) -> Bool {
  claim result != is_shut(built, site)

  land.neighbors(site).any(other => built.owner_of_mile(site, other) is none)
}

// Naming the places in reverse order never changes the price, or whether a course is found.
pub proof fn either_order(built: Network, builder: Company, places: [Site]) {
  require not places.is_empty()
  claim if course_through(built, builder, places) returns there {
    if course_through(built, builder, places.reversed()) returns back {
      built.price_of_line(builder, back) == built.price_of_line(builder, there)
    }
  }

  claim if course_through(built, builder, places) returns _ {
    course_through(built, builder, places.reversed()) never fails
  }
}

// Goes from each place to the next by the cheapest free ground that the course hasn't used yet. It
// never goes back on a stretch, so the whole course may not be the cheapest.
fn one_way(built: Network, builder: Company, places: [Site]) -> List<Site> {
  require not places.is_empty()

  if Set.of(places).size < places.size { fail Impasse.no_course }
  var course: List<Site> = [places[0]]
  for i in 1..places.size {
    (from, to) = (places[i - 1], places[i])
    avoided = course[..course.size - 1] + places[i + 1..]
    stretch = Survey(built, builder, avoided).course(from, to) else {
      fail if i == 1 { Impasse.no_course } else { Impasse.cut_off(from, to) }
    }

    course.extend(stretch[1..])
  }

  course
}

// The free miles, each with what it would add to the cost of a line.
pub type Survey { miles: graph.Network, costs: List<u32> }

pub fn Survey.new(built: Network, builder: Company, avoided: [Site]) -> Survey {
  var miles = List<(Int, Int)>(), costs = List<u32>()
  for from in 0..site_count {
    // A bridge or a tunnel at the mile's start has been paid for on arriving there.
    paid = built.works_for(builder, [from]).cost(builder)
    for to in land.neighbors(from) {
      if avoided.has(to) or built.owner_of_mile(from, to) is not none { continue }
      miles.push((from, to))
      costs.push(u32(built.works_for(builder, [from, to]).cost(builder) - paid))
    }
  }

  Survey {
    miles: graph.Network.from_edges(site_count, miles) else panic("miles join sites"),
    costs,
  }
}

pub fn Survey.course(self, from: Site, to: Site) -> List<Site>? {
  path = try @miles.shortest_path(from, to, @costs)
  path.nodes.map(node => Site(node))
}
