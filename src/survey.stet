// Finds the cheapest course for a new line, so that a player only has to name the places on it.
import graph
import ./company { Company }
import ./land { Site, site_count }
import ./network { Network }

// Goes from each place to the next by the cheapest free ground that the course hasn't used yet.
// Returns none if some place can't be reached that way, or is named twice.
pub fn course_through(built: Network, builder: Company, places: [Site]) -> List<Site>? {
  if Set.of(places).size < places.size { return none }
  var course: List<Site> = [try places.first()]
  for i in 1..places.size {
    avoided = course[..course.size - 1] + places[i + 1..]
    stretch = try Survey(built, builder, avoided).course(places[i - 1], places[i])
    course.extend(stretch[1..])
  }

  course
}

// The free miles, each with what it would add to the cost of a line.
pub type Survey { miles: graph.Network, costs: List<u32> }

pub fn Survey.new(built: Network, builder: Company, avoided: [Site]) -> Survey {
  var miles = List<(Int, Int)>(), costs = List<u32>()
  for from in 0..site_count {
    // A bridge or a tunnel at the mile's start has been paid for on arriving there.
    paid = built.works_for(builder, [from]).cost(builder)
    for to in land.neighbors(from) {
      if avoided.has(to) or built.owner_of_mile(from, to) is not none { continue }
      miles.push((from, to))
      costs.push(u32(built.works_for(builder, [from, to]).cost(builder) - paid))
    }
  }

  Survey {
    miles: graph.Network.from_edges(site_count, miles) else panic("miles join sites"),
    costs,
  }
}

pub fn Survey.course(self, from: Site, to: Site) -> List<Site>? {
  path = try @miles.shortest_path(from, to, @costs)
  path.nodes.map(node => Site(node))
}
