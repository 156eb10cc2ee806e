// What the two companies have built, where they may build, and what that costs.
import ./company { Company }
import ./land { Land, Site, distance }

pub const bridge_cost = 400
pub const tunnel_cost = 1500
pub const wharf_cost = 300
pub const max_toll = 999

// Pounds for each ton, for each mile.
pub type Toll = Int where 0 <= it <= max_toll

// A line's position in the order that lines were built.
pub type LineId = Size

pub data Line { owner: Company, course: List<Site>, toll: Toll }

// Whether the line runs directly between two sites, in either direction.
pub fn Line.has_mile(self, a: Site, b: Site) -> Bool {
  any i in 1..@course.size {
    (@course[i - 1] == a and @course[i] == b) or (@course[i - 1] == b and @course[i] == a)
  }
}

// A course is at least a mile long, goes from neighbor to neighbor, and passes no site twice.
pub spec fn is_unbroken(course: [Site]) -> Bool {
  course.size >= 2 and every i in 1..course.size {
    land.are_neighbors(course[i - 1], course[i]) and not course[..i].has(course[i])
  }
}

pub spec fn shares_no_mile(course: [Site], line: Line) -> Bool {
  every i in 1..course.size { not line.has_mile(course[i - 1], course[i]) }
}

pub type Obstacle =
  | too_short
  | not_neighbors(Site, Site)
  | revisits(Site)
  | mile_taken(Site, Site)
  | no_bridge(Site)
  | has_wharf(Site)

// The works that a line needs. Each level that it rises or falls takes a lock or a cutting.
pub data Works { miles: Size, levels: Size, tunnels: Size, bridges: Size }

pub fn Works.cost(self, builder: Company) -> Int {
  @miles * builder.mile_cost
    + @levels * builder.level_cost
    + @tunnels * tunnel_cost
    + @bridges * bridge_cost
}

pub type Network {
  pub readonly land: Land,
  pub readonly lines: List<Line> = [],
  pub readonly bridges: List<Site> = [],
  pub readonly wharves: List<Site>,
}
  // Wherever the two companies meet outside a town, there's a bridge.
  claim every a in @lines {
    every b in @lines {
      every site in a.course {
        if a.owner != b.owner and b.course.has(site) {
          @land.town_sites.has(site) or @bridges.has(site)
        }
      }
    }
  }
  claim every line in @lines { is_unbroken(line.course) }
  // A mile holds one line.
  claim every id, line in @lines {
    every older in @lines[..id] { shares_no_mile(line.course, older) }
  }
  // Every town has a wharf, and any other wharf is at a bridge.
  claim every site in @land.town_sites { @wharves.has(site) }
  claim every site in @wharves { @land.town_sites.has(site) or @bridges.has(site) }
  // A bridge stands only where both companies have come.
  claim every site in @bridges {
    has_come(@lines, :canal, site) and has_come(@lines, :road, site)
  }

// Every town starts with a wharf.
pub fn Network.new(take land: Land) -> Network {
  Network { wharves: copy land.town_sites[..], land }
}

pub fn Network.reaches(self, company: Company, site: Site) -> Bool {
  @lines.any(line => line.owner == company and line.course.has(site))
}

pub fn Network.owner_of_mile(self, a: Site, b: Site) -> Company? {
  @lines.first_where(line => line.has_mile(a, b))?.owner
}

pub fn Network.lines_of(self, company: Company) -> List<LineId> {
  claim every id: LineId { result.has(id) == (@lines.get(id)?.owner == company) }

  var ids = List<LineId>()
  for id, line in @lines {
    if line.owner == company { ids.push(id) }
  }

  ids
}

// Each company numbers its own lines: C1, C2 and so on, or R1, R2.
pub fn Network.line_name(self, id: LineId) -> Text {
  owner = @lines[id].owner
  "{owner.title.first_bytes(1)}{@lines[..id].count(line => line.owner == owner) + 1}"
}

fn Network.needs_bridge(self, builder: Company, site: Site) -> Bool {
  @reaches(builder.rival(), site) and not @land.town_sites.has(site) and not @bridges.has(site)
}

fn Network.needs_tunnel(self, builder: Company, site: Site) -> Bool {
  @land.crags.has(site) and not @reaches(builder, site)
}

spec fn has_come(lines: [Line], company: Company, site: Site) -> Bool {
  any line in lines { line.owner == company and line.course.has(site) }
}

// The levels that a course rises and falls, added together.
spec fn levels_changed(ground: Land, course: [Site]) -> Int {
  range_list(1, course.size).sum(i => {
    (a, b) = (ground.heights[course[i - 1]], ground.heights[course[i]])
    max(a, b) - min(a, b)
  })
}

spec fn is_new_crossing(built: Network, builder: Company, site: Site) -> Bool {
  has_come(built.lines, builder.rival(), site)
    and not has_come(built.lines, builder, site)
    and not built.land.town_sites.has(site)
}

spec fn is_new_crag(built: Network, builder: Company, site: Site) -> Bool {
  built.land.crags.has(site) and not has_come(built.lines, builder, site)
}

// The price of a course's miles, and of its locks or cuttings.
spec fn groundwork(ground: Land, builder: Company, course: [Site]) -> Int {
  (course.size - 1) * builder.mile_cost + levels_changed(ground, course) * builder.level_cost
}

// The published price of a line. It's stated apart from `works_for` and `cost`, to check them.
pub spec fn Network.price_of_line(self, builder: Company, course: [Site]) -> Int {
  groundwork(@land, builder, course)
    + course.count(site => is_new_crag(self, builder, site)) * tunnel_cost
    + course.count(site => is_new_crossing(self, builder, site)) * bridge_cost
}

proof fn levels_split(ground: Land, course: [Site], at: Size) {
  require at < course.size
  claim levels_changed(ground, course)
    == levels_changed(ground, course[..at + 1]) + levels_changed(ground, course[at..])

  if at < course.size - 1 {
    levels_split(ground, course[..course.size - 1], at)
    prove course[..course.size - 1][..at + 1] == course[..at + 1]
    prove course[..course.size - 1][at..] == course[at..][..course.size - at - 1]
  }
}

proof fn levels_ignore_direction(ground: Land, course: [Site]) {
  claim levels_changed(ground, course.reversed()) == levels_changed(ground, course)

  if course.size >= 2 {
    levels_ignore_direction(ground, course[..course.size - 1])
    levels_split(ground, course.reversed(), 1)
    prove course.reversed()[1..] == course[..course.size - 1].reversed()
  }
}

// A line costs the same from either end.
pub proof fn price_ignores_direction(built: Network, builder: Company, course: [Site]) {
  about built.price_of_line(builder, course.reversed())
  claim built.price_of_line(builder, course.reversed()) == built.price_of_line(builder, course)

  levels_ignore_direction(built.land, course)
}

// The price of the miles, locks, cuttings, bridges and added wharves that stand, whoever built
// them.
pub spec fn Network.price_above_ground(self) -> Int {
  @lines.sum(line => groundwork(@land, line.owner, line.course))
    + @bridges.size * bridge_cost
    + (@wharves.size - @land.town_sites.size) * wharf_cost
}

pub fn Network.works_for(self, builder: Company, course: [Site]) -> Works {
  require not course.is_empty()
  claim result.cost(builder) == @price_of_line(builder, course)

  var levels = 0
  for i in 1..course.size {
    invariant levels == levels_changed(@land, course[..i])

    levels += (@land.heights[course[i]] - @land.heights[course[i - 1]]).abs()
  }

  prove every site in course {
    @needs_bridge(builder, site) == is_new_crossing(self, builder, site)
  }

  Works {
    miles: course.size - 1,
    levels,
    tunnels: course.count(site => @needs_tunnel(builder, site)),
    bridges: course.count(site => @needs_bridge(builder, site)),
  }
}

pub spec fn Network.has_room_for_line(self, course: [Site]) -> Bool {
  is_unbroken(course) and every line in @lines { shares_no_mile(course, line) }
}

pub spec fn Network.has_room_for_wharf(self, site: Site) -> Bool {
  @bridges.has(site) and not @wharves.has(site)
}

pub fn Network.obstacle_to_line(self, course: [Site]) -> Obstacle? {
  claim (result is none) == @has_room_for_line(course)

  if course.size < 2 { return :too_short }
  for i in 1..course.size {
    (from, to) = (course[i - 1], course[i])
    if distance(from, to) != 1 { return :not_neighbors(from, to) }
    if course[..i].has(to) { return :revisits(to) }
    if @owner_of_mile(from, to) is not none { return :mile_taken(from, to) }
  }

  none
}

pub fn Network.obstacle_to_wharf(self, site: Site) -> Obstacle? {
  if @wharves.has(site) {
    :has_wharf(site)
  } else if not @bridges.has(site) {
    :no_bridge(site)
  } else {
    none
  }
}

pub fn Network.add_line(edit self, take line: Line) {
  claim succeeds == (old self).has_room_for_line(line.course)
  claim if fails { identical(self, old self) } else { @lines == old @lines + [line] }
  claim identical(@land, old @land), @wharves == old @wharves
  claim if succeeds {
    @price_above_ground()
      <= (old self).price_above_ground() + (old self).price_of_line(line.owner, line.course)
  }

  if @obstacle_to_line(line.course) is some(obstacle) { fail obstacle }
  prove every site in line.course {
    @needs_bridge(line.owner, site) == is_new_crossing(self, line.owner, site)
  }

  prove line.course.filter(site => @needs_bridge(line.owner, site)).size
    == line.course.count(site => is_new_crossing(self, line.owner, site))
  @bridges.append(line.course.filter(site => @needs_bridge(line.owner, site)))
  @lines.push(line)
}

pub fn Network.add_wharf(edit self, site: Site) {
  claim succeeds == (old self).has_room_for_wharf(site)
  claim if fails { identical(self, old self) } else { @wharves == old @wharves + [site] }

  if @obstacle_to_wharf(site) is some(obstacle) { fail obstacle }
  @wharves.push(site)
}

pub fn Network.set_toll(edit self, id: LineId, toll: Toll) { @lines[id].toll = toll }

// The network as it would be with one toll on all these lines.
pub fn Network.with_toll(self, ids: [LineId], toll: Toll) -> Network {
  claim identical(result.land, @land), result.wharves == @wharves, result.lines.size == @lines.size
  claim every id, line in @lines {
    result.lines[id] == if ids.has(id) { Line { ..line, toll } } else { line }
  }

  var priced = copy self
  for id in ids { priced.set_toll(id, toll) }
  priced
}
