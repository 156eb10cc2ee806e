// A small world that the tests share.
import ./company { Company }
import ./freight { Trade }
import ./game { Game }
import ./land { Land, Site, parse_site, site_count, site_name }
import ./network { Line, Network, Toll }

pub const coal = Trade { from: :ashby, to: :burslem, tons: 5, worth: 50 }

pub fn at(name: Str) -> Site { parse_site(name) else panic("no such site") }

pub fn sites(names: Str) -> List<Site> { names.words().map(name => at(name)) }

// A course as it's typed or printed, such as "b2 c2 d2".
pub fn names_of(course: [Site]) -> Text { course.map(site => site_name(site)).join(" ") }

// Level ground, with Ashby at b2, Burslem at d2, Cromford at f2 and Dudley at h2. Elland, Frome,
// Goole and Hythe are two miles south of those.
pub fn plain() -> Land {
  Land {
    heights: [0; site_count],
    crags: [],
    town_sites: [at("b2"), at("d2"), at("f2"), at("h2"), at("b4"), at("d4"), at("f4"), at("h4")],
  }
}

// A new game on the plain, whose only cargo is the coal.
pub fn coal_game() -> Game { Game(plain(), [coal]) }

pub fn line(owner: Company, names: Str, toll: Toll = 1) -> Line {
  Line { owner, course: sites(names), toll }
}

pub fn network_of(lines: [Line]) -> Network {
  var built = Network(plain())
  for next in lines { built.add_line(next) }
  built
}
