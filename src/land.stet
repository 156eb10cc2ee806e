// The countryside: a grid of sites a mile apart, with hills, a ridge of crags and eight towns.
import random { Rng }

pub const columns = 15
pub const rows = 9
pub const site_count = columns * rows

// Sites are numbered in reading order.
pub type Site = Int where 0 <= it < site_count
pub type Height = Int where 0 <= it <= 3

pub table Town | title: Str | goods: Str {
  ashby        | "Ashby"    | "coal"
  burslem      | "Burslem"  | "china"
  cromford     | "Cromford" | "yarn"
  dudley       | "Dudley"   | "iron"
  elland       | "Elland"   | "wool"
  frome        | "Frome"    | "cloth"
  goole        | "Goole"    | "grain"
  hythe        | "Hythe"    | "salt"
}

pub fn Town.initial(self) -> Str { @title.first_bytes(1) }

pub data Land { heights: [Height; site_count], crags: List<Site>, town_sites: [Site; 8] }

pub fn Land.site_of(self, town: Town) -> Site { @town_sites[Int(town)] }

pub fn Land.town_at(self, site: Site) -> Town? {
  Town.all.first_where(town => @site_of(town) == site)
}

// The name of the town at the site, or else its grid reference.
pub fn Land.place_name(self, site: Site) -> Text {
  if @town_at(site) is some(town) { town.title } else { site_name(site) }
}

pub fn site_at(column: Int, row: Int) -> Site {
  require 0 <= column < columns, 0 <= row < rows

  row * columns + column
}

// Side by side in one row, or one above the other.
pub spec fn are_neighbors(a: Site, b: Site) -> Bool {
  ((a - b).abs() == 1 and a / columns == b / columns) or (a - b).abs() == columns
}

// Miles by the shortest way along the grid.
pub fn distance(a: Site, b: Site) -> Int {
  claim (result == 1) == are_neighbors(a, b)

  (a % columns - b % columns).abs() + (a / columns - b / columns).abs()
}

pub fn neighbors(site: Site) -> List<Site> {
  claim every other: Site { result.has(other) == are_neighbors(site, other) }

  on_the_map = [-columns, -1, 1, columns].filter_map(step => Site.of(site + step))
  on_the_map.filter(other => distance(site, other) == 1)
}

pub fn column_letter(column: Int) -> Char {
  require 0 <= column < columns

  Char(u8(Int('a') + column))
}

// A grid reference, such as "c4".
pub fn site_name(site: Site) -> Text { "{column_letter(site % columns)}{site / columns + 1}" }

pub fn parse_site(word: Str) -> Site? {
  [letter, digit] = word.bytes else return none
  column = Int(letter) - Int('a')
  row = Int(digit) - Int('1')
  if 0 <= column < columns and 0 <= row < rows { site_at(column, row) } else { none }
}

pub fn generate(edit rng: Rng) -> Land {
  Land {
    heights: raise_hills(edit rng),
    crags: raise_ridge(edit rng),
    town_sites: found_towns(edit rng),
  }
}

// Hills rise in terraces two miles wide, so that a canal can follow a contour.
fn raise_hills(edit rng: Rng) -> [Height; site_count] {
  var heights: [Height; site_count] = [0; site_count]
  for _ in 0..5 {
    summit = rng.below(site_count)
    radius = rng.between(2, 5)
    for site in 0..site_count {
      heights[site] = max(heights[site], (radius + 1 - distance(site, summit)) / 2)
    }
  }

  heights
}

const ridge_west = 6
const ridge_east = 8

// The ridge wanders from north to south, with a pass in each half. Those are the natural
// bottlenecks.
fn raise_ridge(edit rng: Rng) -> List<Site> {
  passes = [rng.between(1, 3), rng.between(5, 7)]
  var crags = List<Site>(), column = rng.between(ridge_west, ridge_east)
  for row in 0..rows {
    if not passes.has(row) { crags.push(site_at(column, row)) }
    column = rng.between(max(column - 1, ridge_west), min(column + 1, ridge_east))
  }

  crags
}

// Four towns stand on each side of the ridge. Each takes the loneliest of a few random sites, which
// spreads them out. More sites are drawn than a side has towns, so one of them is always free.
fn found_towns(edit rng: Rng) -> [Site; 8] {
  var sites: [Site; 8] = [0; 8]
  for index in 0..sites.size {
    side = if index < 4 {
      inland_sites(1, ridge_west)
    } else {
      inland_sites(ridge_east + 1, columns - 1)
    }

    drawn = rng.sample(side, 8)
    sites[index] = drawn.max_by(
      site => sites[..index].map(town => distance(site, town)).min() else 0
    ) else panic("each side has sites")
  }

  sites
}

// Leaves out the top and bottom rows, so that every town can be reached from four sides.
fn inland_sites(from_column: Int, end_column: Int) -> List<Site> {
  var sites = List<Site>()
  for row in 1..rows - 1 {
    for column in from_column..end_column { sites.push(site_at(column, row)) }
  }

  sites
}
