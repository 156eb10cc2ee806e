// Draws the countryside and its lines as plain text.
import ./land { Site, Town, columns, rows, site_at }
import ./network { Network }

const key = [
  "~~~ canal  # lock", "=== road   | road", "( ) bridge", "[ ] wharf", ". 1 2 3 level", "^ crag",
]

pub fn draw(built: Network) -> Text {
  var picture = List<Text>()
  for row in 0..rows {
    if row > 0 { picture.push("  {miles_above(built, row)}") }
    picture.push("{row + 1} {sites_along(built, row)}")
  }

  var margin = Town.all.map(town => describe(built, town))
  margin.push("")
  for entry in key { margin.push(entry) }

  var text =
    "   " + List.filled_by(columns, column => "{land.column_letter(column)}").join("   ") + "\n"
  for index, line in picture {
    note = margin.get(index) else ""
    text += "{line}  {note}".trim_end() + "\n"
  }

  text
}

// A town's letter hides its level on the map, so the margin gives it.
fn describe(built: Network, town: Town) -> Text {
  site = built.land.site_of(town)
  "{town.title.pad_end(8)} level {built.land.heights[site]}"
}

fn sites_along(built: Network, row: Int) -> Text {
  var text = ""
  for column in 0..columns {
    site = site_at(column, row)
    west = if column > 0 { way(built, site - 1, site) } else { " " }
    east = if column < columns - 1 { way(built, site, site + 1) } else { " " }
    if column > 0 { text += midpoint(built, site - 1, site) }
    mark = ground(built, site)
    text += if built.wharves.has(site) {
      "[{mark}]"
    } else if built.bridges.has(site) {
      "({mark})"
    } else {
      "{west}{mark}{east}"
    }
  }

  text
}

fn miles_above(built: Network, row: Int) -> Text {
  List
    .filled_by(
      columns,
      column => " {midpoint(built, site_at(column, row - 1), site_at(column, row))} ",
    )
    .join(" ")
}

fn ground(built: Network, site: Site) -> Text {
  if built.land.town_at(site) is some(town) { return town.initial() }
  height = built.land.heights[site]
  if built.land.crags.has(site) { "^" } else if height == 0 { "." } else { "{height}" }
}

// The mile from a site to its neighbor on the east or the south.
fn way(built: Network, from: Site, to: Site) -> Str {
  match built.owner_of_mile(from, to) {
    none => " "
    some(:canal) => "~"
    some(:road) => if to == from + 1 { "=" } else { "|" }
  }
}

fn midpoint(built: Network, from: Site, to: Site) -> Str {
  has_lock =
    built.owner_of_mile(from, to) == :canal and built.land.heights[from] != built.land.heights[to]
  if has_lock { "#" } else { way(built, from, to) }
}
