// Reads what a player types.
import ./land { Site, Town }
import ./network { LineId, Network, Toll }

pub const default_toll = 10

// The commands that only show something.
pub type Page = map | cargo | lines | forecast | cash | rules | help

pub type Command =
  | show(Page)
  | accounts(round: Int?)
  | survey(places: List<Site>)
  | build(places: List<Site>, toll: Toll)
  | build_priced(toll: Toll?)  // none if it's a bad toll, which only matters once a line is priced
  | wharf(Site)
  | toll(LineId, Toll)
  | toll_all(Toll)
  | advise(lines: List<LineId>)
  | advise_all
  | appraise_line(places: List<Site>)
  | appraise_wharf(Site)
  | undo
  | done
  | quit

// A command that can't be read, or that names something that doesn't exist.
pub table Mistake | message: Str {
  unknown_command | "That isn't a command. Type help to see them."
  unknown_place   | "A place is a town's name or letter, or a site from a1 to o9."
  too_few_places  | "Name at least two places, as in: build Ashby Burslem"
  unknown_line    | "There's no such line. Type lines to see them."
  bad_toll        | "A toll is a whole number of pounds, from 0 to 999."
  toll_usage      | "Name a line and a toll, as in: toll C1 12"
  advise_usage    | "Name your lines, as in: advise C1"
  wharf_usage     | "Name one bridge, as in: wharf c4"
  bad_round       | "Name a round by its number, as in: accounts 2"
  no_accounts     | "That round hasn't been played."
  no_lines        | "You have no lines yet."
}

pub fn parse(built: Network, typed: Str) -> Command {
  lower = typed.lower_ascii()
  words = lower.words().list()
  match words {
    ["done"] => :done
    ["undo"] => :undo
    ["quit"] => :quit
    ["accounts"] => :accounts(none)
    ["accounts", round] => :accounts(round.to_int() else fail Mistake.bad_round)
    ["survey", ..] => :survey(parse_places(built, words[1..]))
    ["build"] => :build_priced(default_toll)
    ["build", "at", toll] => :build_priced(parse_toll(toll) catch _ { none })
    ["build", .., "at", toll] =>
      :build(parse_places(built, words[1..words.size - 2]), parse_toll(toll))
    ["build", ..] => :build(parse_places(built, words[1..]), default_toll)
    ["wharf", place] => :wharf(parse_place(built, place))
    ["wharf", ..] => fail Mistake.wharf_usage
    ["toll", "all", toll] => :toll_all(parse_toll(toll))
    ["toll", line, toll] => :toll(parse_line(built, line), parse_toll(toll))
    ["toll", ..] => fail Mistake.toll_usage
    ["advise"] => fail Mistake.advise_usage
    ["advise", "all"] => :advise_all
    ["advise", ..] => :advise(Set.of(words[1..]).map(word => parse_line(built, word)))
    ["appraise", "wharf", place] => :appraise_wharf(parse_place(built, place))
    ["appraise", "wharf", ..] => fail Mistake.wharf_usage
    ["appraise", ..] => :appraise_line(parse_places(built, words[1..]))
    [word] => :show(Page.from_name(word) else fail Mistake.unknown_command)
    else => fail Mistake.unknown_command
  }
}

fn parse_places(built: Network, words: [Str]) -> List<Site> {
  if words.size < 2 { fail Mistake.too_few_places }
  words.map(word => parse_place(built, word))
}

// No two towns share an initial, so any start of a name will do.
fn parse_place(built: Network, word: Str) -> Site {
  if Town.all.first_where(town => town.name.starts_with(word)) is some(named) {
    return built.land.site_of(named)
  }

  land.parse_site(word) else fail Mistake.unknown_place
}

fn parse_line(built: Network, word: Str) -> LineId {
  for id in 0..built.lines.size {
    if built.line_name(id).equals_no_case_ascii(word) { return id }
  }

  fail Mistake.unknown_line
}

fn parse_toll(word: Str) -> Toll {
  number = word.to_int() else fail Mistake.bad_toll
  Toll.of(number) else fail Mistake.bad_toll
}
