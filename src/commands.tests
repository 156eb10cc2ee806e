import ./fixtures { at, line, network_of, sites }

fn typed(text: Str) -> Command {
  parse(network_of([line(:canal, "b2 c2"), line(:road, "c2 d2")]), text)
}

expect typed("  MAP ") == :show(:map)
expect typed("build Ashby c1 B") == :build(sites("b2 c1 d2"), 10)
expect typed("build a crom at 0") == :build(sites("b2 f2"), 0)
expect typed("build") == :build_priced(10)
expect typed("BUILD AT 14") == :build_priced(14)
expect typed("build at {each("-1", "1000", "x")}") == :build_priced(none)
expect typed("survey a1 o9") == :survey(sites("a1 o9"))
expect typed("wharf C2") == :wharf(at("c2"))
expect typed("toll r1 999") == :toll(1, 999)
expect typed("toll all 3") == :toll_all(3)
expect typed("ADVISE r1 c1 R1") == :advise([1, 0])
expect typed("advise all") == :advise_all
expect typed("appraise a c1 B") == :appraise_line(sites("b2 c1 d2"))
expect typed("appraise wharf c2") == :appraise_wharf(at("c2"))
expect typed("accounts 2") == :accounts(2)

expect typed(each("dig", "map now", "é")) fails :unknown_command
expect typed(each("build a", "build at", "build a at 5")) fails :too_few_places
expect typed(each("build a z", "build a p1", "build a b at", "wharf ashbyx")) fails :unknown_place
expect typed(each("toll c2 5", "advise c2", "advise c1 all", "advise r1 5")) fails :unknown_line
expect typed("advise") fails :advise_usage
expect typed("toll c1") fails :toll_usage
expect typed(each("wharf", "appraise wharf", "appraise wharf c2 d2")) fails :wharf_usage
expect typed("accounts last") fails :bad_round
expect typed("toll c1 {each("-1", "1000", "1.5", "99999999999999999999")}") fails :bad_toll
