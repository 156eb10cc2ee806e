import ./fixtures { at, line, network_of, plain, sites }

test "a canal is cheaper on the level, and pays for a lock at each level up or down" {
  course = sites("b2 c2 d2")
  level = Network(plain()).works_for(:canal, course)
  expect (level.cost(:canal), level.cost(:road)) == (400, 500)

  var hilly = plain()
  hilly.heights[at("c2")] = 2
  works = Network(hilly).works_for(:canal, course)
  expect works == Works { miles: 2, levels: 4, tunnels: 0, bridges: 0 }
  expect (works.cost(:canal), works.cost(:road)) == (2400, 900)
}

test "a company tunnels through a crag once" {
  var built = Network(Land { ..plain(), crags: sites("c2") })
  expect built.works_for(:road, sites("b2 c2 d2")).cost(:road) == 2000
  built.add_line(line(:road, "b2 c2 d2"))
  expect built.works_for(:road, sites("c2 c3")).tunnels == 0
  expect built.works_for(:canal, sites("c2 c3")).tunnels == 1
}

test "crossing the rival takes a bridge, but not in a town" {
  built = network_of([line(:road, "b2 c2 d2 e2")])
  expect built.works_for(:canal, sites("c1 c2 c3")).cost(:canal) == 800
  expect built.works_for(:road, sites("c1 c2 c3")).bridges == 0
  expect built.works_for(:canal, sites("d1 d2 d3")).bridges == 0
}

test "a line pays for every bridge, every tunnel and every level, up to the highest" {
  var rugged = Land { ..plain(), crags: sites("b6 d6") }
  rugged.heights[at("f6")] = 3
  var built = Network(rugged)
  built.add_line(line(:road, "a5 a6 a7 b7 c7 c6 c5 d5 e5 e6"))
  works = built.works_for(:canal, sites("a6 b6 c6 d6 e6 f6 g6"))
  expect works == Works { miles: 6, levels: 6, tunnels: 2, bridges: 3 }
  expect works.cost(:canal) == 1200 + 3000 + 3000 + 1200
}

test "a crossing that's built in two halves pays for one bridge" {
  var built = network_of([line(:road, "b2 c2 d2")])
  expect built.works_for(:canal, sites("c1 c2")).bridges == 1
  built.add_line(line(:canal, "c1 c2"))
  expect built.works_for(:canal, sites("c2 c3")).bridges == 0
  built.add_line(line(:canal, "c2 c3"))
  expect built.bridges == sites("c2")
  expect [0, 1, 2].map(id => built.line_name(id)) == ["R1", "C1", "C2"]
}

test "a line has to follow free ground, a mile at a time" {
  var built = network_of([line(:road, "b2 c2 d2")])
  builder = each(Company.all)
  expect built.add_line(line(builder, each("", "a1"))) fails :too_short
  expect built.add_line(line(builder, each("a1 b2", "o1 a2", "a1 a1"))) fails :not_neighbors(_, _)
  expect built.add_line(line(builder, "a1 a2 a1")) fails :revisits(_)
  expect built.add_line(line(builder, "c1 c2 b2")) fails :mile_taken(_, _)
}

test "a wharf can only be added at a bridge, and once" {
  var built = network_of([line(:road, "b2 c2 d2"), line(:canal, "c1 c2 c3")])
  expect built.add_wharf(at("c3")) fails :no_bridge(_)
  expect built.add_wharf(at("b2")) fails :has_wharf(_)
  built.add_wharf(at("c2"))
  expect built.add_wharf(at("c2")) fails :has_wharf(_)
}
