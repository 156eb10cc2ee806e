import ./fixtures { at, line, plain, sites }

test "the map shows lines, locks, bridges, wharves and the ground" {
  var countryside = plain()
  countryside.heights[at("c1")] = 1
  countryside.crags = sites("a1")
  var built = Network(countryside)
  built.add_line(line(:road, "b1 b2 c2 d2"))
  built.add_line(line(:canal, "e1 d1 c1 c2 c3"))
  drawn = draw(built)
  expect drawn.lines()[..6].map(row => row.first_bytes(21)) == [
    "   a   b   c   d   e ",
    "1  ^   .   1~#~.~~~. ",
    "       |   #         ",
    "2  .  [A]=(.)=[B]  . ",
    "           ~         ",
    "3  .   .   .   .   . ",
  ]
  expect drawn.lines().all(row => row.size <= 80)
}
