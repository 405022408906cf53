test "a drawing is as wide as its lots, and solid at the ground" {
  building = each(Building.all)
  rows = facades[Int(building)]
  expect rows.all(row => row.size == building.lots * lot_width)
  expect not rows[0].has('.')
}

test "no two buildings have the same color" {
  expect Set.of(Building.all.map(building => building.wash)).size == Building.all.size
}

test "glyphs are counted from the bottom left, and a space is wall" {
  expect Building.inn.glyph(1, 1) == 'I'
  expect Building.clock.glyph(1, 0) == ' '
  expect Building.inn.glyph(0, 2) is none
  expect Building.inn.glyph(each(-1, 5), 0) is none
  expect Building.inn.glyph(2, each(-1, 3)) is none
}
