import ./plan { Plan }

fn lines(picture: Picture) -> List<Text> {
  picture.chunks(width)
    .map(row => row.map(stroke => "{stroke?.glyph else ' '}").join(""))
    .reversed()
    .filter_map(line => if line.is_blank() { none } else { Text(line.trim_end()) })
}

const hotel = Placement { building: :hotel, street: 1, lot: 0, first: 0, last: 1 }

test "a nearer building hides a farther one, which shows around its roof" {
  inn = Placement { building: :inn, street: 0, lot: 1, first: 0, last: 0 }
  expect lines(draw(each([inn, hotel], [hotel, inn]), 0))
    == [` /''''''\`, `┌─HOTEL──┐`, `│∏ ∏  ∏ ∏│`, `│∏ ∏  /^\│`, `│∏ ∏ /INN\`, `│∏ ╭∩│□∩□│`]
}

test "a hidden building comes into view when the one in front is torn down" {
  inn = Placement { building: :inn, street: 2, lot: 1, first: 0, last: 2 }
  expect draw([inn, hotel], 1) == draw([hotel], 1)
  expect not shows(draw([inn, hotel], 1), :inn) and shows(draw([inn, hotel], 2), :inn)
  expect lines(draw([inn, hotel], 2)) == [`      /^\`, `     /INN\`, `     │□∩□│`]
  expect lines(draw([inn, hotel], 3)).is_empty()
}

test "no building is taller than the picture" {
  expect each(Building.all).glyph(each(0..width), height) is none
}

type ShortSpan = Int where 0 <= it <= 2

test "a picture is what painting the streets from back to front gives" (
  pieces: List<(Building, plan.Street, Lot, ShortSpan, ShortSpan)>,
  era: ShortSpan,
) {
  var town = Plan.new()
  for (building, street, lot, first, length) in pieces {
    fitted = min(lot, lots_per_street - building.lots)
    town.place(Placement { building, street, lot: fitted, first, last: first + length }) catch _ {}
  }

  var canvas: List<Stroke?> = List.filled(spot_count, none)
  for piece in town.placements.sorted_by(each => -each.street) {
    if era < piece.first or era > piece.last { continue }
    for y in 0..height {
      for x in 0..piece.building.lots * 5 {
        glyph = piece.building.glyph(x, y) else continue
        canvas[y * 25 + piece.lot * 5 + x] = Stroke { building: piece.building, glyph }
      }
    }
  }

  expect draw(town.placements, era) == canvas
}
