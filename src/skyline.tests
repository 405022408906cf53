import ./plan { Plan }

fn lines(picture: Picture) -> List<Text> {
  picture.chunks(width)
    .map(row => row.map(stroke => "{stroke?.glyph else ' '}").join(""))
    .reversed()
    .filter_map(line => if line.is_blank() { none } else { Text(line.trim_end()) })
}

const hotel = Placement { building: :hotel, street: 1, lot: 0, first: 0, last: 1 }

test "a nearer building hides a farther one, which shows around its roof" {
  inn = Placement { building: :inn, street: 0, lot: 1, first: 0, last: 0 }
  expect lines(draw(each([inn, hotel], [hotel, inn]), 0))
    == [` /''''''\`, `┌─HOTEL──┐`, `│∏ ∏  ∏ ∏│`, `│∏ ∏  /^\│`, `│∏ ∏ /INN\`, `│∏ ╭∩│□∩□│`]
}

test "a hidden building comes into view when the one in front is torn down" {
  inn = Placement { building: :inn, street: 2, lot: 1, first: 0, last: 2 }
  expect draw([inn, hotel], 1) == draw([hotel], 1)
  expect not shows(draw([inn, hotel], 1), :inn) and shows(draw([inn, hotel], 2), :inn)
  expect lines(draw([inn, hotel], 2)) == [`      /^\`, `     /INN\`, `     │□∩□│`]
  expect lines(draw([inn, hotel], 3)).is_empty()
}

test "no building is taller than the picture" {
  expect each(Building.all).glyph(each(0..width), height) is none
}

type ShortSpan = Int where 0 <= it <= 2

test "a picture is what painting the streets from back to front gives" (
  pieces: List<(Building, plan.Street, Lot, ShortSpan, ShortSpan)>,
  era: ShortSpan,
) {
  var town = Plan.new()
  for (building, street, lot, first, length) in pieces {
    fitted = min(lot, lots_per_street - building.lots)
    town.place(Placement { building, street, lot: fitted, first, last: first + length }) catch _ {}
  }

  var canvas: List<Stroke?> = List.filled(spot_count, none)
  for piece in town.placements.sorted_by(each => -each.street) {
    if era < piece.first or era > piece.last { continue }
    for y in 0..height {
      for x in 0..piece.building.lots * 5 {
        glyph = piece.building.glyph(x, y) else continue
        canvas[y * 25 + piece.lot * 5 + x] = Stroke { building: piece.building, glyph }
      }
    }
  }

  expect draw(town.placements, era) == canvas
}

const middle_lot = 2

// Each way that one street can fill the middle lot: with nothing, or with any part of any building.
fn fillings(street: plan.Street) -> List<List<Placement>> {
  var found: List<List<Placement>> = [[]]
  for building in Building.all {
    for lot in middle_lot + 1 - building.lots..=middle_lot {
      found.push([Placement { building, street, lot, first: 0, last: 0 }])
    }
  }

  found
}

fn above_middle_lot(placements: [Placement]) -> List<Stroke?> {
  List.filled_by(height * lot_width, at => {
    seen_at(placements, 0, at / lot_width * width + middle_lot * lot_width + at % lot_width)
  })
}

// The judge goes by which building shows at each spot, and without color a player has only the
// characters to go by. What's above a lot depends only on what stands on it in each street, and any
// part of a building can stand on the middle one, so this covers every skyline.
test "two skylines that differ never have the same characters" {
  var by_characters = Map<Text, List<Stroke?>>()
  for front in fillings(0) {
    for middle in fillings(1) {
      for back in fillings(2) {
        strokes = above_middle_lot(front + middle + back)
        characters = strokes.map(stroke => "{stroke?.glyph else ' '}").join("")
        expect by_characters.get_or_insert(characters, strokes) == strokes
      }
    }
  }
}
