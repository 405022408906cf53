fn shoebox_of(count: Size) -> Shoebox { Shoebox.new(List.filled(count, skyline.draw([], 0))) }

fn letters(box: Shoebox) -> Text { box.sketches.map(sketch => "{sketch.letter}").join("") }

test "the years span a century" {
  box = shoebox_of(6)
  expect List.filled_by(6, era => box.year(era)) == [1900, 1920, 1940, 1960, 1980, 2000]
}

test "undated sketches can be swapped" {
  var box = shoebox_of(4)
  expect box.swap(3, 2) and letters(box) == "ABDC"
}

test "the dated sketch stays first, and nothing moves past the end" {
  var box = shoebox_of(4)
  (a, b) = each((0, 1), (1, 0), (0, -1), (3, 4))
  expect not box.swap(a, b) and letters(box) == "ABCD"
}
