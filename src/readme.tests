// Plays "Your first box" in README.md, step by step. If you change one, change the other.
import ./app { App }
import ./typing { down, right, type_keys, up }

test "the first box is solved by the steps in README.md" {
  var app = App.new(:village, 1)
  theater = type_keys(edit app, "\t{up}{up}")
  expect theater.lines()[10].count("Theater: in view") == 3
  expect theater.lines()[20].contains("Theater: not there")

  works = type_keys(edit app, down)
  expect works.lines()[10].trim_end()
    == "─── Works: not there ────  ──── Works: in view ─────  ─── Works: not there ────"
  expect works.lines()[20].contains("Works: in view")

  for (keys, text) in [
    ("{right}>\t", "A ✗  C ✗  B ✗  D ✗"),
    ("\r\rf", "Your Works: built 1933-1966, still standing in 2000."),
    ("{up}\r{right}{right}\rf", "Theater  front 3-4"),
    ("{up}\r{up}{right}{right}{right}\rf", "built 1966-2000 (or hidden?)"),
    ("{up}\r{up}\rf", "A ✗  C ✗  B ✓  D ✗"),
    ("{up}\r{up}{right}\rf", "Solved! 4 of 4 match"),
  ] {
    expect type_keys(edit app, keys).contains(text)
  }
}
