// The building pieces: what each looks like, and how many lots it takes up.

// How many characters wide a lot is in a picture.
pub const lot_width = 5

// `wash` is the building's color, as one of a terminal's 256.
pub table Building | title: Str | lots: Size | wash: u8 {
  shed             | "Shed"     | 1          | 143
  inn              | "Inn"      | 1          | 222
  kiln             | "Kiln"     | 1          | 209
  silo             | "Silo"     | 1          | 250
  flats            | "Flats"    | 1          | 211
  mill             | "Mill"     | 1          | 150
  clock            | "Clock"    | 1          | 220
  tower            | "Tower"    | 1          | 111
  market           | "Market"   | 2          | 114
  bank             | "Bank"     | 2          | 116
  theater          | "Theater"  | 2          | 176
  works            | "Works"    | 2          | 138
  hotel            | "Hotel"    | 2          | 224
  chapel           | "Chapel"   | 2          | 147
  offices          | "Offices"  | 2          | 153
  station          | "Station"  | 3          | 180
}

// A dot is open air. A space is wall, which hides what's behind it.
//
// A building may show as only a corner, and perhaps without color. So where two can peek out from
// behind the same others, they need different characters. A test in skyline.tests checks that.
fn Building.drawing(self) -> Str {
  match self {
    :shed => """
      /~~~\\
      │x∩x│
      """
    :inn => """
      ./^\\.
      /INN\\
      │□∩□│
      """
    :kiln => """
      .╒═╕.
      ./=\\.
      /===\\
      │=∩=│
      """
    :silo => """
      ╓───╖
      │≡≡≡│
      │≡≡≡│
      │≡∩≡│
      """
    :flats => """
      ┌╨─╨┐
      │▪ ▪│
      │▪ ▪│
      │▪ ▪│
      │▪∩▪│
      """
    :mill => """
      .\\./.
      .(X).
      ./░\\.
      ┌┘░└┐
      │░░░│
      │░∩░│
      """
    :clock => """
      ..▲..
      ./_\\.
      │(└)│
      ├┬┬┬┤
      │ ║ │
      │ ║ │
      │ ∩ │
      """
    :tower => """
      ..╫..
      ╔═╩═╗
      ║:::║
      ║:::║
      ║:::║
      ║:::║
      ║:::║
      ║:∩:║
      """
    :market => """
      ./MARKET\\.
      /\\/\\/\\/\\/\\
      │o│o││o│o│
      """
    :bank => """
      ..┌────┐..
      ┌─┘BANK└─┐
      ├╥╥╥╥╥╥╥╥┤
      │║║║∩∩║║║│
      """
    :theater => """
      ...╭──╮...
      ╭──╯**╰──╮
      │THEATER!│
      │*)(**)(*│
      │*│∩∩∩∩│*│
      """
    :works => """
      .......╓╖.
      .......║║.
      /|/|/|/║║┐
      │  WORKS │
      │## ## ##│
      │## ∩∩ ##│
      """
    :hotel => """
      ./''''''\\.
      ┌─HOTEL──┐
      │∏ ∏  ∏ ∏│
      │∏ ∏  ∏ ∏│
      │∏ ∏  ∏ ∏│
      │∏ ╭∩∩╮ ∏│
      """
    :chapel => """
      .†........
      .Λ........
      / \\.......
      │o│.......
      │ ├^^^^^^\\
      │ │ Λ Λ Λ│
      │∩│ ╨ ╨ ╨│
      """
    :offices => """
      ┌OFFICES─┐
      ├┬┬┬┬┬┬┬┬┤
      ├┼┼┼┼┼┼┼┼┤
      ├┼┼┼┼┼┼┼┼┤
      ├┼┼┼┼┼┼┼┼┤
      ├┴┴┴┴┴┴┴┴┤
      │   ∩∩   │
      """
    :station => """
      .....╒═══╕.....
      ╭────╯(┘)╰────╮
      │== STATION ==│
      │╭─╮ ╭───╮ ╭─╮│
      """
  }
}

// Each building's rows, from the ground up.
const facades: List<List<List<Char>>> = Building.all.map(building => {
  building.drawing().lines().reversed().map(line => line.char_list())
})

// Returns what's drawn `x` characters from the building's left edge and `y` above the ground, or
// none if that's open air.
pub fn Building.glyph(self, x: Int, y: Int) -> Char? {
  claim if result is not none { 0 <= x < @lots * lot_width }

  row = try facades[Int(self)].get(y)
  glyph = try row.get(x)
  if glyph == '.' { none } else { glyph }
}
