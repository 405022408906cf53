// The sketches, in the order that the player has put them.
import ./plan { Era }
import ./skyline { Picture }

const first_year = 1900
const century = 100

// The letter is only a name. It's no clue to the order.
pub data Sketch { letter: Char, picture: Picture }

// A sketch's position is the era that it's taken to show. The first is the dated one.
pub type Shoebox { pub readonly sketches: List<Sketch> } where sketches.size >= 2
  claim every method {
    is_permutation(@sketches, old @sketches) and @sketches[0] == (old @sketches)[0]
  }

// An order says which sketch shows each era. It has each just once, and the dated one first.
pub spec fn is_order(order: [Int], count: Int) -> Bool {
  order.size == count
    and count > 0
    and order[0] == 0
    and every era in 0..count { 0 <= order[era] < count }
    and every later in 0..count {
      every earlier in 0..later { order[earlier] != order[later] }
    }
    and every at in 0..count { order.has(at) }
}

// `after` has the pictures of `before`, in this order.
pub spec fn is_moved(before: [Sketch], after: [Sketch], order: [Int]) -> Bool {
  is_order(order, before.size)
    and after.size == before.size
    and every era in 0..after.size { after[era].picture == before[order[era]].picture }
}

// Letters the pictures from A, in the order given. The first is the dated one.
pub fn Shoebox.new(pictures: [Picture]) -> Shoebox {
  require 2 <= pictures.size <= 26
  claim result.sketches.size == pictures.size
  claim every at in 0..pictures.size {
    result.sketches[at].picture == pictures[at] and Int(result.sketches[at].letter) == Int('A') + at
  }

  Shoebox {
    sketches: List.filled_by(pictures.size, at => {
      Sketch { letter: Char(u8('A' + at)), picture: pictures[at] }
    }),
  }
}

pub fn Shoebox.last_era(self) -> Era { @sketches.size - 1 }

// The sketches were drawn at even intervals over a century.
pub fn Shoebox.year(self, era: Era) -> Int { first_year + century * era / @last_era() }

// Swaps two sketches. Returns false if either is the dated one, or isn't in the box.
pub fn Shoebox.swap(edit self, a: Int, b: Int) -> Bool {
  claim result == (0 < a < @sketches.size and 0 < b < @sketches.size)
  claim if result {
    @sketches[a] == (old @sketches)[b] and @sketches[b] == (old @sketches)[a]
  }

  if min(a, b) <= 0 or max(a, b) > @last_era() { return false }
  @sketches.swap(a, b)
  true
}
