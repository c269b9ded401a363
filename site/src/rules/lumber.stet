// A board, and the arithmetic of what's been lost from it. Which pieces it gives is up to a plan.
import ./deck { Kerf }
import ./lengths { foot }

pub const shortest_board = foot
pub const longest_board = 24 * foot

pub type BoardLength = Int where shortest_board <= it <= longest_board
pub type BoardId = Size
pub type Origin = on_hand | to_buy

// One length of wood. Part 0 of a board is the board itself, or what's left of it. Parts from 1 up
// are its separate offcuts, which are the pieces that have been taken up.
pub data WoodId { board: BoardId, part: Size = 0 }

// A piece that was cut from `part` of a board, and is no longer on the deck.
pub data Mistake { part: Size, length: Int where 0 < it <= longest_board }

// `taken_up` has parts 1, 2 and so on.
pub data Board {
  length: BoardLength,
  origin: Origin,
  taken_up: List<Mistake> = [],
  spoiled: List<Mistake> = [],
}

pub fn Board.has_mistakes(self) -> Bool { not (@taken_up.is_empty() and @spoiled.is_empty()) }

pub fn Board.has_part(self, part: Size) -> Bool { part <= @taken_up.size }

// How long a part was before anything was cut from it.
pub fn Board.length_of(self, part: Size) -> Int {
  if part == 0 { @length } else { @taken_up.get(part - 1)?.length else 0 }
}

// The length of the mistakes that were cut from a part, with `kerf` after each.
pub fn wood_lost(mistakes: [Mistake], part: Size, kerf: Kerf) -> Int {
  mistakes.sum(mistake => if mistake.part == part { mistake.length + kerf } else { 0 })
}

// How much a part has for pieces and their saw cuts. It never gets back what went in a mistake.
pub fn Board.room(self, part: Size, kerf: Kerf) -> Int {
  @length_of(part) - wood_lost(@taken_up, part, kerf) - wood_lost(@spoiled, part, kerf)
}
