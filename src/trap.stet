// Checks the evidence that a puzzle needs a crease. That's a set of places which has the start and
// not the goal, and which no other move leads out of.
import ./folding { Area, Crease }
import ./puzzle { Move, Puzzle }
import ./sheet { Direction, Sheet, Square, max_extent }
import ./view { Cell, View, on_flap }

pub type Marks = [[Bool; max_extent]; max_extent]

// A set of places, as the squares that it has for each way of folding the sheet.
pub type Places = Map<List<Crease>, Marks>

// No way of playing, however long, wins without folding this crease.
pub spec fn needs(puzzle: Puzzle, crease: Crease) -> Bool {
  every moves: List<Move> {
    if puzzle.wins(moves) { moves.has(:fold(crease)) }
  }
}

// Says whether a player who never folds `banned` is sure to stay in these places, and not win
// there. They have to list every folding that leaves it out, even one with no squares.
pub fn is_trapped(puzzle: Puzzle, banned: Crease, places: Places) -> Bool {
  tested claim if result { needs(puzzle, banned) }

  flat = places.get(List<Crease>()) else return false
  if not flat[puzzle.start.y][puzzle.start.x] { return false }
  for folds, marks in places {
    if not is_dead_end(puzzle, banned, places, folds, marks) { return false }
  }

  true
}

fn is_dead_end(
  puzzle: Puzzle,
  banned: Crease,
  places: Places,
  folds: List<Crease>,
  marks: Marks,
) -> Bool {
  view = view_after(puzzle.sheet, folds) else return false
  goal = puzzle.goal
  if marks[goal.y][goal.x] and view.cell(goal) & on_flap == 0 { return false }
  if not is_walled_in(view, marks) { return false }

  for crease in puzzle.creases {
    if crease == banned or not view.area.can_fold(crease) { continue }
    folded = places.get(copy folds + [crease]) else return false
    if not is_within(marks, folded, view.area.clear_of(crease)) { return false }
  }

  last = folds.last() else return true
  earlier = copy folds[..folds.size - 1]
  opened = places.get(earlier) else return false
  is_within(marks, opened, folding.area_after(puzzle.sheet.grid, earlier).clear_of(last))
}

// Returns none if one of the folds can't be made.
fn view_after(sheet: Sheet, folds: [Crease]) -> View? {
  var view = View.flat(sheet)
  for crease in folds {
    if not view.area.can_fold(crease) { return none }
    view = view.folded(sheet, crease)
  }

  view
}

// Says whether there's a wall between each marked square and each unmarked one beside it.
simd fn is_walled_in(view: View, marks: Marks) -> Bool {
  var leaks: u8 = 0
  for y in 0..max_extent {
    row = view.row(y)
    for x in 0..max_extent - 1 {
      leaks |= u8(Int((marks[y][x] != marks[y][x + 1]) & is_open(row[x], :right, row[x + 1])))
    }
  }

  for y in 0..max_extent - 1 {
    row = view.row(y)
    below = view.row(y + 1)
    for x in 0..max_extent {
      leaks |= u8(Int((marks[y][x] != marks[y + 1][x]) & is_open(row[x], :down, below[x])))
    }
  }

  leaks == 0
}

inline fn is_open(here: Cell, direction: Direction, there: Cell) -> Bool {
  (here & direction.bit) | (there & direction.opposite().bit) == 0
}

// Says whether each marked square of an area is also marked in `others`.
simd fn is_within(marks: Marks, others: Marks, area: Area) -> Bool {
  var leaks: u8 = 0
  for y in area.top..area.bottom {
    for x in 0..max_extent {
      is_inside = (u8(area.left) <= u8(x)) & (u8(x) < u8(area.right))
      leaks |= u8(Int(is_inside & marks[y][x] & (not others[y][x])))
    }
  }

  leaks == 0
}
