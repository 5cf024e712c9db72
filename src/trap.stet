// Checks the evidence that a puzzle needs a crease. That's a set of places which has the start and
// not the goal, and which no other move leads out of.
import ./folding { Area, Crease, area_left, can_fold_all, sight_at }
import ./puzzle { Move, Place, Puzzle }
import ./sheet { Direction, Sheet, Square, max_extent }
import ./view { Cell, View, on_flap }

pub type Marks = [[Bool; max_extent]; max_extent]

// A set of places, as the squares that it has for each way of folding the sheet.
pub type Places = Map<List<Crease>, Marks>

// No way of playing, however long, wins without folding this crease.
pub spec fn needs(puzzle: Puzzle, crease: Crease) -> Bool {
  every moves: List<Move> {
    if puzzle.wins(moves) { moves.has(:fold(crease)) }
  }
}

// Says whether a player who never folds `banned` is sure to stay in these places, and not win
// there. They have to list every folding that leaves it out, even one with no squares.
pub fn is_trapped(puzzle: Puzzle, banned: Crease, places: Places) -> Bool {
  claim if result { needs(puzzle, banned) }

  flat = places.get(List<Crease>()) else return false
  if not flat[puzzle.start.y][puzzle.start.x] { return false }
  for folds, marks in places {
    if not is_dead_end(puzzle, banned, places, folds, marks) { return false }
  }

  prove every moves: List<Move> {
    if puzzle.wins(moves) { moves.has(:fold(banned)) }
  } by {
    never_escapes(puzzle, banned, places, moves)
  }

  true
}

fn is_dead_end(
  puzzle: Puzzle,
  banned: Crease,
  places: Places,
  folds: List<Crease>,
  marks: Marks,
) -> Bool {
  claim if result { is_sealed(puzzle, banned, places, folds, marks) }

  view = view_after(puzzle.sheet, folds) else return false
  goal = puzzle.goal
  if marks[goal.y][goal.x] and view.cell(goal) & on_flap == 0 { return false }
  if not is_walled_in(view, marks) { return false }

  for crease in puzzle.creases {
    if crease == banned or not view.area.can_fold(crease) { continue }
    folded = places.get(copy folds + [crease]) else return false
    if not is_within(marks, folded, view.area.clear_of(crease)) { return false }
  }

  last = folds.last() else return true
  earlier = copy folds[..folds.size - 1]
  opened = places.get(earlier) else return false
  is_within(marks, opened, folding.area_after(puzzle.sheet.grid, earlier).clear_of(last))
}

// Returns none if one of the folds can't be made.
fn view_after(sheet: Sheet, folds: [Crease]) -> View? {
  claim if result is some(view) { view.shows(sheet, folds) and can_fold_all(sheet.grid, folds) }

  var view = View.flat(sheet)
  for crease in folds {
    if not view.area.can_fold(crease) { return none }
    view = view.folded(sheet, crease)
  }

  view
}

// Says whether there's a wall between each marked square and each unmarked one beside it.
simd fn is_walled_in(view: View, marks: Marks) -> Bool {
  claim if result {
    every y in 0..max_extent {
      every x in 0..max_extent - 1 { is_shut_across(view, marks, x, y) }
    }
  }

  claim if result {
    every y in 0..max_extent - 1 {
      every x in 0..max_extent { is_shut_down(view, marks, x, y) }
    }
  }

  var leaks: u8 = 0
  for y in 0..max_extent {
    invariant if leaks == 0 {
      every done in 0..y {
        every x in 0..max_extent - 1 { is_shut_across(view, marks, x, done) }
      }
    }

    row = view.row(y)
    spec before = leaks
    for x in 0..max_extent - 1 {
      invariant if leaks == 0 {
        before == 0 and every done in 0..x { is_shut_across(view, marks, done, y) }
      }

      leaks |= u8(Int((marks[y][x] != marks[y][x + 1]) & is_open(row[x], :right, row[x + 1])))
    }
  }

  spec across = leaks
  for y in 0..max_extent - 1 {
    invariant if leaks == 0 {
      across == 0 and every done in 0..y {
        every x in 0..max_extent { is_shut_down(view, marks, x, done) }
      }
    }

    row = view.row(y)
    below = view.row(y + 1)
    spec before = leaks
    for x in 0..max_extent {
      invariant if leaks == 0 {
        before == 0 and every done in 0..x { is_shut_down(view, marks, done, y) }
      }

      leaks |= u8(Int((marks[y][x] != marks[y + 1][x]) & is_open(row[x], :down, below[x])))
    }
  }

  leaks == 0
}

inline fn is_open(here: Cell, direction: Direction, there: Cell) -> Bool {
  (here & direction.bit) | (there & direction.opposite().bit) == 0
}

// Says whether each marked square of an area is also marked in `others`.
simd fn is_within(marks: Marks, others: Marks, area: Area) -> Bool {
  claim if result { covers(others, marks, area) }

  var leaks: u8 = 0
  for y in area.top..area.bottom {
    for x in 0..max_extent {
      is_inside = (u8(area.left) <= u8(x)) & (u8(x) < u8(area.right))
      leaks |= u8(Int(is_inside & marks[y][x] & (not others[y][x])))
    }
  }

  leaks == 0
}

spec fn is_shut_across(view: View, marks: Marks, x: Int, y: Int) -> Bool {
  marks[y][x] == marks[y][x + 1]
    or view.cell(Square { x, y }) & Direction.right.bit != 0
    or view.cell(Square { x: x + 1, y }) & Direction.left.bit != 0
}

spec fn is_shut_down(view: View, marks: Marks, x: Int, y: Int) -> Bool {
  marks[y][x] == marks[y + 1][x]
    or view.cell(Square { x, y }) & Direction.down.bit != 0
    or view.cell(Square { x, y: y + 1 }) & Direction.up.bit != 0
}

spec fn covers(others: Marks, marks: Marks, area: Area) -> Bool {
  every square: Square {
    if area.has(square) and marks[square.y][square.x] { others[square.y][square.x] }
  }
}

spec fn has(places: Places, place: Place) -> Bool {
  places.get(place.folds) is some(marks) and marks[place.square.y][place.square.x]
}

// What `is_dead_end` finds out about one folding, in terms of the plain version of folding.
spec fn is_sealed(
  puzzle: Puzzle,
  banned: Crease,
  places: Places,
  folds: List<Crease>,
  marks: Marks,
) -> Bool {
  sheet = puzzle.sheet
  area = area_left(sheet.grid, folds)
  can_fold_all(sheet.grid, folds)
    and not (marks[puzzle.goal.y][puzzle.goal.x]
      and sight_at(sheet, folds, puzzle.goal)?.face.side == :front)
    and keeps_steps(sheet, folds, marks)
    and (every crease in puzzle.creases {
      if crease != banned and area.can_fold(crease) {
        places.get(folds + [crease]) is some(folded)
          and covers(folded, marks, area.clear_of(crease))
      }
    })
    and (folds.last() is not some(last)
      or (places.get(folds[..folds.size - 1]) is some(opened)
        and covers(opened, marks, area_left(sheet.grid, folds[..folds.size - 1]).clear_of(last))))
}

spec fn keeps_steps(sheet: Sheet, folds: [Crease], marks: Marks) -> Bool {
  every square: Square {
    every direction: Direction {
      if marks[square.y][square.x]
          and sheet.grid.neighbor(square, direction) is some(next)
          and sight_at(sheet, folds, square) is some(here)
          and sight_at(sheet, folds, next) is some(there)
          and here.walls & direction.bit == 0
          and there.walls & direction.opposite().bit == 0 {
        marks[next.y][next.x]
      }
    }
  }
}

proof fn stays_in(puzzle: Puzzle, banned: Crease, places: Places, place: Place, move: Move) {
  require places.get(place.folds) is some(marks)
    and marks[place.square.y][place.square.x]
    and is_sealed(puzzle, banned, places, place.folds, marks)
  claim if move != :fold(banned) and puzzle.after(place, move) is some(next) { has(places, next) }

  if puzzle.after(place, move) is some(next) {
    match move {
      :walk(_) => {}
      :fold(_) => folding.same_face_is_clear(puzzle.sheet, next.folds, place.square)
      :unfold => folding.same_face_is_clear(puzzle.sheet, place.folds, place.square)
    }
  }
}

proof fn never_escapes(puzzle: Puzzle, banned: Crease, places: Places, moves: [Move]) {
  require has(places, puzzle.first_place())
  require every folds, marks in places { is_sealed(puzzle, banned, places, folds, marks) }
  claim if not moves.has(:fold(banned)) and puzzle.place_after(moves) is some(place) {
    has(places, place) and not puzzle.is_won(place)
  }

  if moves.last() is some(last) {
    earlier = moves[..moves.size - 1]
    never_escapes(puzzle, banned, places, earlier)
    if not earlier.has(:fold(banned)) and puzzle.place_after(earlier) is some(place) {
      stays_in(puzzle, banned, places, place, last)
    }
  }

  if not moves.has(:fold(banned))
      and puzzle.place_after(moves) is some(place)
      and area_left(puzzle.sheet.grid, place.folds).has(place.square) {
    folding.flaps_were_lifted(puzzle.sheet, place.folds, place.square)
  }
}
