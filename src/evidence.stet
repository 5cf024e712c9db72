// Checks the evidence that a puzzle can't be won in some way. The evidence gives each place a
// height. If the start is at 0, no move climbs far, and the goal is high, then a win takes many
// moves. If only folds climb, it takes many folds, and if no move climbs at all, there's no win.
import ./folding { Area, Crease, area_left, can_fold_all, sight_at }
import ./puzzle { Move, Place, Puzzle, folds_in }
import ./sheet { Direction, Sheet, Square, max_extent }
import ./view { Cell, View, on_flap }

pub type Height = u16
pub type Heights = [[Height; max_extent]; max_extent]

// The heights of the squares, for each way of folding the sheet. It has to list every folding that
// the player is allowed, even one that can't be reached.
pub type Terrain = Map<List<Crease>, Heights>

type Rise = Height where it <= 1

// No step or opening climbs more than `rise`, no fold but that of `banned` climbs more than
// `fold_rise`, and no place below `summit` wins.
data Limits { banned: Crease?, rise: Rise, fold_rise: Rise, summit: Height }

// No way of playing, however long, wins without folding this crease.
pub spec fn needs(puzzle: Puzzle, crease: Crease) -> Bool {
  every moves: List<Move> {
    if puzzle.wins(moves) { moves.has(:fold(crease)) }
  }
}

pub spec fn takes_at_least(puzzle: Puzzle, move_count: Int) -> Bool {
  every moves: List<Move> {
    if puzzle.wins(moves) { moves.size >= move_count }
  }
}

// No way of playing, however long, wins with fewer folds.
pub spec fn takes_folds(puzzle: Puzzle, fold_count: Int) -> Bool {
  every moves: List<Move> {
    if puzzle.wins(moves) { folds_in(moves) >= fold_count }
  }
}

pub spec fn is_never_won(puzzle: Puzzle) -> Bool {
  every moves: List<Move> { not puzzle.wins(moves) }
}

// Says whether a player who never folds `banned` is sure to stay at height 0, and not win there.
pub fn is_trapped(puzzle: Puzzle, banned: Crease, terrain: Terrain) -> Bool {
  claim if result { needs(puzzle, banned) }

  is_within(puzzle, Limits { banned, rise: 0, fold_rise: 0, summit: 1 }, terrain)
}

// Says the same of a player who may fold every crease.
pub fn is_shut_in(puzzle: Puzzle, terrain: Terrain) -> Bool {
  claim if result { is_never_won(puzzle) }

  is_within(puzzle, Limits { banned: none, rise: 0, fold_rise: 0, summit: 1 }, terrain)
}

// Says whether the goal is at least this high, on a terrain where each move climbs by 1 at most.
pub fn is_far(puzzle: Puzzle, move_count: Height, terrain: Terrain) -> Bool {
  claim if result { takes_at_least(puzzle, move_count) }

  is_within(puzzle, Limits { banned: none, rise: 1, fold_rise: 1, summit: move_count }, terrain)
}

// Says whether the goal is at least this high, on a terrain where only a fold climbs, by 1 at most.
pub fn is_many_folds_away(puzzle: Puzzle, fold_count: Height, terrain: Terrain) -> Bool {
  claim if result { takes_folds(puzzle, fold_count) }

  is_within(puzzle, Limits { banned: none, rise: 0, fold_rise: 1, summit: fold_count }, terrain)
}

fn is_within(puzzle: Puzzle, limits: Limits, terrain: Terrain) -> Bool {
  claim if result {
    every moves: List<Move> {
      if puzzle.wins(moves) and avoids(moves, limits.banned) {
        climb(limits, moves) >= limits.summit
      }
    }
  }

  flat = terrain.get(List<Crease>()) else return false
  if flat[puzzle.start.y][puzzle.start.x] != 0 { return false }
  for folds, heights in terrain {
    if not is_folding_within(puzzle, limits, terrain, folds, heights) { return false }
  }

  prove every moves: List<Move> {
    if puzzle.wins(moves) and avoids(moves, limits.banned) { climb(limits, moves) >= limits.summit }
  } by {
    climbs_slowly(puzzle, limits, terrain, moves)
  }

  true
}

fn is_folding_within(
  puzzle: Puzzle,
  limits: Limits,
  terrain: Terrain,
  folds: List<Crease>,
  heights: Heights,
) -> Bool {
  claim if result { keeps_limits(puzzle, limits, terrain, folds, heights) }

  view = view_after(puzzle.sheet, folds) else return false
  goal = puzzle.goal
  if heights[goal.y][goal.x] < limits.summit and view.cell(goal) & on_flap == 0 { return false }
  if not has_gentle_steps(view, heights, limits.rise) { return false }

  for crease in puzzle.creases {
    if crease == limits.banned or not view.area.can_fold(crease) { continue }
    folded = terrain.get(copy folds + [crease]) else return false
    if not is_gentle_over(view.area.clear_of(crease), heights, folded, limits.fold_rise) {
      return false
    }
  }

  last = folds.last() else return true
  earlier = copy folds[..folds.size - 1]
  opened = terrain.get(earlier) else return false
  is_gentle_over(
    folding.area_after(puzzle.sheet.grid, earlier).clear_of(last),
    heights,
    opened,
    limits.rise,
  )
}

// Returns none if one of the folds can't be made.
fn view_after(sheet: Sheet, folds: [Crease]) -> View? {
  claim if result is some(view) { view.shows(sheet, folds) and can_fold_all(sheet.grid, folds) }

  var view = View.flat(sheet)
  for crease in folds {
    if not view.area.can_fold(crease) { return none }
    view = view.folded(sheet, crease)
  }

  view
}

// Says whether there's a wall between each two squares whose heights differ by more than `rise`.
simd fn has_gentle_steps(view: View, heights: Heights, rise: Rise) -> Bool {
  claim if result {
    every y in 0..max_extent {
      every x in 0..max_extent - 1 { is_gentle_across(view, heights, rise, x, y) }
    }
  }

  claim if result {
    every y in 0..max_extent - 1 {
      every x in 0..max_extent { is_gentle_down(view, heights, rise, x, y) }
    }
  }

  var leaks: u8 = 0
  for y in 0..max_extent {
    invariant if leaks == 0 {
      every done in 0..y {
        every x in 0..max_extent - 1 { is_gentle_across(view, heights, rise, x, done) }
      }
    }

    row = view.row(y)
    spec before = leaks
    for x in 0..max_extent - 1 {
      invariant if leaks == 0 {
        before == 0 and every done in 0..x { is_gentle_across(view, heights, rise, done, y) }
      }

      is_steep = gap(heights[y][x], heights[y][x + 1]) > rise
      leaks |= u8(Int(is_steep & is_open(row[x], :right, row[x + 1])))
    }
  }

  spec across = leaks
  for y in 0..max_extent - 1 {
    invariant if leaks == 0 {
      across == 0 and every done in 0..y {
        every x in 0..max_extent { is_gentle_down(view, heights, rise, x, done) }
      }
    }

    row = view.row(y)
    below = view.row(y + 1)
    spec before = leaks
    for x in 0..max_extent {
      invariant if leaks == 0 {
        before == 0 and every done in 0..x { is_gentle_down(view, heights, rise, done, y) }
      }

      is_steep = gap(heights[y][x], heights[y + 1][x]) > rise
      leaks |= u8(Int(is_steep & is_open(row[x], :down, below[x])))
    }
  }

  leaks == 0
}

inline fn gap(one: Height, other: Height) -> Height { max(one, other) - min(one, other) }

inline fn is_open(here: Cell, direction: Direction, there: Cell) -> Bool {
  (here & direction.bit) | (there & direction.opposite().bit) == 0
}

// Says whether no square of an area is more than `rise` higher in `to` than it is in `from`.
simd fn is_gentle_over(area: Area, from: Heights, to: Heights, rise: Rise) -> Bool {
  claim if result { rises_gently(area, from, to, rise) }

  var leaks: u8 = 0
  for y in area.top..area.bottom {
    for x in 0..max_extent {
      is_inside = (u8(area.left) <= u8(x)) & (u8(x) < u8(area.right))
      leaks |= u8(Int(is_inside & (to[y][x].saturating_sub(from[y][x]) > rise)))
    }
  }

  leaks == 0
}

spec fn avoids(moves: [Move], banned: Crease?) -> Bool {
  banned is not some(crease) or not moves.has(:fold(crease))
}

spec fn rise_of(limits: Limits, move: Move) -> Int {
  if move is :fold(_) { limits.fold_rise } else { limits.rise }
}

// The most that these moves can climb.
spec fn climb(limits: Limits, moves: [Move]) -> Int {
  limits.rise * (moves.size - folds_in(moves)) + limits.fold_rise * folds_in(moves)
}

spec fn is_gentle_across(view: View, heights: Heights, rise: Rise, x: Int, y: Int) -> Bool {
  -rise <= heights[y][x] - heights[y][x + 1] <= rise
    or view.cell(Square { x, y }) & Direction.right.bit != 0
    or view.cell(Square { x: x + 1, y }) & Direction.left.bit != 0
}

spec fn is_gentle_down(view: View, heights: Heights, rise: Rise, x: Int, y: Int) -> Bool {
  -rise <= heights[y][x] - heights[y + 1][x] <= rise
    or view.cell(Square { x, y }) & Direction.down.bit != 0
    or view.cell(Square { x, y: y + 1 }) & Direction.up.bit != 0
}

spec fn rises_gently(area: Area, from: Heights, to: Heights, rise: Rise) -> Bool {
  every square: Square {
    if area.has(square) { to[square.y][square.x] <= from[square.y][square.x] + rise }
  }
}

spec fn is_no_higher(terrain: Terrain, place: Place, height: Int) -> Bool {
  terrain.get(place.folds) is some(heights) and heights[place.square.y][place.square.x] <= height
}

// What `is_folding_within` finds out about one folding, in terms of the plain version of folding.
spec fn keeps_limits(
  puzzle: Puzzle,
  limits: Limits,
  terrain: Terrain,
  folds: List<Crease>,
  heights: Heights,
) -> Bool {
  sheet = puzzle.sheet
  area = area_left(sheet.grid, folds)
  can_fold_all(sheet.grid, folds)
    and not (heights[puzzle.goal.y][puzzle.goal.x] < limits.summit
      and sight_at(sheet, folds, puzzle.goal)?.face.side == :front)
    and steps_gently(sheet, folds, heights, limits.rise)
    and (every crease in puzzle.creases {
      if crease != limits.banned and area.can_fold(crease) {
        terrain.get(folds + [crease]) is some(folded)
          and rises_gently(area.clear_of(crease), heights, folded, limits.fold_rise)
      }
    })
    and (folds.last() is not some(last)
      or (terrain.get(folds[..folds.size - 1]) is some(opened)
        and rises_gently(
          area_left(sheet.grid, folds[..folds.size - 1]).clear_of(last),
          heights,
          opened,
          limits.rise,
        )))
}

spec fn steps_gently(sheet: Sheet, folds: [Crease], heights: Heights, rise: Rise) -> Bool {
  every square: Square {
    every direction: Direction {
      if sheet.grid.neighbor(square, direction) is some(next)
          and sight_at(sheet, folds, square) is some(here)
          and sight_at(sheet, folds, next) is some(there)
          and here.walls & direction.bit == 0
          and there.walls & direction.opposite().bit == 0 {
        heights[next.y][next.x] <= heights[square.y][square.x] + rise
      }
    }
  }
}

proof fn rises_a_little(
  puzzle: Puzzle,
  limits: Limits,
  terrain: Terrain,
  place: Place,
  move: Move,
  height: Int,
) {
  require terrain.get(place.folds) is some(heights)
    and heights[place.square.y][place.square.x] <= height
    and keeps_limits(puzzle, limits, terrain, place.folds, heights)
  claim if avoids([move], limits.banned) and puzzle.after(place, move) is some(next) {
    is_no_higher(terrain, next, height + rise_of(limits, move))
  }

  if puzzle.after(place, move) is some(next) {
    match move {
      :walk(_) => {}
      :fold(_) => folding.same_face_is_clear(puzzle.sheet, next.folds, place.square)
      :unfold => folding.same_face_is_clear(puzzle.sheet, place.folds, place.square)
    }
  }
}

proof fn climbs_slowly(puzzle: Puzzle, limits: Limits, terrain: Terrain, moves: [Move]) {
  require is_no_higher(terrain, puzzle.first_place(), 0)
  require every folds, heights in terrain { keeps_limits(puzzle, limits, terrain, folds, heights) }
  claim if avoids(moves, limits.banned) and puzzle.place_after(moves) is some(place) {
    is_no_higher(terrain, place, climb(limits, moves))
      and (climb(limits, moves) >= limits.summit or not puzzle.is_won(place))
  }

  if moves.last() is some(last) {
    earlier = moves[..moves.size - 1]
    climbs_slowly(puzzle, limits, terrain, earlier)
    if avoids(earlier, limits.banned) and puzzle.place_after(earlier) is some(place) {
      rises_a_little(puzzle, limits, terrain, place, last, climb(limits, earlier))
    }
  }
}
