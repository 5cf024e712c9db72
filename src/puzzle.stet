// The rules of the game, in terms of the plain version of folding.
import ./folding { Crease, Sight, can_fold_all, is_untouched, look, sight_at }
import ./sheet { Direction, Face, Sheet, Square }

pub const max_creases = 4

pub type Creases = List<Crease> where 1 <= it.size <= max_creases

// The start and the goal are both on the front.
pub data Puzzle { sheet: Sheet, creases: Creases, start: Square, goal: Square }

// `unfold` opens the last fold that was made.
pub type Move = walk(Direction) | fold(Crease) | unfold

// How the sheet is folded, from the first fold to the last, and where the player's finger is.
pub data Place { folds: List<Crease>, square: Square }

// Each fold counts, even of a flap that was folded before. Openings don't.
pub fn count_folds(moves: [Move]) -> Size {
  claim result == folds_in(moves)

  moves.count(move => move is :fold(_))
}

pub spec fn folds_in(moves: [Move]) -> Int { moves.count(move => move is :fold(_)) }

pub fn Puzzle.first_place(self) -> Place { Place { folds: [], square: @start } }

// The goal counts even while the sheet is folded, unless a flap hides it.
pub fn Puzzle.is_won(self, place: Place) -> Bool {
  claim if can_fold_all(@sheet.grid, place.folds) {
    result == (place.square == @goal and is_untouched(@sheet.grid, place.folds, @goal))
  } by {
    folding.front_shows_if_untouched(@sheet, place.folds, place.square)
  }

  look(@sheet, place.folds, place.square)?.face == Face { side: :front, square: @goal }
}

// Returns where a move leads, or none if it isn't allowed.
pub fn Puzzle.after(self, place: Place, move: Move) -> Place? {
  // Folding and unfolding leave the player on the same face of the same square, in plain sight.
  claim if result is some(next) and move is not :walk(_) {
    next.square == place.square
      and sight_at(@sheet, place.folds, place.square) is some(before)
      and sight_at(@sheet, next.folds, next.square) is some(now)
      and now.face == before.face
  }

  // A fold adds just that crease, which is one of the puzzle's and fits the paper as it lies.
  claim if result is some(next) and move is :fold(crease) {
    next.folds == place.folds + [crease]
      and @creases.has(crease)
      and folding.area_left(@sheet.grid, place.folds).can_fold(crease)
  }

  // An opening takes away just the last fold.
  claim if result is some(next) and move is :unfold {
    place.folds.size > 0 and next.folds == place.folds[..place.folds.size - 1]
  }

  // A step goes to the next square of paper, and neither square shows a wall between them.
  claim if result is some(next) and move is :walk(direction) {
    next.folds == place.folds
      and @sheet.grid.neighbor(place.square, direction) == next.square
      and sight_at(@sheet, place.folds, place.square) is some(here)
      and sight_at(@sheet, next.folds, next.square) is some(there)
      and here.walls & direction.bit == 0
      and there.walls & direction.opposite().bit == 0
  }

  // No fair move is refused, or a maze could have a shortcut that its check never tried.
  claim if is_fair(self, place, move) { result is not none }

  match move {
    :walk(direction) => walk(@sheet, place, direction)
    :fold(crease) => {
      area = folding.area_after(@sheet.grid, place.folds)
      if not @creases.has(crease) or not area.can_fold(crease) { return none }
      refold(@sheet, place, copy place.folds + [crease])
    }
    :unfold => {
      if place.folds.is_empty() { return none }
      refold(@sheet, place, copy place.folds[..place.folds.size - 1])
    }
  }
}

spec fn is_fair(puzzle: Puzzle, place: Place, move: Move) -> Bool {
  here = sight_at(puzzle.sheet, place.folds, place.square) else return false
  match move {
    :walk(direction) => puzzle.sheet.grid.neighbor(place.square, direction) is some(next)
      and sight_at(puzzle.sheet, place.folds, next) is some(there)
      and here.walls & direction.bit == 0
      and there.walls & direction.opposite().bit == 0
    :fold(crease) =>
      puzzle.creases.has(crease) and is_clear_of(puzzle, place.folds, crease, place.square)
    :unfold => place.folds.last() is some(crease)
      and is_clear_of(puzzle, place.folds[..place.folds.size - 1], crease, place.square)
  }
}

// After these folds, the crease can be folded, and its flap neither lifts nor covers the square.
spec fn is_clear_of(puzzle: Puzzle, folds: [Crease], crease: Crease, square: Square) -> Bool {
  area = folding.area_left(puzzle.sheet.grid, folds)
  area.can_fold(crease) and area.folded(crease).has(square) and area.across(crease, square) is none
}

// Where a flap's edge meets the paper below it, each has a wall of its own, and either one blocks.
pub fn is_open(here: Sight, direction: Direction, there: Sight) -> Bool {
  here.walls & direction.bit == 0 and there.walls & direction.opposite().bit == 0
}

fn walk(sheet: Sheet, place: Place, direction: Direction) -> Place? {
  square = try sheet.grid.neighbor(place.square, direction)
  here = try look(sheet, place.folds, place.square)
  there = try look(sheet, place.folds, square)
  if not is_open(here, direction, there) { return none }
  Place { folds: copy place.folds, square }
}

fn refold(sheet: Sheet, place: Place, take folds: List<Crease>) -> Place? {
  before = try look(sheet, place.folds, place.square)
  now = try look(sheet, folds, place.square)
  if now.face == before.face { Place { folds, square: place.square } } else { none }
}

// Returns where these moves lead from the start, or none if one of them isn't allowed.
pub fn Puzzle.follow(self, moves: [Move]) -> Place? {
  claim result == @place_after(moves)

  var place: Place? = @first_place()
  for move in moves {
    if place is some(current) { place = @after(current, move) }
  }

  place
}

pub fn Puzzle.is_solved_by(self, moves: [Move]) -> Bool {
  claim result == @wins(moves)

  @follow(moves) is some(place) and @is_won(place)
}

pub spec fn Puzzle.place_after(self, moves: [Move]) -> Place? {
  last = moves.last() else return @first_place()
  place = @place_after(moves[..moves.size - 1]) else return none
  @after(place, last)
}

pub spec fn Puzzle.wins(self, moves: [Move]) -> Bool {
  @place_after(moves) is some(place) and @is_won(place)
}

// However the game goes, only the puzzle's creases are folded, in a way that paper can be.
pub proof fn folds_stay_possible(puzzle: Puzzle, moves: [Move]) {
  claim if puzzle.place_after(moves) is some(place) {
    can_fold_all(puzzle.sheet.grid, place.folds)
      and every crease in place.folds { puzzle.creases.has(crease) }
  }

  if moves.size > 0 { folds_stay_possible(puzzle, moves[..moves.size - 1]) }
}

// So no unfair move is ever allowed: a flap never lifts or covers the player's square.
pub proof fn only_fair_moves_are_allowed(puzzle: Puzzle, place: Place, move: Move) {
  require can_fold_all(puzzle.sheet.grid, place.folds)
  claim if puzzle.after(place, move) is not none { is_fair(puzzle, place, move) }

  if puzzle.after(place, move) is some(next) {
    match move {
      :walk(_) => {}
      :fold(_) => folding.same_face_is_clear(puzzle.sheet, next.folds, place.square)
      :unfold => folding.same_face_is_clear(puzzle.sheet, place.folds, place.square)
    }
  }
}

// Any moves that can be made among more walls can be made among fewer, and end the same way.
pub proof fn walls_never_help(bare: Puzzle, walled: Puzzle, moves: [Move]) {
  require walled.sheet.grid == bare.sheet.grid, walled.sheet.keeps_walls_of(bare.sheet)
  require walled.creases == bare.creases, walled.start == bare.start, walled.goal == bare.goal
  claim if walled.place_after(moves) is some(place) { bare.place_after(moves) == place }
  claim if walled.wins(moves) { bare.wins(moves) }

  if moves.last() is some(last) {
    earlier = moves[..moves.size - 1]
    walls_never_help(bare, walled, earlier)
    if walled.place_after(earlier) is some(place) { walls_allow_no_move(bare, walled, place, last) }
  }

  if walled.place_after(moves) is some(place) {
    folding.more_walls_show(bare.sheet, walled.sheet, place.folds, place.square)
  }
}

proof fn walls_allow_no_move(bare: Puzzle, walled: Puzzle, place: Place, move: Move) {
  require walled.sheet.grid == bare.sheet.grid, walled.sheet.keeps_walls_of(bare.sheet)
  require walled.creases == bare.creases
  claim if walled.after(place, move) is some(next) { bare.after(place, move) == next }

  folding.more_walls_show(bare.sheet, walled.sheet, place.folds, place.square)
  if walled.after(place, move) is some(next) {
    folding.more_walls_show(bare.sheet, walled.sheet, next.folds, next.square)
  }
}
