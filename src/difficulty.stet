// How hard the user wants a maze to be.
import ./puzzle { Move }
import ./search { Search }

pub const max_folds = 12
pub const max_moves = 9999

pub type FoldCount = Int where 1 <= it <= max_folds
pub type MoveCount = Int where 1 <= it <= max_moves

// Both ends are included.
pub data MoveRange { low: MoveCount, high: MoveCount } where low <= high

// The fewest folds that win, and the moves of the shortest solution. Either may be left open.
pub data Difficulty { folds: FoldCount? = none, moves: MoveRange? = none }

pub const any_difficulty = Difficulty {}

// The widest range that can be asked for. The tailor counts its work differently with a range than
// with none, and so may make another maze.
pub const any_moves = Difficulty { moves: MoveRange { low: 1, high: max_moves } }

// Returns the solution to print, or none if the puzzle doesn't fit. It has the fewest moves, and if
// a number of folds was asked for, the fewest folds as well.
pub fn Difficulty.solution(self, search: Search) -> List<Move>? {
  shortest = try search.shortest_route()
  if @moves is some(range) and not (range.low <= shortest.size <= range.high) { return none }

  fold_count = @folds else return shortest
  frugal = try search.route_with_folds(u8(fold_count))
  if frugal.size == shortest.size { frugal } else { none }
}
