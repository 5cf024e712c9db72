// How hard a puzzle is, by the rules alone. It tries every move from every place.
import ./folding { Crease }
import ./puzzle { Move, Place, Puzzle }
import ./sheet { Direction }

// Returns the fewest moves to each place, with any number of folds along these creases.
pub fn distances(puzzle: Puzzle, creases: [Crease]) -> Map<Place, Int> {
  Map.of_pairs(explore(puzzle, creases, max_folds: none).map((visit, moves) => (visit.0, moves)))
}

// Returns the fewest moves to each place with each number of folds, up to `max_folds`.
pub fn distances_by_folds(puzzle: Puzzle, max_folds: Int) -> Map<(Place, Int), Int> {
  explore(puzzle, puzzle.creases, max_folds)
}

// A visit is a place and a count of folds. With no limit, folds aren't counted, and that stays 0.
fn explore(puzzle: Puzzle, creases: [Crease], max_folds: Int?) -> Map<(Place, Int), Int> {
  moves = Direction.all.map(direction => Move.walk(direction))
    + creases.map(crease => Move.fold(crease))
    + [Move.unfold]
  var found = Map.of_pairs([((puzzle.first_place(), 0), 0)])
  var pending = Deque<(Place, Int, Int)>()
  pending.push_back((puzzle.first_place(), 0, 0))
  while pending.pop_front() is some((place, folds, distance)) {
    for move in moves {
      next = puzzle.after(place, move) else continue
      next_folds = folds + Int(move is :fold(_) and max_folds is not none)
      if max_folds is some(limit) and next_folds > limit { continue }
      if found.has((next, next_folds)) { continue }
      found[(next, next_folds)] = distance + 1
      pending.push_back((next, next_folds, distance + 1))
    }
  }

  found
}

// Lists the folds and the moves of the shortest win with each number of folds, up to `max_folds`.
pub fn wins(puzzle: Puzzle, max_folds: Int) -> List<(Int, Int)> {
  var found = distances_by_folds(puzzle, max_folds)
    .filter_map((visit, moves) => if puzzle.is_won(visit.0) { (visit.1, moves) } else { none })
    .sorted()
  found.dedup_by(win => win.0)
  found
}
