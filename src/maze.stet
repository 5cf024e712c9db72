// The check that every maze has to pass before it's offered. The fast search only proposes a route
// and some evidence, and both are checked here against the plain rules.
import ./folding { Crease }
import ./puzzle { Move, Place, Puzzle }
import ./search { Search }
import ./sheet { Direction }

// A puzzle with a solution, in which every crease is needed. Only `verify` can make one.
pub type Maze { pub readonly puzzle: Puzzle, pub readonly solution: List<Move> }
  claim @puzzle.wins(@solution)
  claim every crease in @puzzle.creases { needs(@puzzle, crease) }

// No way of playing, however long, wins without folding this crease.
spec fn needs(puzzle: Puzzle, crease: Crease) -> Bool {
  every moves: List<Move> {
    if puzzle.wins(moves) { moves.has(:fold(crease)) }
  }
}

pub proof fn is_never_solved_flat(maze: Maze, moves: List<Move>) {
  require every move in moves { move is :walk(_) }
  claim not maze.puzzle.wins(moves)
}

// Returns none if the puzzle has no solution, or has one that leaves out a crease.
pub fn verify(puzzle: Puzzle) -> Maze? {
  claim if result is some(maze) { maze.puzzle == puzzle }

  search = Search(puzzle)
  solution = try search.shortest_route()
  if not puzzle.is_solved_by(solution) { return none }

  for crease in puzzle.creases {
    if not is_trapped(puzzle, crease, Set.of(search.places_without(crease))) { return none }
  }

  Maze { puzzle, solution }
}

// Says whether a player who never folds `banned` is sure to stay in these places, and not win
// there.
fn is_trapped(puzzle: Puzzle, banned: Crease, places: Set<Place>) -> Bool {
  claim if result { needs(puzzle, banned) }

  if not places.has(puzzle.first_place()) { return false }
  for place in places {
    if not is_dead_end(puzzle, banned, places, place) { return false }
  }

  prove every moves: List<Move> {
    if puzzle.wins(moves) { moves.has(:fold(banned)) }
  } by {
    never_escapes(puzzle, banned, places, moves)
  }

  true
}

fn is_dead_end(puzzle: Puzzle, banned: Crease, places: Set<Place>, place: Place) -> Bool {
  claim if result { has_no_way_out(puzzle, banned, places, place) }

  not puzzle.is_won(place)
    and Direction.all.all(direction => stays_in(puzzle, places, place, :walk(direction)))
    and puzzle.creases.all(
      crease => crease == banned or stays_in(puzzle, places, place, :fold(crease))
    )
    and stays_in(puzzle, places, place, :unfold)
}

fn stays_in(puzzle: Puzzle, places: Set<Place>, place: Place, move: Move) -> Bool {
  puzzle.after(place, move) is not some(next) or places.has(next)
}

spec fn has_no_way_out(puzzle: Puzzle, banned: Crease, places: Set<Place>, place: Place) -> Bool {
  not puzzle.is_won(place) and every move: Move {
    if move != :fold(banned) and puzzle.after(place, move) is some(next) { places.has(next) }
  }
}

proof fn never_escapes(puzzle: Puzzle, banned: Crease, places: Set<Place>, moves: [Move]) {
  require places.has(puzzle.first_place())
  require every place in places { has_no_way_out(puzzle, banned, places, place) }
  claim if not moves.has(:fold(banned)) and puzzle.place_after(moves) is some(place) {
    places.has(place)
  }

  if moves.size > 0 {
    never_escapes(puzzle, banned, places, moves[..moves.size - 1])
  }
}
