// The check that every maze has to pass before it's offered. The fast search only proposes a route
// and some evidence, and both are checked here.
import ./puzzle { Move, Puzzle }
import ./search { Search }
import ./trap { is_trapped, needs }

// A puzzle with a solution, in which every crease is needed. Only `verify` can make one.
pub type Maze { pub readonly puzzle: Puzzle, pub readonly solution: List<Move> }
  claim @puzzle.wins(@solution)
  claim every crease in @puzzle.creases { needs(@puzzle, crease) }

pub proof fn is_never_solved_flat(maze: Maze, moves: List<Move>) {
  require every move in moves { move is :walk(_) }
  claim not maze.puzzle.wins(moves)
}

// Returns none if the puzzle has no solution, or has one that leaves out a crease.
pub fn verify(puzzle: Puzzle) -> Maze? {
  claim if result is some(maze) { maze.puzzle == puzzle }

  search = Search(puzzle)
  solution = try search.shortest_route()
  if not puzzle.is_solved_by(solution) { return none }

  for crease in puzzle.creases {
    if not is_trapped(puzzle, crease, search.places_without(crease)) { return none }
  }

  Maze { puzzle, solution }
}
