// The check that every maze has to pass before it's offered. The fast search only proposes a route
// and some evidence, and both are checked here.
import ./design { Design }
import ./evidence {
  Height, is_far, is_many_folds_away, is_trapped, needs, takes_at_least, takes_folds,
}
import ./puzzle { Move, Puzzle, count_folds, folds_in }
import ./search { Search }

// A puzzle that keeps the user's design, is as hard as that asks, and has a shortest solution, in
// which every crease is needed. Only `verify` can make one.
pub type Maze {
  pub readonly design: Design,
  pub readonly puzzle: Puzzle,
  pub readonly solution: List<Move>,
}
  claim keeps(@puzzle, @design)
  claim @puzzle.sheet.is_consistent()
  claim @puzzle.wins(@solution)
  claim takes_at_least(@puzzle, @solution.size)
  claim every crease in @puzzle.creases { needs(@puzzle, crease) }
  claim if @design.difficulty.folds is some(count) {
    takes_folds(@puzzle, count) and folds_in(@solution) == count
  }
  claim if @design.difficulty.moves is some(range) {
    takes_at_least(@puzzle, range.low) and @solution.size <= range.high
  }

// The puzzle has the design's grid and creases, every wall that was drawn, and any drawn S and G.
pub spec fn keeps(puzzle: Puzzle, design: Design) -> Bool {
  puzzle.sheet.grid == design.drawn.grid
    and puzzle.creases == design.creases
    and puzzle.sheet.keeps_walls_of(design.drawn)
    and (design.start is not some(start) or puzzle.start == start)
    and (design.goal is not some(goal) or puzzle.goal == goal)
}

pub proof fn is_never_solved_flat(maze: Maze, moves: List<Move>) {
  require every move in moves { move is :walk(_) }
  claim not maze.puzzle.wins(moves)
}

// Returns none if the puzzle strays from the design, has half of a wall, has no solution, has
// one that leaves out a crease, or is easier or harder than the design asks.
pub fn verify(puzzle: Puzzle, design: Design) -> Maze? {
  claim if result is some(maze) { maze.puzzle == puzzle and maze.design == design }

  if not follows(puzzle, design) or not puzzle.sheet.has_whole_walls() { return none }

  search = Search(puzzle)
  solution = try design.difficulty.solution(search)
  if not puzzle.is_solved_by(solution) { return none }

  // A route comes to no place twice, and the largest sheet has under 61,000 of them.
  move_count = Height(solution.size)
  if not is_far(puzzle, move_count, search.distances(move_count)) { return none }

  for crease in puzzle.creases {
    if not is_trapped(puzzle, crease, search.terrain_without(crease)) { return none }
  }

  if design.difficulty.folds is some(count) {
    if count_folds(solution) != count { return none }
    if not is_many_folds_away(puzzle, Height(count), search.fold_terrain(u8(count))) { return none }
  }

  Maze { design, puzzle, solution }
}

fn follows(puzzle: Puzzle, design: Design) -> Bool {
  puzzle.sheet.grid == design.drawn.grid
    and puzzle.creases == design.creases
    and puzzle.sheet.has_walls_of(design.drawn)
    and puzzle.start == (design.start else puzzle.start)
    and puzzle.goal == (design.goal else puzzle.goal)
}
