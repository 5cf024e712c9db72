// Tries candidates until enough of them need every crease, and offers the one with the longest
// route.
import random
import ./builder { Design, Sprawl }
import ./maze { Maze }
import ./puzzle { Puzzle }
import ./search { Search }

// How many candidates to try at most, and how many good ones to choose among.
pub data Effort { tries: Size = 10_000, finalists: Size = 24 }

// Returns none if no try gave a maze. The same design and seed always give the same answer.
pub fn generate(design: Design, seed: u64, effort: Effort = Effort {}) -> Maze? {
  var rng = random.new(seed), finalists = List<(Puzzle, Size)>()
  for tries in 0..effort.tries {
    if finalists.size == effort.finalists { break }
    candidate = builder.build(design, sprawl_after(tries), edit rng) else continue
    if route_length(candidate) is some(length) { finalists.push((candidate, length)) }
  }

  (best, _) = try finalists.max_by(((_, length)) => length)
  maze.verify(best) else panic("the fast search accepted a puzzle that the plain rules refuse")
}

// A sprawling route is more fun, but a crowded sheet only has room for a direct one. So the search
// starts out ambitious, and settles for less as it goes on.
fn sprawl_after(tries: Size) -> Sprawl { 0.1 + 0.9 / (1.0 + F64(tries) / 200.0) }

// Returns the fewest moves that solve the puzzle, if it has a solution and needs every crease.
fn route_length(candidate: Puzzle) -> Size? {
  search = Search(candidate)
  if candidate.creases.any(crease => search.is_solvable_without(crease)) { return none }
  search.shortest_route()?.size
}
