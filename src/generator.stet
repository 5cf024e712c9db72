// Tries candidates until enough of them need every crease, and offers the most puzzling of those.
import ./builder { Design, Site, Sprawl }
import ./dice { Dice }
import ./maze { Maze }
import ./puzzle { Puzzle }
import ./search { Search }
import ./tree { Tree }

// How many candidates to try at most, and how many good ones to choose among.
pub data Effort { tries: Size = 10_000, finalists: Size = 24 }

// Forks count first, since length alone would favor one long corridor that fills the sheet.
data Finalist { puzzle: Puzzle, forks: Int, length: Int }

// Returns none if no try gave a maze. The same design and seed always give the same answer.
pub fn generate(design: Design, seed: u64, effort: Effort = Effort {}) -> Maze? {
  if is_hopeless(design) { return none }

  site = Site(design)
  var dice = Dice(seed), tree = Tree(), finalists = List<Finalist>()
  for tries in 0..effort.tries {
    if finalists.size == effort.finalists { break }
    candidate = site.build(sprawl_after(tries), edit tree, edit dice) else continue
    if judge(candidate) is some(finalist) { finalists.push(finalist) }
  }

  best = try finalists.max_by(finalist => (finalist.forks, finalist.length))
  maze.verify(best.puzzle)
    else panic("the fast search accepted a puzzle that the plain rules refuse")
}

// A candidate has all of the drawn walls and more. So if those alone keep S from G, as when one of
// them is shut in a corner, every try would fail.
fn is_hopeless(design: Design) -> Bool {
  (some(start), some(goal)) = (design.start, design.goal) else return false
  bare = Puzzle { sheet: design.drawn, creases: design.creases, start, goal }
  Search(bare).shortest_route() is none
}

// A sprawling route is more fun, but a crowded sheet only has room for a direct one. So the search
// starts out ambitious, and settles for less as it goes on.
fn sprawl_after(tries: Size) -> Sprawl { 0.1 + 0.9 / (1.0 + F64(tries) / 200.0) }

// Returns none unless the puzzle has a solution and needs every crease.
fn judge(take puzzle: Puzzle) -> Finalist? {
  search = Search(puzzle)
  if puzzle.creases.any(crease => search.is_solvable_without(crease)) { return none }
  route = try search.shortest_route()
  Finalist { puzzle, forks: search.forks_along(route), length: route.size }
}
