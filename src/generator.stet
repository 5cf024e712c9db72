// Tries candidates until enough of them need every crease, and offers the most puzzling of those.
import ./builder { Design, Site, Sprawl }
import ./dice { Dice }
import ./maze { Maze }
import ./puzzle { Move, Puzzle }
import ./search { Search }
import ./sheet { Direction }
import ./tree { Tree }

// How many candidates to try at most, and how many good ones to choose among.
pub data Effort { tries: Size = 10_000, finalists: Size = 24 }

data Finalist { puzzle: Puzzle, route: List<Move> }

// Returns none if no try gave a maze. The same design and seed always give the same answer.
pub fn generate(design: Design, seed: u64, effort: Effort = Effort {}) -> Maze? {
  if is_hopeless(design) { return none }

  site = Site(design)
  var dice = Dice(seed), tree = Tree(), finalists = List<Finalist>()
  for tries in 0..effort.tries {
    if finalists.size == effort.finalists { break }
    candidate = site.build(sprawl_after(tries), edit tree, edit dice) else continue
    if route_with_every_crease(candidate) is some(route) {
      finalists.push(Finalist { puzzle: candidate, route })
    }
  }

  best = try finalists.max_by(finalist => (finalist.forks(), finalist.route.size))
  maze.verify(best.puzzle)
    else panic("the fast search accepted a puzzle that the plain rules refuse")
}

// A candidate has all of the drawn walls and more. So if those alone keep S from G, as when one of
// them is shut in a corner, every try would fail.
fn is_hopeless(design: Design) -> Bool {
  (some(start), some(goal)) = (design.start, design.goal) else return false
  bare = Puzzle { sheet: design.drawn, creases: design.creases, start, goal }
  Search(bare).shortest_route() is none
}

// A sprawling route is more fun, but a crowded sheet only has room for a direct one. So the search
// starts out ambitious, and settles for less as it goes on.
fn sprawl_after(tries: Size) -> Sprawl { 0.1 + 0.9 / (1.0 + F64(tries) / 200.0) }

// Returns the shortest solution, if the puzzle has one and needs every crease.
fn route_with_every_crease(candidate: Puzzle) -> List<Move>? {
  search = Search(candidate)
  if candidate.creases.any(crease => search.is_solvable_without(crease)) { return none }
  search.shortest_route()
}

// Counts the steps of the route that come to a choice of ways. Length alone would favor one long
// corridor that fills the sheet.
fn Finalist.forks(self) -> Int {
  var place = @puzzle.first_place(), forks = 0
  for move in @route {
    place = @puzzle.after(place, move) else panic("the search made a move that isn't allowed")
    ways = Direction.all.count(direction => @puzzle.after(place, :walk(direction)) is not none)
    if move is :walk(_) and ways > 2 { forks += 1 }
  }

  forks
}
