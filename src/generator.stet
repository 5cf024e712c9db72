// Chooses the maze to offer, from the first search, the second search and the user's own drawing.
import ./builder { Site, sealed_edge }
import ./contest { Contest, Effort, run_try }
import ./design { Design }
import ./difficulty { Difficulty, any_difficulty, any_moves }
import ./evidence { is_never_won }
import ./folding { Edge }
import ./maze { Maze }
import ./puzzle { Move, Puzzle }
import ./relay
import ./search { Search }
import ./tailor

// A smaller grid is done before threads would pay for themselves.
const min_squares_for_threads = 200

// Nothing that was tried is a maze of this difficulty. One may still exist.
pub data NoMaze { difficulty: Difficulty }

// The flap on this edge has no room for a door, and the drawing isn't a maze of any difficulty.
pub data NoDoor { edge: Edge }

// Returns the first maze that fits the design. The same design and seed always give the same
// answer, on any number of cores.
pub fn generate(design: Design, seed: u64, effort: Effort = Effort {}, cores: Int = 1) -> Maze {
  claim if succeeds { result.design == design }

  // The first search depends on the seed, and not on the difficulty.
  claim before first_search(open, first_seed, limits, _) {
    open == without_difficulty(design) and first_seed == seed and limits == effort
  }

  // Unless no search could succeed, the first is made. Its maze is offered, unless a difficulty was
  // asked for and it fails the check.
  claim sealed_edge(design) returned some(_)
    or is_hopeless(design) returned true
    or (last first_search(_, _, _, _) returned first
      and if first is some(carved) {
        if design.difficulty == any_difficulty {
          succeeds and result == carved
        } else {
          (succeeds and result.puzzle == carved.puzzle)
            or maze.verify(carved.puzzle, design) returned none
        }
      })

  // If nothing was carved, a drawing that fits is offered.
  claim first_search(_, _, _, _) returned some(_)
    or is_hopeless(design) returned true
    or (last as_drawn(design) returned drawing
      and if drawing is some(drawn) { succeeds and result == drawn })

  // Without a difficulty, the second search is that of `--moves 1-9999`, and is only made if
  // neither the first nor the drawing has a maze.
  claim before tailor.find(asked, next_seed, _) {
    next_seed == seed
      and if design.difficulty == any_difficulty {
        asked == Design { ..design, difficulty: any_moves }
          and first_search(_, _, _, _) returned none
          and as_drawn(design) returned none
      } else {
        asked == design
      }
  }

  // It gives up only if the design is hopeless, or if neither the tailor nor the drawing has a
  // maze.
  claim if fails {
    is_hopeless(design) returned true
      or (as_drawn(design) returned none
        and (sealed_edge(design) returned some(_) or tailor.find(_, _, _) returned none))
  }

  no_maze = NoMaze { difficulty: design.difficulty }

  // Both searches need room for a door in every flap, so only the drawing is left without it.
  if sealed_edge(design) is some(edge) {
    if as_drawn(design) is some(drawn) { return drawn }
    if as_drawn(without_difficulty(design)) is none { fail NoDoor { edge } }
    fail no_maze
  }

  if is_hopeless(design) { fail no_maze }

  // The drawing comes before the second search only if the first carved nothing.
  if first_search(without_difficulty(design), seed, effort, cores) is some(carved) {
    if checked_against(carved, design) is some(fitting) { return fitting }
  } else if as_drawn(design) is some(drawn) {
    return drawn
  }

  if second_search(design, seed, effort) is some(tailored) { return tailored }
  as_drawn(design) else fail no_maze
}

fn without_difficulty(design: Design) -> Design { Design { ..design, difficulty: any_difficulty } }

// Tries candidates until enough of them need every crease, and returns the most puzzling of those.
fn first_search(design: Design, seed: u64, effort: Effort, cores: Int) -> Maze? {
  proved require design.difficulty == any_difficulty
  claim if result is some(found) { found.design == design }

  // The winner comes from a whole contest, which began with this seed.
  claim before Contest.new(first_seed, limits) { first_seed == seed and limits == effort }
  claim before Contest.winner(contest) { contest.is_over() }

  // It gives up only if the contest has no winner.
  claim if result is none { Contest.winner(_) returned none }

  site = Site(design)
  var contest = Contest(seed, effort)
  if cores > 1 and site.grid().width * site.grid().height >= min_squares_for_threads {
    contest = relay.run(site, contest, cores)
  } else {
    while not contest.is_over() { _ = contest.add(run_try(site, contest.tries, contest.dice)) }
  }

  winner = try contest.winner()
  maze.verify(winner, design) else panic("the search accepted a puzzle that the check refuses")
}

// Returns the same maze for this design, if it fits. The check is slow, so it isn't repeated.
fn checked_against(found: Maze, design: Design) -> Maze? {
  if found.design == design { found } else { maze.verify(found.puzzle, design) }
}

// Has the tailor aim at the design's difficulty, or at the widest range of moves if it has none.
fn second_search(design: Design, seed: u64, effort: Effort) -> Maze? {
  aim = if design.difficulty == any_difficulty { any_moves } else { design.difficulty }
  tailored = try tailor.find(Design { ..design, difficulty: aim }, seed, effort)
  maze.verify(tailored, design) else panic("the tailor accepted a puzzle that the check refuses")
}

// A drawing may be a maze already, with a kind of route that the builder never carves. It only
// gains the front's border, which stops no step.
fn as_drawn(design: Design) -> Maze? {
  claim if result is some(found) { found.design == design }

  (some(start), some(goal)) = (design.start, design.goal) else return none
  var sheet = design.drawn
  sheet.add_front_border()
  maze.verify(Puzzle { sheet, creases: design.creases, start, goal }, design)
}

// A maze has all of the drawn walls and more. So if those alone keep S from G, as when one of them
// is shut in a corner, every try would fail.
fn is_hopeless(design: Design) -> Bool {
  claim if result {
    every walled: Puzzle {
      if maze.keeps(walled, design) { is_never_won(walled) }
    }
  }

  (some(start), some(goal)) = (design.start, design.goal) else return false
  bare = Puzzle { sheet: design.drawn, creases: design.creases, start, goal }

  // One crease is nearly always enough to get there, and is far quicker to search.
  if Search(Puzzle { ..bare, creases: [design.creases[0]] }).shortest_route() is not none {
    return false
  }

  if not evidence.is_shut_in(bare, Search(bare).terrain_without(none)) { return false }

  prove every walled: Puzzle {
    every moves: List<Move> {
      if maze.keeps(walled, design) { not walled.wins(moves) }
    }
  } by {
    puzzle.walls_never_help(bare, walled, moves)
  }

  true
}
