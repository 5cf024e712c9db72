// Tries candidates until enough of them need every crease, and offers the most puzzling of those.
// If there's none, or it isn't as hard as the design asks, it has the tailor look for another.
import ./builder { Design, Site }
import ./contest { Contest, Effort, run_try }
import ./difficulty { any_difficulty, any_moves }
import ./evidence { is_never_won }
import ./folding { Edge }
import ./maze { Maze }
import ./puzzle { Move, Puzzle }
import ./relay
import ./search { Search }
import ./tailor

// A smaller grid is done before threads would pay for themselves.
const min_squares_for_threads = 200

// Returns none if it found no maze that's as hard as the design asks. The same design and seed
// always give the same answer, on any number of cores.
pub fn generate(design: Design, seed: u64, effort: Effort = Effort {}, cores: Int = 1) -> Maze? {
  claim if result is some(found) { found.design == design }

  // It offers the seed's ordinary maze, if there is one, unless a difficulty was asked for and that
  // maze fails the check.
  claim before ordinary_maze(plain, first_seed, limits, _) {
    plain == without_difficulty(design) and first_seed == seed and limits == effort
  }

  claim last ordinary_maze(_, _, _, _) returned made
    and if made is some(usual) {
      if design.difficulty == any_difficulty {
        result == made
      } else {
        result?.puzzle == usual.puzzle or maze.verify(usual.puzzle, design) returned none
      }
    }

  // Without a difficulty, the second search is that of `--moves 1-9999`, and is only made if
  // there's no ordinary maze.
  claim before tailor.find(asked, next_seed, _) {
    next_seed == seed
      and if design.difficulty == any_difficulty {
        asked == Design { ..design, difficulty: any_moves }
          and ordinary_maze(_, _, _, _) returned none
      } else {
        asked == design
      }
  }

  // It gives up only if the design is hopeless, or if neither the tailor nor the drawing has a
  // maze.
  claim if result is none {
    is_hopeless(design) returned true
      or (as_drawn(design) returned none
        and (Design.sealed_edge(design) returned some(_) or tailor.find(_, _, _) returned none))
  }

  is_plain = design.difficulty == any_difficulty
  if ordinary_maze(without_difficulty(design), seed, effort, cores) is some(usual) {
    if is_plain { return usual }
    if maze.verify(usual.puzzle, design) is some(fitting) { return fitting }
  }

  if is_hopeless(design) { return none }
  if design.sealed_edge() is not none { return as_drawn(design) }

  sought = if is_plain { Design { ..design, difficulty: any_moves } } else { design }
  tailored = tailor.find(sought, seed, effort) else return as_drawn(design)
  maze.verify(tailored, design) else panic("the tailor accepted a puzzle that the check refuses")
}

// Returns the edge of a flap that has no room for a door, if that's why the design has no maze of
// any difficulty.
pub fn doorless_edge(design: Design) -> Edge? {
  edge = try design.sealed_edge()
  if as_drawn(without_difficulty(design)) is none { edge } else { none }
}

fn without_difficulty(design: Design) -> Design { Design { ..design, difficulty: any_difficulty } }

// Returns none if no try gave a maze, and the drawing isn't one either.
fn ordinary_maze(design: Design, seed: u64, effort: Effort, cores: Int) -> Maze? {
  proved require design.difficulty == any_difficulty
  claim if result is some(found) { found.design == design }

  // The winner comes from a whole contest, which began with this seed.
  claim before Contest.new(first_seed, limits) { first_seed == seed and limits == effort }
  claim before Contest.winner(contest) { contest.is_over() }

  // It gives up only if the design is hopeless, or if neither the builder nor the drawing has a
  // maze.
  claim if result is none {
    is_hopeless(design) returned true
      or (as_drawn(design) returned none
        and (Design.sealed_edge(design) returned some(_) or Contest.winner(_) returned none))
  }

  if is_hopeless(design) { return none }
  if design.sealed_edge() is not none { return as_drawn(design) }

  site = Site(design)
  var contest = Contest(seed, effort)
  if cores > 1 and site.grid().width * site.grid().height >= min_squares_for_threads {
    contest = relay.run(site, contest, cores)
  } else {
    while not contest.is_over() { _ = contest.add(run_try(site, contest.tries, contest.dice)) }
  }

  winner = contest.winner() else return as_drawn(design)
  maze.verify(winner, design) else panic("the search accepted a puzzle that the check refuses")
}

// A drawing may be a maze already, with a kind of route that the builder never carves. It only
// gains the front's border, which stops no step.
fn as_drawn(design: Design) -> Maze? {
  claim if result is some(found) { found.design == design }

  (some(start), some(goal)) = (design.start, design.goal) else return none
  var sheet = design.drawn
  sheet.add_front_border()
  maze.verify(Puzzle { sheet, creases: design.creases, start, goal }, design)
}

// A maze has all of the drawn walls and more. So if those alone keep S from G, as when one of them
// is shut in a corner, every try would fail.
fn is_hopeless(design: Design) -> Bool {
  claim if result {
    every walled: Puzzle {
      if maze.keeps(walled, design) { is_never_won(walled) }
    }
  }

  (some(start), some(goal)) = (design.start, design.goal) else return false
  bare = Puzzle { sheet: design.drawn, creases: design.creases, start, goal }

  // One crease is nearly always enough to get there, and is far quicker to search.
  if Search(Puzzle { ..bare, creases: [design.creases[0]] }).shortest_route() is not none {
    return false
  }

  if not evidence.is_shut_in(bare, Search(bare).terrain_without(none)) { return false }

  prove every walled: Puzzle {
    every moves: List<Move> {
      if maze.keeps(walled, design) { not walled.wins(moves) }
    }
  } by {
    puzzle.walls_never_help(bare, walled, moves)
  }

  true
}
