// A solution as steps to follow. Each step folds or opens some flaps, and then traces a path.
import ./folding { Crease }
import ./maze { Maze }
import ./puzzle { Move, Place, Puzzle }
import ./sheet { Direction, Square }

// A longer path is split into several steps, so that each is easy to follow on its picture.
const max_runs = 18

pub type Change = fold(Crease) | open(Crease)

// Some squares in a straight line.
pub data Run { direction: Direction, length: Size }

// `folds` is how the sheet lies after the changes. `path` begins where the last step ended.
pub data Step {
  changes: List<Change> = [],
  folds: List<Crease>,
  runs: List<Run> = [],
  path: List<Square>,
}

pub fn steps_of(maze: Maze) -> List<Step> {
  // A player who follows the steps makes only fair moves, sees what each picture shows, and wins.
  claim result.size > 0 and are_true(maze.puzzle, result)
  claim maze.puzzle.is_won(end_of(maze.puzzle, result))

  var place = maze.puzzle.first_place(), steps = List<Step>(), step = step_from(place)
  for at, move in maze.solution {
    invariant maze.puzzle.place_after(maze.solution[..at]) == place
    invariant is_true(maze.puzzle, end_of(maze.puzzle, steps), step) and step.end() == place

    if step.ends_before(move) { steps.push(replace(edit step, step_from(place))) }
    spec earlier = step
    place = maze.puzzle.after(place, move) else panic("a maze's solution has been checked")
    step.add(move, place.square)
    proof stays_true(maze.puzzle, end_of(maze.puzzle, steps), earlier, move, step, place)
  }

  steps.push(step)
  steps
}

fn step_from(place: Place) -> Step { Step { folds: place.folds, path: [place.square] } }

fn Step.ends_before(self, move: Move) -> Bool {
  last = @runs.last() else return false
  :walk(direction) = move else return true
  direction != last.direction and @runs.size == max_runs
}

fn Step.add(edit self, move: Move, reached: Square) {
  claim is_extended(old self, move, reached, self)

  match move {
    :walk(direction) => {
      if @runs.last()?.direction != direction { @runs.push(Run { direction, length: 0 }) }
      @runs[@runs.size - 1].length += 1
      @path.push(reached)
    }
    :fold(crease) => {
      @folds.push(crease)
      @changes.push(:fold(crease))
    }
    :unfold => @changes.push(:open(@folds.pop() else panic("only a folded sheet can be opened")))
  }
}

// Each step is true from where the one before it ended.
spec fn are_true(puzzle: Puzzle, steps: [Step]) -> Bool {
  last = steps.last() else return true
  earlier = steps[..steps.size - 1]
  are_true(puzzle, earlier) and is_true(puzzle, end_of(puzzle, earlier), last)
}

// The step's changes are allowed and leave its folds. Then its runs are allowed, and go along its
// path.
spec fn is_true(puzzle: Puzzle, from: Place, step: Step) -> Bool {
  ways = ways_of(step.runs)
  step.path.size == ways.size + 1
    and after_changes(puzzle, from, step.changes) == step.place(0)
    and every at in 0..ways.size {
      puzzle.after(step.place(at), :walk(ways[at])) == step.place(at + 1)
    }
}

spec fn after_changes(puzzle: Puzzle, from: Place, changes: [Change]) -> Place? {
  last = changes.last() else return from
  place = after_changes(puzzle, from, changes[..changes.size - 1]) else return none
  match last {
    :fold(crease) => puzzle.after(place, :fold(crease))
    :open(crease) => if place.folds.last() == crease { puzzle.after(place, :unfold) } else { none }
  }
}

// Lists the direction of each square's step.
spec fn ways_of(runs: [Run]) -> [Direction] {
  last = runs.last() else return []
  ways_of(runs[..runs.size - 1]) + repeated(last.direction, last.length)
}

spec fn repeated(direction: Direction, count: Int) -> [Direction] {
  if count <= 0 { [] } else { repeated(direction, count - 1) + [direction] }
}

spec fn Step.place(self, at: Int) -> Place {
  Place { folds: @folds, square: @path.get(at) else Square { x: 0, y: 0 } }
}

spec fn Step.end(self) -> Place { @place(@path.size - 1) }

spec fn end_of(puzzle: Puzzle, steps: [Step]) -> Place {
  if steps.last() is some(last) { last.end() } else { puzzle.first_place() }
}

spec fn is_extended(step: Step, move: Move, reached: Square, longer: Step) -> Bool {
  if move is :walk(direction) {
    longer.changes == step.changes
      and longer.folds == step.folds
      and longer.path == step.path + [reached]
      and ways_of(longer.runs) == ways_of(step.runs) + [direction]
  } else {
    longer.runs == step.runs
      and longer.path == step.path
      and if move is :fold(crease) {
        longer.folds == step.folds + [crease]
          and longer.changes == step.changes + [Change.fold(crease)]
      } else {
        step.folds.last() is some(last)
          and longer.folds == step.folds[..step.folds.size - 1]
          and longer.changes == step.changes + [Change.open(last)]
      }
  }
}

proof fn stays_true(
  puzzle: Puzzle,
  from: Place,
  step: Step,
  move: Move,
  longer: Step,
  next: Place,
) {
  require is_true(puzzle, from, step), move is :walk(_) or step.runs.size == 0
  require puzzle.after(step.end(), move) == next, is_extended(step, move, next.square, longer)
  claim is_true(puzzle, from, longer) and longer.end() == next
}
