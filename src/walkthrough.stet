// A solution as steps to follow. Each step folds or opens some flaps, and then traces a path.
import ./folding { Crease }
import ./maze { Maze }
import ./puzzle { Move, Place }
import ./sheet { Direction, Square }

// A longer path is split into several steps, so that each is easy to follow on its picture.
const max_runs = 18

pub type Change = fold(Crease) | open(Crease)

// Some squares in a straight line.
pub data Run { direction: Direction, length: Int }

// `folds` is how the sheet lies after the changes. `path` begins where the last step ended.
pub data Step {
  changes: List<Change> = [],
  folds: List<Crease>,
  runs: List<Run> = [],
  path: List<Square>,
}

pub fn steps_of(maze: Maze) -> List<Step> {
  var place = maze.puzzle.first_place(), steps = List<Step>(), step = step_from(place)
  for move in maze.solution {
    if step.ends_before(move) { steps.push(replace(edit step, step_from(place))) }
    place = maze.puzzle.after(place, move) else panic("a maze's solution has been checked")
    step.add(move, place.square)
  }

  steps.push(step)
  steps
}

fn step_from(place: Place) -> Step { Step { folds: place.folds, path: [place.square] } }

fn Step.ends_before(self, move: Move) -> Bool {
  last = @runs.last() else return false
  :walk(direction) = move else return true
  direction != last.direction and @runs.size == max_runs
}

fn Step.add(edit self, move: Move, reached: Square) {
  match move {
    :walk(direction) => {
      if @runs.last()?.direction != direction { @runs.push(Run { direction, length: 0 }) }
      @runs[@runs.size - 1].length += 1
      @path.push(reached)
    }
    :fold(crease) => {
      @folds.push(crease)
      @changes.push(:fold(crease))
    }
    :unfold => @changes.push(:open(@folds.pop() else panic("only a folded sheet can be opened")))
  }
}
