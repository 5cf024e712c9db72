// Makes a route longer, two moves at a time, by bending a step out through two unused squares.
//
//   a - b        a   b
//          ->    |   |
//                c - d
import ./canvas { Canvas }
import ./dice { Dice }
import ./folding { look }
import ./layout { face_id }
import ./puzzle { Move, Place, Puzzle }
import ./sheet { Direction, Face, Sheet }

// One step of a route.
type Step { from: Place, direction: Direction }

// The gap that a step goes through, from one face to the next on the same side.
type Gap { face: Face, direction: Direction, beyond: Face }

// Adds this many detours to a solution of the puzzle that's carved on the canvas, and keeps the
// drawn walls. Returns false if it runs out of room.
pub fn add_detours(
  edit canvas: Canvas,
  count: Int,
  puzzle: Puzzle,
  solution: [Move],
  drawn: Sheet,
  edit dice: Dice,
) -> Bool {
  var steps = movable_steps(puzzle, solution), added = 0
  while added < count {
    if steps.is_empty() { return false }

    // Room only shrinks, so a step that can't be bent now is never tried again.
    step = steps.swap_remove(dice.below(steps.size))
    first_side = Direction.all[(Int(step.direction) + 1 + 2 * dice.below(2)) % 4]
    for side in [first_side, first_side.opposite()] {
      if bend(edit canvas, drawn, step, side) is some(detour) {
        steps.append(detour)
        added += 1
        break
      }
    }
  }

  true
}

// This leaves out the steps to and from a square where the sheet is folded or opened. The route may
// go through one gap twice there, once to the flap and once to what's under it.
fn movable_steps(puzzle: Puzzle, solution: [Move]) -> List<Step> {
  var place = puzzle.first_place(), steps = List<Step>()
  for at, move in solution {
    nearby = solution[max(at - 1, 0)..].first_items(3)
    if move is :walk(direction) and nearby.all(each => each is :walk(_)) {
      steps.push(Step { from: place, direction })
    }

    place = puzzle.after(place, move) else panic("the search made a move that isn't allowed")
  }

  steps
}

// Returns the three steps that take this one's place, or none if there's no room on that side.
fn bend(edit canvas: Canvas, drawn: Sheet, step: Step, side: Direction) -> List<Step>? {
  straight = try step.gap(drawn)
  out = Step { from: step.from, direction: side }
  along = try out.then(drawn, step.direction)
  back = try along.then(drawn, side.opposite())
  gaps = [try out.gap(drawn), try along.gap(drawn), try back.gap(drawn)]
  if canvas.is_used(face_id(gaps[1].face)) or canvas.is_used(face_id(gaps[1].beyond)) {
    return none
  }

  if gaps.any(gap => drawn.has_wall(gap.face, gap.direction)) { return none }

  canvas.close(face_id(straight.face), straight.direction, face_id(straight.beyond))
  for gap in gaps { canvas.carve(drawn.grid, face_id(gap.face), gap.direction) }
  [out, along, back]
}

// Returns the step that goes on from this one's end, or none if that's off the grid.
fn Step.then(self, sheet: Sheet, direction: Direction) -> Step? {
  square = try sheet.grid.neighbor(@from.square, @direction)
  Step { from: Place { folds: @from.folds, square }, direction }
}

// Returns none if the step leaves the paper, or goes on or off a flap.
fn Step.gap(self, sheet: Sheet) -> Gap? {
  face = try look(sheet, @from.folds, @from.square)?.face
  beyond = try look(sheet, @from.folds, try sheet.grid.neighbor(@from.square, @direction))?.face
  direction = try Direction.all.first_where(way => sheet.neighbor(face, way) == beyond)
  Gap { face, direction, beyond }
}
