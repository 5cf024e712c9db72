// The solution's pages. Each step has a picture of the sheet as it's folded then, and directions.
import ./folding { Area, Crease, look }
import ./maze { Maze }
import ./pdf { Color, Font, Page, Paper, Pen, Point }
import ./picture { Frame, Label }
import ./printout { body_font, content_top, line_height, margin }
import ./puzzle { Puzzle }
import ./sheet { Square }
import ./view { View }
import ./walkthrough { Change, Step }

const steps_per_page = 3
const runs_per_line = 4
const picture_width = 250.0
const gap = 22.0

const step_font = Font { size: 13.0, color: picture.ink, is_bold: true }
const trail_color = Color { red: 0.93, green: 0.2, blue: 0.55 }
const table_color = Color { red: 0.94, green: 0.94, blue: 0.95 }
const flap_edge = Pen { color: Color { red: 0.75, green: 0.6, blue: 0.25 }, width: 0.6 }

// Passes the PDF file to `add`, in pieces.
pub fn write_solution<E>(maze: Maze, title: Str, paper: Paper, add: fn([u8]) fails E) {
  steps = walkthrough.steps_of(maze)
  page_count = steps.size.ceil_div(steps_per_page)
  pdf.write_document(paper, page_count, is_two_sided: false, add, (edit page, number) => {
    printout.write_title(edit page, "{title}: the solution")
    first = number * steps_per_page
    for index in first..min(first + steps_per_page, steps.size) {
      add_step(edit page, maze.puzzle, steps, index)
    }
  })
}

fn add_step(edit page: Page, puzzle: Puzzle, steps: [Step], index: Size) {
  claim before draw_step(_, _, pictured, step) { pictured == puzzle and steps.get(index) == step }

  height = (page.paper.height - margin - content_top) / F64(steps_per_page)
  top_left = Point { x: margin, y: content_top + height * F64(index % steps_per_page) }
  frame = Frame.fit(puzzle.sheet.grid, top_left, picture_width, height - gap)
  draw_step(edit page, frame, puzzle, steps[index])

  lines = directions(puzzle, steps[index], is_first: index == 0, is_last: index == steps.size - 1)
  text_at = top_left.moved(picture_width + gap, 10.0)

  // allow(slow-guard): the heading is a few bytes long
  page.write(text_at, step_font, "Step {index + 1} of {steps.size}")
  for row, line in lines {
    page.write(text_at.moved(0.0, line_height * F64(row + 1) + 2.0), body_font, line)
  }
}

fn directions(puzzle: Puzzle, step: Step, is_first: Bool, is_last: Bool) -> List<Text> {
  var lines = List<Text>()
  if is_first { lines.push("Start at S, with the paper flat.") }
  for change in step.changes { lines.push(describe(puzzle, change)) }

  runs = step.runs.map(run => "{run.direction.name} {run.length}")
  for at in 0..runs.size by runs_per_line {
    end = min(at + runs_per_line, runs.size)
    lines.push(
      "{if at == 0 { "Go " } else { "" }}{runs[at..end].join(", ")}{if end == runs.size { "." } else { "," }}"
    )
  }

  if is_last { lines.push("You've reached G!") }
  lines
}

fn describe(puzzle: Puzzle, change: Change) -> Text {
  match change {
    :fold(crease) => "Fold the {crease.edge.name} flap over, along {letter_of(puzzle, crease)}."
    :open(crease) => "Open the {crease.edge.name} flap, along {letter_of(puzzle, crease)}."
  }
}

fn letter_of(puzzle: Puzzle, crease: Crease) -> Text {
  Label.all[
    puzzle.creases.find(crease) else panic("a solution folds the maze's own creases")
  ].letter
}

// The gray behind the paper shows where it lay when it was flat.
fn draw_step(edit page: Page, frame: Frame, puzzle: Puzzle, step: Step) {
  claim before Frame.draw_walls(_, _, shown, _) { shown.shows(puzzle.sheet, step.folds) }
  claim Frame.draw_walls called and draw_trail(_, frame, step.path) called

  var view = View.flat(puzzle.sheet), flaps = List<Area>()
  frame.fill(edit page, view.area, table_color)
  for at, crease in step.folds {
    invariant view.shows(puzzle.sheet, step.folds[..at])

    flaps.push(view.area.covered_by(crease))
    view = view.folded(puzzle.sheet, crease)
  }

  frame.fill(edit page, view.area, picture.white)
  for flap in flaps {
    if flap.overlap(view.area) is some(shown) {
      frame.fill(edit page, shown, picture.flap_tint)
      frame.outline(edit page, shown, flap_edge)
    }
  }

  frame.draw_walls(edit page, view)
  draw_creases(edit page, frame, view.area, puzzle.creases)
  draw_trail(edit page, frame, step.path)
  if is_showing(puzzle, step.folds, puzzle.start) { frame.draw_start(edit page, puzzle.start) }
  if is_showing(puzzle, step.folds, puzzle.goal) { frame.draw_goal(edit page, puzzle.goal) }
}

// There's room around a step's picture, so letters that would be too small on the paper go there.
fn draw_creases(edit page: Page, frame: Frame, area: Area, creases: [Crease]) {
  for index, crease in creases {
    if not area.has_line_of(crease) { continue }
    label = Label.all[index]
    frame.draw_crease(edit page, area, crease, label)
    if frame.has_legible_corners() {
      frame.draw_letter_on(edit page, area, crease, label, creases)
    } else {
      frame.draw_letter_beyond(edit page, area, crease, label)
    }
  }
}

fn is_showing(puzzle: Puzzle, folds: [Crease], square: Square) -> Bool {
  look(puzzle.sheet, folds, square)?.face.side == :front
}

// Draws a line with a dot at its start and an arrowhead at its end.
fn draw_trail(edit page: Page, frame: Frame, path: [Square]) {
  require path.size >= 2

  points = path.map(square => frame.center(square))
  pen = Pen { color: trail_color, width: 0.2 * frame.pitch }
  page.stroke(points, pen)
  page.fill_disc(points[0], 0.28 * frame.pitch, trail_color)

  tip = points[points.size - 1]
  x = 0.25 * (points[points.size - 2].x - tip.x)
  y = 0.25 * (points[points.size - 2].y - tip.y)
  page.stroke([tip.moved(x - y, y + x), tip, tip.moved(x + y, y - x)], pen)
}
