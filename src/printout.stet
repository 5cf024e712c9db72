// The maze itself, as two pages to print on the two sides of one sheet.
import ./folding { Area, Crease, Edge }
import ./maze { Maze }
import ./pdf { Font, Page, Paper, Point }
import ./picture { Bleed, Frame, ink }
import ./puzzle { Puzzle }
import ./sheet { Grid }
import ./view { View }

pub const margin = 44.0
pub const heading_font = Font { size: 18.0, color: ink, is_bold: true }
pub const body_font = Font { size: 10.5, color: ink }
pub const line_height = 14.5
pub const content_top = 88.0

// A small grid gets squares of this size, and doesn't fill the page.
const max_pitch = 64.0

// Printers don't line up the two sides exactly. So the walls at the back's edge reach this far past
// the cut, and still show where the doors are.
const back_bleed = Bleed.all_round(8.0)

const instructions = """
  Print on both sides, flipping on the long edge. Cut along the middle of the border on this side.
  Crease each dashed line, folding the narrow flap toward you, and open it again.

  1. Trace a way from S to G. You can't do it while the paper is flat: you'll need every crease!
  2. You may fold a flap over whenever the square you're on stays in sight, and stays where it is.
  3. Walk on and off a flap through the doors in its edge, if there's no wall on the other side.
  4. Flaps may overlap. Even if they don't, open the last one you folded first, but never while you're on it.
  5. Stay on the paper. Dashed lines aren't walls. Never fold a flap back to show its underside.
  """

// Where a one-sided page has the back, with the edge of each half that's joined to the other.
table Join | front_edge: Edge | back_edge: Edge {
  right    | :right           | :left
  below    | :bottom          | :top
}

data Halves { front: Frame, back: Frame, join: Join }

// Passes the PDF file to `add`, in pieces.
pub fn write_maze<E>(maze: Maze, title: Str, paper: Paper, add: fn([u8]) fails E) {
  pdf.write_document(paper, 2, is_two_sided: true, add, (edit page, index) => {
    if index == 0 {
      draw_front(edit page, maze.puzzle, title)
      if maze.design.difficulty.folds is some(count) { write_challenge(edit page, count) }
    } else {
      draw_back(edit page, maze.puzzle, title)
    }
  })
}

fn draw_front(edit page: Page, puzzle: Puzzle, title: Str) {
  claim Frame.draw_walls called
  claim before Frame.draw_walls(_, _, view, _) { view == View.flat(puzzle.sheet) }

  frame = frame_on(page.paper, puzzle.sheet.grid)
  write_title(edit page, title)
  draw_side(edit page, frame, View.flat(puzzle.sheet), puzzle.creases, Bleed {})
  frame.draw_start(edit page, puzzle.start)
  frame.draw_goal(edit page, puzzle.goal)

  top = instructions_top(page.paper)
  for index, line in instructions.lines() {
    page.write(Point { x: margin, y: top + line_height * F64(index) }, body_font, line)
  }
}

// This goes in the gap between the grid and the instructions, so it moves neither.
fn write_challenge(edit page: Page, fold_count: Int) {
  page.write(
    Point { x: margin, y: instructions_top(page.paper) - line_height },
    Font { ..body_font, is_bold: true },
    "This maze takes {fold_count.with_noun("fold")}. It can't be done in fewer.",
  )
}

fn draw_back(edit page: Page, puzzle: Puzzle, title: Str) {
  claim Frame.draw_walls called
  claim before Frame.draw_walls(_, _, view, _) { view == View.turned_over(puzzle.sheet) }

  grid = puzzle.sheet.grid
  frame = frame_on(page.paper, grid)
  write_title(edit page, "{title}: the back")
  creases = puzzle.creases.map(crease => crease.turned_over(grid))
  for crease in creases {
    frame.fill(edit page, flap_of(grid, crease), picture.flap_tint)
  }

  draw_side(edit page, frame, View.turned_over(puzzle.sheet), creases, back_bleed)
}

pub fn write_title(edit page: Page, title: Str) {
  page.write(Point { x: margin, y: margin + 14.0 }, heading_font, title)
}

// The grid has to be centered across the page, or the back wouldn't be behind the front.
fn frame_on(paper: Paper, grid: Grid) -> Frame {
  (width, height) = grid_room(paper)
  top_left = Point { x: margin, y: content_top }
  Frame.fit(grid, top_left, width, min(height, max_pitch * F64(grid.height)))
}

// Joins the halves in the way that gives larger squares, and centers them across the page.
fn halves_on(paper: Paper, grid: Grid) -> Halves {
  (width, height) = grid_room(paper)
  (columns, rows) = (F64(grid.width), F64(grid.height))
  right_pitch = min(min(width / (2.0 * columns), height / rows), max_pitch)
  below_pitch = min(min(width / columns, height / (2.0 * rows)), max_pitch)
  (join, pitch, all_columns) = if below_pitch > right_pitch {
    (Join.below, below_pitch, columns)
  } else {
    (Join.right, right_pitch, 2.0 * columns)
  }

  origin = Point { x: (paper.width - pitch * all_columns) / 2.0, y: content_top }
  front = Frame { grid, origin, pitch }
  joint = if join is :below { front.corner(0, grid.height) } else { front.corner(grid.width, 0) }
  Halves { front, back: Frame { ..front, origin: joint }, join }
}

// Returns the width and the height of the space that the squares may take.
fn grid_room(paper: Paper) -> (F64, F64) {
  (paper.width - 2.0 * margin, instructions_top(paper) - 32.0 - content_top)
}

fn instructions_top(paper: Paper) -> F64 {
  paper.height - margin - line_height * F64(instructions.lines().size - 1)
}

fn draw_side(edit page: Page, frame: Frame, view: View, creases: [Crease], bleed: Bleed) {
  frame.draw_walls(edit page, view, bleed)
  for index in 0..creases.size { frame.draw_crease(edit page, view.area, creases, index) }
}

fn flap_of(grid: Grid, crease: Crease) -> Area {
  whole = Area.of_grid(grid)
  match crease.edge {
    :left => Area { ..whole, right: crease.line }
    :right => Area { ..whole, left: crease.line }
    :top => Area { ..whole, bottom: crease.line }
    :bottom => Area { ..whole, top: crease.line }
  }
}
