// The maze itself, as two pages to print on the two sides of one sheet, or as one page that has the
// front and the back as two halves, to fold and glue.
import ./difficulty { Difficulty }
import ./folding { Area, Crease, Edge }
import ./maze { Maze }
import ./pdf { Color, Font, Page, Paper, Pen, Point }
import ./picture { Border, Frame, Label, ink }
import ./puzzle { Puzzle }
import ./sheet { Grid }
import ./view { View }

pub const margin = 44.0
pub const heading_font = Font { size: 18.0, color: ink, is_bold: true }
pub const body_font = Font { size: 10.5, color: ink }
pub const line_height = 14.5
pub const content_top = 88.0

// A small grid gets squares of this size, and doesn't fill the page.
const max_pitch = 64.0

// Printers don't line up the two sides exactly. So the walls at the back's edge reach this far past
// the cut, and still show where the doors are.
const back_border = Border.bleed(8.0)

// The back's border has gaps, and a drawing's may be nearly all gap. This is too faint for a wall.
const cutting_guide = Pen { color: Color { red: 0.75, green: 0.75, blue: 0.75 }, width: 0.5 }

// The instructions begin with one of these lines, and go on with `common_instructions`.
const two_sided_preparation =
  "Print on both sides, flipping on the long edge. Cut along the middle of the border on this side."

const one_sided_preparation = "Cut out both halves as one piece, along the middle of the border. Fold in half, ink outside, and glue."

const common_instructions = """
  Crease each dashed line, folding the narrow flap toward you, and open it again.

  1. Trace a way from S to G. You can't do it while the paper is flat: you'll need every crease!
  2. You may fold a flap over whenever the square you're on stays in sight, and stays where it is.
  3. Walk on and off a flap through the doors in its edge, if there's no wall on the other side.
  4. Flaps may overlap. Even if they don't, open the last one you folded first, but never while you're on it.
  5. Stay on the paper. Dashed lines aren't walls. Never fold a flap back to show its underside.
  """

// Which sides of the paper the maze is printed on.
pub table Sides | description: Str {
  both          | "both sides"
  one           | "one side"
}

// Where a one-sided page has the back, in whole grids from the front, with the edge of each half
// that's joined to the other.
table Join | across: Int | down: Int | front_edge: Edge | back_edge: Edge {
  right    | 1           | 0         | :right           | :left
  below    | 0           | 1         | :bottom          | :top
}

data Halves { front: Frame, back: Frame, join: Join }

// The back's walls and creases, as they're printed.
data Back { view: View, creases: List<Crease> }

fn Back.turned_over(puzzle: Puzzle) -> Back {
  claim result.view == View.turned_over(puzzle.sheet)

  creases = puzzle.creases.map(crease => crease.turned_over(puzzle.sheet.grid))
  Back { view: View.turned_over(puzzle.sheet), creases }
}

fn Back.tipped_over(puzzle: Puzzle) -> Back {
  claim result.view == View.tipped_over(puzzle.sheet)

  creases = puzzle.creases.map(crease => crease.tipped_over(puzzle.sheet.grid))
  Back { view: View.tipped_over(puzzle.sheet), creases }
}

// Passes the PDF file to `add`, in pieces.
pub fn write_maze<E>(maze: Maze, title: Str, paper: Paper, sides: Sides, add: fn([u8]) fails E) {
  match sides {
    :both => pdf.write_document(paper, 2, is_two_sided: true, add, (edit page, index) => {
      if index == 0 {
        draw_front_page(edit page, maze, title)
      } else {
        draw_back_page(edit page, maze.puzzle, title)
      }
    })
    :one => pdf.write_document(paper, 1, is_two_sided: false, add, (edit page, _) => {
      draw_one_sided_page(edit page, maze, title)
    })
  }
}

fn draw_front_page(edit page: Page, maze: Maze, title: Str) {
  write_title(edit page, title)
  draw_front(edit page, frame_on(page.paper, maze.puzzle.sheet.grid), maze.puzzle, :centered)
  write_instructions(edit page, two_sided_preparation, maze.design.difficulty)
}

fn draw_back_page(edit page: Page, puzzle: Puzzle, title: Str) {
  claim Frame.draw_walls called
  claim before Frame.draw_walls(_, _, view, _) { view == View.turned_over(puzzle.sheet) }

  write_title(edit page, "{title}: the back")
  frame = frame_on(page.paper, puzzle.sheet.grid)
  draw_back(edit page, frame, Back.turned_over(puzzle), back_border)
}

fn draw_one_sided_page(edit page: Page, maze: Maze, title: Str) {
  write_title(edit page, title)
  draw_halves(edit page, maze.puzzle)
  write_instructions(edit page, one_sided_preparation, maze.design.difficulty)
}

// Each half's walls stop where they're joined. The front's border would otherwise wrap around the
// fold, and close the doors in that edge of the back.
fn draw_halves(edit page: Page, puzzle: Puzzle) {
  // Each half gets its own side's walls, and the back's are mirrored across the joint.
  claim last halves_on(_, puzzle.sheet.grid) returned halves
    and Frame.draw_walls(halves.front, _, View.flat(puzzle.sheet), _) called
    and Frame.draw_walls(
      halves.back,
      _,
      if halves.join is :below {
        View.tipped_over(puzzle.sheet)
      } else {
        View.turned_over(puzzle.sheet)
      },
      _,
    ) called
  claim Frame.draw_walls.calls.size == 2

  Halves { front, back, join } = halves_on(page.paper, puzzle.sheet.grid)
  mirrored = match join {
    :right => Back.turned_over(puzzle)
    :below => Back.tipped_over(puzzle)
  }

  back.outline(edit page, Area.of_grid(back.grid), cutting_guide)
  draw_front(edit page, front, puzzle, :trimmed(join.front_edge))
  draw_back(edit page, back, mirrored, :trimmed(join.back_edge))
}

fn draw_front(edit page: Page, frame: Frame, puzzle: Puzzle, border: Border) {
  claim Frame.draw_walls called
  claim before Frame.draw_walls(_, _, view, _) { view == View.flat(puzzle.sheet) }

  draw_side(edit page, frame, View.flat(puzzle.sheet), puzzle.creases, border)
  frame.draw_start(edit page, puzzle.start)
  frame.draw_goal(edit page, puzzle.goal)
}

fn draw_back(edit page: Page, frame: Frame, back: Back, border: Border) {
  for crease in back.creases {
    frame.fill(edit page, flap_of(frame.grid, crease), picture.flap_tint)
  }

  draw_side(edit page, frame, back.view, back.creases, border)
}

fn write_instructions(edit page: Page, preparation: Str, difficulty: Difficulty) {
  top = instructions_top(page.paper)
  for index, line in [preparation] + common_instructions.lines() {
    page.write(Point { x: margin, y: top + line_height * F64(index) }, body_font, line)
  }

  if difficulty.folds is some(count) { write_challenge(edit page, count) }
}

// This goes in the gap between the grid and the instructions, so it moves neither.
fn write_challenge(edit page: Page, fold_count: Int) {
  page.write(
    Point { x: margin, y: instructions_top(page.paper) - line_height },
    Font { ..body_font, is_bold: true },
    "This maze takes {fold_count.with_noun("fold")}. It can't be done in fewer.",
  )
}

pub fn write_title(edit page: Page, title: Str) {
  page.write(Point { x: margin, y: margin + 14.0 }, heading_font, title)
}

// The grid has to be centered across the page, or the back wouldn't be behind the front.
fn frame_on(paper: Paper, grid: Grid) -> Frame {
  (width, height) = grid_room(paper)
  top_left = Point { x: margin, y: content_top }
  Frame.fit(grid, top_left, width, min(height, max_pitch * F64(grid.height)))
}

// Joins the halves in the way that gives larger squares.
fn halves_on(paper: Paper, grid: Grid) -> Halves {
  (right, below) = (joined(paper, grid, :right), joined(paper, grid, :below))
  if below.front.pitch > right.front.pitch { below } else { right }
}

// Makes the halves as large as they can be, and centers them across the page.
fn joined(paper: Paper, grid: Grid, join: Join) -> Halves {
  (width, height) = grid_room(paper)
  (back_x, back_y) = (join.across * grid.width, join.down * grid.height)
  (columns, rows) = (F64(back_x + grid.width), F64(back_y + grid.height))
  pitch = min(min(width / columns, height / rows), max_pitch)

  origin = Point { x: (paper.width - pitch * columns) / 2.0, y: content_top }
  front = Frame { grid, origin, pitch }
  Halves { front, back: Frame { ..front, origin: front.corner(back_x, back_y) }, join }
}

// Returns the width and the height of the space that the squares may take.
fn grid_room(paper: Paper) -> (F64, F64) {
  (paper.width - 2.0 * margin, instructions_top(paper) - 32.0 - content_top)
}

fn instructions_top(paper: Paper) -> F64 {
  paper.height - margin - line_height * F64(common_instructions.lines().size)
}

fn draw_side(edit page: Page, frame: Frame, view: View, creases: [Crease], border: Border) {
  frame.draw_walls(edit page, view, border)
  for index, crease in creases {
    label = Label.all[index]
    frame.draw_crease(edit page, view.area, crease, label)
    frame.draw_letter_on(edit page, view.area, crease, label, creases)
  }
}

fn flap_of(grid: Grid, crease: Crease) -> Area {
  whole = Area.of_grid(grid)
  match crease.edge {
    :left => Area { ..whole, right: crease.line }
    :right => Area { ..whole, left: crease.line }
    :top => Area { ..whole, bottom: crease.line }
    :bottom => Area { ..whole, top: crease.line }
  }
}
