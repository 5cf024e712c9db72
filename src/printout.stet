// The maze itself, as two pages to print on the two sides of one sheet, or as one page that has the
// front and the back as two halves, to fold and glue.
import ./folding { Area, Crease, Edge }
import ./maze { Maze }
import ./pdf { Color, Font, Page, Paper, Pen, Point }
import ./picture { Bleed, Frame, ink }
import ./puzzle { Puzzle }
import ./sheet { Grid }
import ./view { View }

pub const margin = 44.0
pub const heading_font = Font { size: 18.0, color: ink, is_bold: true }
pub const body_font = Font { size: 10.5, color: ink }
pub const line_height = 14.5
pub const content_top = 88.0

// A small grid gets squares of this size, and doesn't fill the page.
const max_pitch = 64.0

// Printers don't line up the two sides exactly. So the walls at the back's edge reach this far past
// the cut, and still show where the doors are.
const back_bleed = Bleed.all_round(8.0)

// The back's border has gaps, and a drawing's may be nearly all gap. This is too faint for a wall.
const cutting_guide = Pen { color: Color { red: 0.75, green: 0.75, blue: 0.75 }, width: 0.5 }

const instructions = """
  Print on both sides, flipping on the long edge. Cut along the middle of the border on this side.
  Crease each dashed line, folding the narrow flap toward you, and open it again.

  1. Trace a way from S to G. You can't do it while the paper is flat: you'll need every crease!
  2. You may fold a flap over whenever the square you're on stays in sight, and stays where it is.
  3. Walk on and off a flap through the doors in its edge, if there's no wall on the other side.
  4. Flaps may overlap. Even if they don't, open the last one you folded first, but never while you're on it.
  5. Stay on the paper. Dashed lines aren't walls. Never fold a flap back to show its underside.
  """

const one_sided_first_line = "Cut out both halves as one piece, along the middle of the border. Fold in half, ink outside, and glue."

// Where a one-sided page has the back, with the edge of each half that's joined to the other.
table Join | front_edge: Edge | back_edge: Edge {
  right    | :right           | :left
  below    | :bottom          | :top
}

data Halves { front: Frame, back: Frame, join: Join }

// Passes the PDF file to `add`, in pieces.
pub fn write_maze<E>(
  maze: Maze,
  title: Str,
  paper: Paper,
  is_one_sided: Bool,
  add: fn([u8]) fails E,
) {
  page_count = if is_one_sided { 1 } else { 2 }
  pdf.write_document(paper, page_count, is_two_sided: not is_one_sided, add, (edit page, index) => {
    if index == 0 {
      write_title(edit page, title)
      if is_one_sided {
        draw_halves(edit page, maze.puzzle)
      } else {
        draw_front(edit page, frame_on(paper, maze.puzzle.sheet.grid), maze.puzzle, Bleed {})
      }

      write_instructions(edit page, is_one_sided)
      if maze.design.difficulty.folds is some(count) { write_challenge(edit page, count) }
    } else {
      draw_back_page(edit page, maze.puzzle, title)
    }
  })
}

fn draw_back_page(edit page: Page, puzzle: Puzzle, title: Str) {
  claim Frame.draw_walls called
  claim before Frame.draw_walls(_, _, view, _) { view == View.turned_over(puzzle.sheet) }

  write_title(edit page, "{title}: the back")
  draw_back(
    edit page,
    frame_on(page.paper, puzzle.sheet.grid),
    puzzle,
    is_tipped: false,
    back_bleed,
  )
}

// Each half's walls stop where they're joined. The front's border would otherwise wrap around the
// fold, and close the doors in that edge of the back.
fn draw_halves(edit page: Page, puzzle: Puzzle) {
  // Each half gets its own side's walls, and the back's are mirrored across the joint.
  claim last halves_on(_, puzzle.sheet.grid) returned halves
    and Frame.draw_walls(halves.front, _, View.flat(puzzle.sheet), _) called
    and Frame.draw_walls(
      halves.back,
      _,
      if halves.join is :below {
        View.tipped_over(puzzle.sheet)
      } else {
        View.turned_over(puzzle.sheet)
      },
      _,
    ) called
  claim Frame.draw_walls.calls.size == 2

  Halves { front, back, join } = halves_on(page.paper, puzzle.sheet.grid)
  back.outline(edit page, Area.of_grid(back.grid), cutting_guide)
  draw_front(edit page, front, puzzle, front.trimmed_at(join.front_edge))
  draw_back(edit page, back, puzzle, is_tipped: join is :below, back.trimmed_at(join.back_edge))
}

fn draw_front(edit page: Page, frame: Frame, puzzle: Puzzle, bleed: Bleed) {
  claim Frame.draw_walls called
  claim before Frame.draw_walls(_, _, view, _) { view == View.flat(puzzle.sheet) }

  draw_side(edit page, frame, View.flat(puzzle.sheet), puzzle.creases, bleed)
  frame.draw_start(edit page, puzzle.start)
  frame.draw_goal(edit page, puzzle.goal)
}

// The back is turned like a page, unless it's tipped over, top to bottom.
fn draw_back(edit page: Page, frame: Frame, puzzle: Puzzle, is_tipped: Bool, bleed: Bleed) {
  grid = puzzle.sheet.grid
  creases = puzzle.creases.map(crease => if is_tipped {
    crease.tipped_over(grid)
  } else {
    crease.turned_over(grid)
  })

  for crease in creases {
    frame.fill(edit page, flap_of(grid, crease), picture.flap_tint)
  }

  view = if is_tipped { View.tipped_over(puzzle.sheet) } else { View.turned_over(puzzle.sheet) }
  draw_side(edit page, frame, view, creases, bleed)
}

fn write_instructions(edit page: Page, is_one_sided: Bool) {
  var lines = instructions.lines()
  if is_one_sided { lines[0] = one_sided_first_line }

  top = instructions_top(page.paper)
  for index, line in lines {
    page.write(Point { x: margin, y: top + line_height * F64(index) }, body_font, line)
  }
}

// This goes in the gap between the grid and the instructions, so it moves neither.
fn write_challenge(edit page: Page, fold_count: Int) {
  page.write(
    Point { x: margin, y: instructions_top(page.paper) - line_height },
    Font { ..body_font, is_bold: true },
    "This maze takes {fold_count.with_noun("fold")}. It can't be done in fewer.",
  )
}

pub fn write_title(edit page: Page, title: Str) {
  page.write(Point { x: margin, y: margin + 14.0 }, heading_font, title)
}

// The grid has to be centered across the page, or the back wouldn't be behind the front.
fn frame_on(paper: Paper, grid: Grid) -> Frame {
  (width, height) = grid_room(paper)
  top_left = Point { x: margin, y: content_top }
  Frame.fit(grid, top_left, width, min(height, max_pitch * F64(grid.height)))
}

// Joins the halves in the way that gives larger squares, and centers them across the page.
fn halves_on(paper: Paper, grid: Grid) -> Halves {
  (width, height) = grid_room(paper)
  (columns, rows) = (F64(grid.width), F64(grid.height))
  right_pitch = min(min(width / (2.0 * columns), height / rows), max_pitch)
  below_pitch = min(min(width / columns, height / (2.0 * rows)), max_pitch)
  (join, pitch, all_columns) = if below_pitch > right_pitch {
    (Join.below, below_pitch, columns)
  } else {
    (Join.right, right_pitch, 2.0 * columns)
  }

  origin = Point { x: (paper.width - pitch * all_columns) / 2.0, y: content_top }
  front = Frame { grid, origin, pitch }
  joint = if join is :below { front.corner(0, grid.height) } else { front.corner(grid.width, 0) }
  Halves { front, back: Frame { ..front, origin: joint }, join }
}

// Returns the width and the height of the space that the squares may take.
fn grid_room(paper: Paper) -> (F64, F64) {
  (paper.width - 2.0 * margin, instructions_top(paper) - 32.0 - content_top)
}

fn instructions_top(paper: Paper) -> F64 {
  paper.height - margin - line_height * F64(instructions.lines().size - 1)
}

fn draw_side(edit page: Page, frame: Frame, view: View, creases: [Crease], bleed: Bleed) {
  frame.draw_walls(edit page, view, bleed)
  for index in 0..creases.size { frame.draw_crease(edit page, view.area, creases, index) }
}

fn flap_of(grid: Grid, crease: Crease) -> Area {
  whole = Area.of_grid(grid)
  match crease.edge {
    :left => Area { ..whole, right: crease.line }
    :right => Area { ..whole, left: crease.line }
    :top => Area { ..whole, bottom: crease.line }
    :bottom => Area { ..whole, top: crease.line }
  }
}
