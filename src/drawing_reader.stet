// Reads the walls that a user drew, in the form that the drawing module writes.
import ./design { Design }
import ./drawing { pitch }
import ./sheet { Coordinate, Direction, Extent, Face, Grid, Side, Square }

pub table Problem  | message: Str {
  no_heading       | "expected FRONT or BACK. Was this drawn for a grid with more rows?"
  no_side          | "expected FRONT or BACK, but the drawing has neither"
  too_few_rows     | "the drawing ends early. Was it made for a grid with fewer rows?"
  bad_corners      | "expected a + at every fourth character, with one more + than the grid has columns"
  bad_level_wall   | "only - and . may go between two corners"
  bad_upright_wall | "only | and : may go below a corner"
  bad_square       | "only S and G may go in a square. A | has to be right below a +"
  too_wide         | "this is beyond the grid's last column"
  mark_on_back     | "S and G have to be on the front"
  extra_mark       | "there can be just one S and one G, in different squares"
}

pub data Mistake { line_number: Int, problem: Problem }

// Adds a drawing's walls, start and goal to a design. Its creases are only a guide for the eye, and
// one side may be left out if it has nothing on it.
pub fn read_into(edit design: Design, text: Str) {
  // The design gains all that's drawn, and nothing else.
  claim if succeeds {
    is_same_sheet(design, old design) and every stroke: Stroke {
      if fits(stroke, design.drawn.grid) {
        has(design, stroke)
          == (has(old design, stroke)
            or text_draws(lines_of(text), 0, design.drawn.grid.height, stroke))
      }
    }
  }

  // A text in which no side was found is never taken for a drawing of nothing.
  claim if succeeds {
    any line in lines_of(text) { side_named(line.trim()) is not none }
  }

  lines = lines_of(text)
  height = design.drawn.grid.height
  var at = 0, has_side = false
  while at < lines.size {
    invariant every stroke: Stroke {
      if fits(stroke, design.drawn.grid) {
        (has(design, stroke) or text_draws(lines, at, height, stroke))
          == (has(old design, stroke) or text_draws(lines, 0, height, stroke))
      }
    }

    heading = lines[at].trim()
    at += 1
    if heading.is_empty() or heading.starts_with("#") { continue }
    side = side_named(heading) else fail Mistake { line_number: at, problem: :no_heading }
    read_side(edit design, side, lines, at)
    at += 2 * height + 1
    has_side = true
  }

  if not has_side {
    fail Mistake { line_number: max(lines.size, 1), problem: :no_side }
  }
}

// A line ends in an LF, with any CRs that are just before it, or else in a CR alone.
fn lines_of(text: Str) -> List<Str> {
  // An editor may add a byte order mark to a file that has one.
  var rest = text.trim_prefix("\u{feff}").trim_prefix("\u{feff}"), lines = List<Str>()
  while not rest.is_empty() {
    (before, after_lf) = rest.cut('\n')
    unended = if after_lf is none { before.trim_suffix("\r") } else { before.trim_end_chars("\r") }
    for line in unended.split('\r') { lines.push(line) }
    rest = after_lf else ""
  }

  lines
}

fn side_named(heading: Str) -> Side? { Side.from_name(heading.lower_ascii()) }

// Reads the lines of one side, from `first` on.
fn read_side(edit design: Design, side: Side, lines: [Str], first: Size) {
  claim if succeeds { first + 2 * design.drawn.grid.height < lines.size }
  claim if succeeds {
    is_same_sheet(design, old design) and every stroke: Stroke {
      if fits(stroke, design.drawn.grid) {
        has(design, stroke)
          == (has(old design, stroke)
            or side_draws(lines, first, 2 * design.drawn.grid.height + 1, side, stroke))
      }
    }
  }

  for row in 0..2 * design.drawn.grid.height + 1 {
    invariant row == 0 or first + row <= lines.size

    line = lines.get(first + row)
      else fail Mistake { line_number: first + row, problem: :too_few_rows }
    read_line(edit design, side, row, line.trim_end()) catch problem {
      fail Mistake { line_number: first + row + 1, problem }
    }
  }
}

// Even rows of the text are grid lines, and odd ones are squares.
fn read_line(edit design: Design, side: Side, row: Int, line: Str) {
  require 0 <= row <= 2 * design.drawn.grid.height
  claim if succeeds { adds_line(old design, design, side, row, line.bytes) }

  if row % 2 == 0 {
    read_level_walls(edit design, side, row / 2, line)
  } else {
    read_squares(edit design, side, row / 2, line)
  }
}

fn read_level_walls(edit design: Design, side: Side, y: Int, line: Str) {
  require 0 <= y <= design.drawn.grid.height
  claim if succeeds { adds_line(old design, design, side, 2 * y, line.bytes) }

  grid = design.drawn.grid
  if line.size != pitch * grid.width + 1 { fail Problem.bad_corners }
  for at, symbol in line.bytes {
    if (at % pitch == 0) != (symbol == '+') { fail Problem.bad_corners }
    match symbol {
      '-' if y < grid.height => add_wall(edit design, side, at / pitch, y, :up)
      '-' => add_wall(edit design, side, at / pitch, y - 1, :down)
      '+' | '.' | ' ' => {}
      else => fail Problem.bad_level_wall
    }
  }
}

fn read_squares(edit design: Design, side: Side, y: Coordinate, line: Str) {
  require y < design.drawn.grid.height
  claim if succeeds { adds_line(old design, design, side, 2 * y + 1, line.bytes) }

  width = design.drawn.grid.width
  for at, symbol in line.bytes {
    if at > pitch * width { fail Problem.too_wide }
    x = at / pitch
    if at % pitch != 0 {
      read_mark(edit design, side, Square { x, y }, symbol)
      continue
    }

    match symbol {
      '|' if x < width => add_wall(edit design, side, x, y, :left)
      '|' => add_wall(edit design, side, x - 1, y, :right)
      ':' | ' ' => {}
      else => fail Problem.bad_upright_wall
    }
  }
}

fn read_mark(edit design: Design, side: Side, square: Square, symbol: u8) {
  claim if succeeds {
    is_same_sheet(design, old design) and every stroke: Stroke {
      if fits(stroke, design.drawn.grid) {
        has(design, stroke)
          == (has(old design, stroke)
            or (stroke == :start(square) and symbol == 'S')
            or (stroke == :goal(square) and symbol == 'G'))
      }
    }
  }

  if symbol == ' ' { return }
  if symbol is not 'S' | 'G' { fail Problem.bad_square }
  if side is :back { fail Problem.mark_on_back }
  if square == design.start or square == design.goal { fail Problem.extra_mark }

  edit mark = if symbol == 'S' { design.start } else { design.goal }
  if mark is not none { fail Problem.extra_mark }
  mark = square
}

// The back is drawn turned over, so its columns and its upright walls are reversed.
fn add_wall(edit design: Design, side: Side, x: Coordinate, y: Coordinate, direction: Direction) {
  require design.drawn.grid.has(Square { x, y })
  claim is_same_sheet(design, old design) and every stroke: Stroke {
    if fits(stroke, design.drawn.grid) {
      has(design, stroke)
        == (has(old design, stroke)
          or stroke == :wall(side, Square { x, y }, direction)
          or (design.drawn.grid.neighbor(Square { x, y }, direction) is some(next)
            and stroke == :wall(side, next, direction.opposite())))
    }
  }

  is_turned = side is :back
  square = Square { x: if is_turned { design.drawn.grid.width - 1 - x } else { x }, y }
  design.drawn.add_wall(
    Face { side, square },
    if is_turned and direction is :left | :right { direction.opposite() } else { direction },
  )
}

// One thing in a drawing. A wall's square and direction are as they look in the text.
type Stroke = wall(Side, Square, Direction) | start(Square) | goal(Square)

spec fn fits(stroke: Stroke, grid: Grid) -> Bool {
  match stroke {
    :wall(_, square, _) | :start(square) | :goal(square) => grid.has(square)
  }
}

// The back's leftmost column is behind the front's rightmost.
spec fn has(design: Design, stroke: Stroke) -> Bool {
  match stroke {
    :wall(:front, square, direction) =>
      design.drawn.has_wall(Face { side: :front, square }, direction)
    :wall(:back, square, direction) => design.drawn.grid.has(square)
      and design.drawn.has_wall(
        Face {
          side: :back,
          square: Square { x: design.drawn.grid.width - 1 - square.x, y: square.y },
        },
        match direction {
          :left => :right
          :right => :left
          else => direction
        },
      )
    :start(square) => design.start == square
    :goal(square) => design.goal == square
  }
}

// Says whether the stroke is in this row of a side's text.
spec fn line_draws(line: [u8], side: Side, row: Int, stroke: Stroke) -> Bool {
  match stroke {
    :wall(on, square, direction) => on == side and match direction {
      :up => row == 2 * square.y and column_has(line, square.x, '-')
      :down => row == 2 * square.y + 2 and column_has(line, square.x, '-')
      :left => row == 2 * square.y + 1 and line.get(4 * square.x) == '|'
      :right => row == 2 * square.y + 1 and line.get(4 * square.x + 4) == '|'
    }
    :start(square) => row == 2 * square.y + 1 and column_has(line, square.x, 'S')
    :goal(square) => row == 2 * square.y + 1 and column_has(line, square.x, 'G')
  }
}

spec fn column_has(line: [u8], x: Int, symbol: u8) -> Bool {
  line.get(4 * x + 1) == symbol or line.get(4 * x + 2) == symbol or line.get(4 * x + 3) == symbol
}

spec fn side_draws(lines: [Str], first: Int, row_count: Int, side: Side, stroke: Stroke) -> Bool {
  any row in 0..row_count {
    lines.get(first + row) is some(line) and line_draws(line.trim_end().bytes, side, row, stroke)
  }
}

// Says whether the stroke is under one of the headings from line `at` on.
spec fn text_draws(lines: [Str], at: Int, height: Extent, stroke: Stroke) -> Bool {
  decreases lines.size - at

  heading = lines.get(at)?.trim() else return false
  if heading.is_empty() or heading.starts_with("#") {
    return text_draws(lines, at + 1, height, stroke)
  }

  side_named(heading) is some(side)
    and (side_draws(lines, at + 1, 2 * height + 1, side, stroke)
      or text_draws(lines, at + 2 * height + 2, height, stroke))
}

spec fn is_same_sheet(design: Design, before: Design) -> Bool {
  design.drawn.grid == before.drawn.grid and design.creases == before.creases
}

spec fn adds_line(before: Design, design: Design, side: Side, row: Int, line: [u8]) -> Bool {
  is_same_sheet(design, before) and every stroke: Stroke {
    if fits(stroke, design.drawn.grid) {
      has(design, stroke) == (has(before, stroke) or line_draws(line, side, row, stroke))
    }
  }
}
