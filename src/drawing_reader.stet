// Reads the walls that a user drew, in the form that the drawing module writes.
import ./builder { Design }
import ./drawing { pitch }
import ./sheet { Coordinate, Direction, Face, Side, Square }

pub table Problem  | message: Str {
  no_heading       | "expected FRONT or BACK. Was this drawn for a grid with more rows?"
  too_few_rows     | "the drawing ends early. Was it made for a grid with fewer rows?"
  bad_corners      | "expected a + at every fourth character, with one more + than the grid has columns"
  bad_level_wall   | "only - and . may go between two corners"
  bad_upright_wall | "only | and : may go below a corner"
  bad_square       | "only S and G may go in a square. A | has to be right below a +"
  too_wide         | "this is beyond the grid's last column"
  mark_on_back     | "S and G have to be on the front"
  extra_mark       | "there can be just one S and one G, in different squares"
}

pub data Mistake { line_number: Int, problem: Problem }

// Adds a drawing's walls, start and goal to a design. Its creases are only a guide for the eye, and
// a side that has nothing on it may be left out.
pub fn read_into(edit design: Design, text: Str) {
  lines = text.trim_prefix("\u{feff}").lines()
  var at = 0
  while at < lines.size {
    heading = lines[at].trim()
    at += 1
    if heading.is_empty() or heading.starts_with("#") { continue }
    side = Side.from_name(heading.lower_ascii())
      else fail Mistake { line_number: at, problem: :no_heading }
    for row in 0..=2 * design.drawn.grid.height {
      line = lines.get(at) else fail Mistake { line_number: at, problem: :too_few_rows }
      at += 1
      read_line(edit design, side, row, line.trim_end()) catch problem {
        fail Mistake { line_number: at, problem }
      }
    }
  }
}

// Even rows of the text are grid lines, and odd ones are squares.
fn read_line(edit design: Design, side: Side, row: Int, line: Str) {
  if row % 2 == 0 {
    read_level_walls(edit design, side, row / 2, line)
  } else {
    read_squares(edit design, side, row / 2, line)
  }
}

fn read_level_walls(edit design: Design, side: Side, y: Int, line: Str) {
  grid = design.drawn.grid
  if line.size != pitch * grid.width + 1 { fail Problem.bad_corners }
  for at, symbol in line.bytes {
    if (at % pitch == 0) != (symbol == '+') { fail Problem.bad_corners }
    match symbol {
      '-' if y < grid.height => add_wall(edit design, side, at / pitch, y, :up)
      '-' => add_wall(edit design, side, at / pitch, y - 1, :down)
      '+' | '.' | ' ' => {}
      else => fail Problem.bad_level_wall
    }
  }
}

fn read_squares(edit design: Design, side: Side, y: Coordinate, line: Str) {
  width = design.drawn.grid.width
  for at, symbol in line.bytes {
    if at > pitch * width { fail Problem.too_wide }
    x = at / pitch
    if at % pitch != 0 {
      read_mark(edit design, side, Square { x, y }, symbol)
      continue
    }

    match symbol {
      '|' if x < width => add_wall(edit design, side, x, y, :left)
      '|' => add_wall(edit design, side, x - 1, y, :right)
      ':' | ' ' => {}
      else => fail Problem.bad_upright_wall
    }
  }
}

fn read_mark(edit design: Design, side: Side, square: Square, symbol: u8) {
  if symbol == ' ' { return }
  if symbol is not 'S' | 'G' { fail Problem.bad_square }
  if side is :back { fail Problem.mark_on_back }
  if square == design.start or square == design.goal { fail Problem.extra_mark }

  edit mark = if symbol == 'S' { design.start } else { design.goal }
  if mark is not none { fail Problem.extra_mark }
  mark = square
}

// The back is drawn turned over, so its columns and its upright walls are reversed.
fn add_wall(edit design: Design, side: Side, x: Coordinate, y: Coordinate, direction: Direction) {
  is_turned = side is :back
  square = Square { x: if is_turned { design.drawn.grid.width - 1 - x } else { x }, y }
  design.drawn.add_wall(
    Face { side, square },
    if is_turned and direction is :left | :right { direction.opposite() } else { direction },
  )
}
