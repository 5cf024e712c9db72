// Both sides of a sheet as text. The back is drawn as it's printed, so its left is the front's
// right.
//
//   FRONT
//   +---+---+---+
//   |   :     S |
//   +---+---+---+
//
// `|` and `---` are walls, and dots are creases.
import ./builder { Design }
import ./folding { Crease }
import ./sheet { Square }
import ./view { View }

pub fn draw(design: Design) -> Text {
  back_creases = design.creases.map(crease => crease.turned_over(design.drawn.grid))
  front = draw_side(View.flat(design.drawn), design.creases, design.start, design.goal)
  back = draw_side(View.turned_over(design.drawn), back_creases, none, none)
  "FRONT\n{front}\nBACK\n{back}"
}

fn draw_side(view: View, creases: [Crease], start: Square?, goal: Square?) -> Text {
  var text = ""
  for y in 0..view.area.bottom {
    text.add("{level_line(view, creases, y)}\n")
    var row = ""
    for x in 0..view.area.right {
      square = Square { x, y }
      row.add(upright_piece(view, creases, x, y))
      row.add(if square == start { " S " } else if square == goal { " G " } else { "   " })
    }

    row.add(upright_piece(view, creases, view.area.right, y))
    text.add("{row.trim_end()}\n")
  }

  text.add("{level_line(view, creases, view.area.bottom)}\n")
  text
}

fn level_line(view: View, creases: [Crease], line: folding.Line) -> Text {
  is_crease = creases.any(crease => not crease.edge.has_upright_creases() and crease.line == line)
  var text = "+"
  for x in 0..view.area.right {
    text.add(
      if view.has_level_wall(x, line) { "---+" } else if is_crease { " . +" } else { "   +" }
    )
  }

  text
}

fn upright_piece(view: View, creases: [Crease], line: folding.Line, y: sheet.Coordinate) -> Str {
  is_crease = creases.any(crease => crease.edge.has_upright_creases() and crease.line == line)
  if view.has_upright_wall(line, y) { "|" } else if is_crease { ":" } else { " " }
}
