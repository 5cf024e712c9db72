import ./sheet { Face, Grid, Sheet }

const example = """
  FRONT
  +   +   +   +
  | S :
  + . +---+ . +
      :
  +   +   +   +
      :     G
  +   +   +   +

  BACK
  +   +   +---+
          :   |
  + . + . + . +
          :
  +   +   +   +
          :
  +   +   +   +

  """

fn example_design() -> Design {
  var drawn = Sheet.blank(Grid { width: 3, height: 3 })
  corner = Square { x: 0, y: 0 }
  drawn.add_wall(Face { side: :front, square: corner }, :left)
  drawn.add_wall(Face { side: :front, square: Square { x: 1, y: 0 } }, :down)
  drawn.add_wall(Face { side: :back, square: corner }, :left)
  drawn.add_wall(Face { side: :back, square: corner }, :up)
  creases = [Crease { edge: :left, line: 1 }, Crease { edge: :top, line: 1 }]
  Design { drawn, creases, start: corner, goal: Square { x: 2, y: 2 } }
}

test "the back's walls and creases are drawn turned over" {
  expect draw_design(example_design()) == example
}
