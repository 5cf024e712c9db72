const grid = Grid { width: 3, height: 2 }

fn face(side: Side, x: Coordinate, y: Coordinate) -> Face { Face { side, square: Square { x, y } } }

test "a square at the edge has no neighbor beyond it" {
  corner = Square { x: 2, y: 0 }
  expect Direction.all.map(direction => grid.neighbor(corner, direction))
    == [none, none, Square { x: 2, y: 1 }, Square { x: 1, y: 0 }]
}

test "a wall belongs to both of its squares, on one side of the paper" {
  var sheet = Sheet.blank(grid)
  sheet.add_wall(face(:back, 0, 1), :right)
  expect sheet.walls(face(:back, 0, 1)) == Direction.right.bit
  expect sheet.walls(face(:back, 1, 1)) == Direction.left.bit
  expect sheet.front == Sheet.blank(grid).front
}

test "a wall can be removed from either of its squares" {
  var sheet = Sheet.blank(grid)
  sheet.add_wall(face(:front, 1, 0), :down)
  sheet.remove_wall(face(:front, 1, 1), :up)
  expect sheet == Sheet.blank(grid)
}

test "a sheet that lacks one wall doesn't have all of another's" {
  var sheet = Sheet.solid(grid)
  sheet.remove_wall(face(each(Side.all), 2, 1), :right)
  expect Sheet.solid(grid).has_walls_of(sheet) and not sheet.has_walls_of(Sheet.solid(grid))
}
