test "every grid is centered, and clear of the margins and the instructions" (
  grid: Grid,
  paper: Paper,
) {
  frame = frame_on(paper, grid)
  far = frame.corner(grid.width, grid.height)
  expect (frame.origin.x - (paper.width - far.x)).abs() < 0.001
  expect frame.origin.x > margin - 0.001 and far.y < instructions_top(paper) - 2.0 * line_height
}

test "the largest grid has squares of over 5.5 mm" {
  expect frame_on(each(Paper.all), sheet.largest_grid).pitch > 5.5 * 72.0 / 25.4
}

fn is_near(one: F64, other: F64) -> Bool { (one - other).abs() < 0.001 }

// Says whether so many squares fit in the space that a two-sided grid may take.
fn fits(paper: Paper, columns: Int, rows: Int, pitch: F64) -> Bool {
  (width, height) = if paper is :a4 { (507.28, 576.39) } else { (524.0, 526.5) }
  pitch <= 64.0 and pitch * F64(columns) <= width and pitch * F64(rows) <= height
}

fn all_grids() -> List<Grid> {
  var grids = List<Grid>()
  for width in 2..=sheet.max_extent {
    for height in 2..=sheet.max_extent { grids.push(Grid { width, height }) }
  }

  grids
}

test "the halves share a whole edge, and are centered in the grid's space" {
  paper = each(Paper.all)
  for grid in all_grids() {
    Halves { front, back, join } = halves_on(paper, grid)
    far = back.corner(grid.width, grid.height)
    end = if join is :below { back.corner(grid.width, 0) } else { back.corner(0, grid.height) }
    corner = front.corner(grid.width, grid.height)
    expect back.pitch == front.pitch and is_near(end.x, corner.x) and is_near(end.y, corner.y)
    expect is_near(front.origin.x, paper.width - far.x) and front.origin.y == content_top
    expect front.origin.x > margin - 0.001 and far.y < instructions_top(paper) - 31.999
  }
}

test "neither join has room for larger squares, and the back is below only if it has to be" {
  paper = each(Paper.all)
  for grid in all_grids() {
    halves = halves_on(paper, grid)
    (smaller, larger) = (halves.front.pitch - 0.001, halves.front.pitch + 0.001)
    expect not fits(paper, 2 * grid.width, grid.height, larger)
    expect not fits(paper, grid.width, 2 * grid.height, larger)
    expect fits(paper, 2 * grid.width, grid.height, smaller) == (halves.join is :right)
    expect halves.join is :right or fits(paper, grid.width, 2 * grid.height, smaller)
  }
}

test "the halves of some grids have these joins, and squares of so many millimeters" {
  (width, height, paper, join, size) = each(
    (10, 12, Paper.a4, Join.right, "8.9"),
    (12, 10, :a4, :below, "10.2"),
    (32, 32, :a4, :below, "3.2"),
    (32, 32, :letter, :below, "2.9"),
    (3, 2, :a4, :right, "22.6"),  // This is a tie, as both joins have room for the largest squares.
    (4, 2, :a4, :below, "22.6"),
    (4, 2, :letter, :right, "22.6"),
  )

  halves = halves_on(paper, Grid { width, height })
  expect halves.join == join and (halves.front.pitch * 25.4 / 72.0).to_fixed(1) == size
}
