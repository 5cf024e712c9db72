test "every grid is centered, and clear of the margins and the instructions" (
  grid: Grid,
  paper: Paper,
) {
  frame = frame_on(paper, grid)
  far = frame.corner(grid.width, grid.height)
  expect (frame.origin.x - (paper.width - far.x)).abs() < 0.001
  expect frame.origin.x > margin - 0.001 and far.y < instructions_top(paper) - 2.0 * line_height
}

test "the largest grid has squares of over 5.5 mm" {
  expect frame_on(each(Paper.all), sheet.largest_grid).pitch > 5.5 * 72.0 / 25.4
}
