import random
import ./pdf { Paper }
import ./samples
import ./sheet { Sheet }

// The plain version, which works out each wall's box by itself.
fn Frame.draw_walls_plainly(self, edit page: Page, view: View, border: Border) {
  area = view.area
  for y in area.top..=area.bottom {
    for x in area.left..=area.right {
      if (view.level_walls(y) >> x) & 1 == 1 {
        @draw_wall(edit page, Area { left: x, top: y, right: x + 1, bottom: y }, area, border)
      }

      if y < area.bottom and (view.upright_walls(y) >> x) & 1 == 1 {
        @draw_wall(edit page, Area { left: x, top: y, right: x, bottom: y + 1 }, area, border)
      }
    }
  }
}

fn Frame.draw_wall(self, edit page: Page, wall: Area, paper: Area, border: Border) {
  half = wall_width * @pitch / 2.0
  left = if wall.left == paper.left { half + extra_reach(border, :left, half) } else { half }
  top = if wall.top == paper.top { half + extra_reach(border, :top, half) } else { half }
  right = if wall.right == paper.right { half + extra_reach(border, :right, half) } else { half }
  bottom = if wall.bottom == paper.bottom {
    half + extra_reach(border, :bottom, half)
  } else {
    half
  }

  top_left = @corner(wall.left, wall.top).moved(-left, -top)
  page.fill_box(top_left, @corner(wall.right, wall.bottom).moved(right, bottom), ink)
}

fn extra_reach(border: Border, edge: Edge, half_wall: F64) -> F64 {
  if border is :bleed(points) { return points }
  if border == :trimmed(edge) { -half_wall } else { 0.0 }
}

test "walls are drawn as the plain version draws them" (grid: Grid, paper: Paper, seed: u32) {
  var rng = random.new(seed)
  sheet = samples.random_sheet(grid, rng.between(1, 6), edit rng)
  var view = View.flat(sheet), page = Page(paper), plain = Page(paper)
  for crease in samples.random_folds(grid, rng.below(3), edit rng) {
    view = view.folded(sheet, crease)
  }

  frame = Frame.fit(grid, Point { x: 44.0, y: 88.0 }, 250.0, 215.0)
  borders = [Border.centered, Border.bleed(8.0)] + Edge.all.map(edge => Border.trimmed(edge))
  border = borders[rng.below(borders.size)]
  frame.draw_walls(edit page, view, border)
  frame.draw_walls_plainly(edit plain, view, border)
  expect page.commands() == plain.commands()
}

test "trimmed walls stop at that edge, and still reach past the opposite one" {
  grid = Grid { width: 3, height: 2 }
  frame = Frame { grid, origin: Point { x: 100.0, y: 100.0 }, pitch: 50.0 }
  (edge, kept, trimmed) = each(
    (Edge.left, "246.00 638.00 8.00 58.00", "100.00 638.00 4.00 58.00"),
    (:right, "96.00 638.00 8.00 58.00", "246.00 638.00 4.00 58.00"),
    (:top, "96.00 588.00 58.00 8.00", "96.00 688.00 58.00 4.00"),
    (:bottom, "96.00 688.00 58.00 8.00", "96.00 592.00 58.00 4.00"),
  )

  var page = Page(:letter)
  frame.draw_walls(edit page, View.flat(Sheet.solid(grid)), :trimmed(edge))
  expect page.commands().contains("rg {kept} re") and page.commands().contains("rg {trimmed} re")
}
