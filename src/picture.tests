import random
import ./pdf { Paper }
import ./samples

// The plain version, which works out each wall's box by itself.
fn Frame.draw_walls_plainly(self, edit page: Page, view: View, bleed: F64) {
  area = view.area
  for y in area.top..=area.bottom {
    for x in area.left..=area.right {
      if (view.level_walls(y) >> x) & 1 == 1 {
        @draw_wall(edit page, Area { left: x, top: y, right: x + 1, bottom: y }, area, bleed)
      }

      if y < area.bottom and (view.upright_walls(y) >> x) & 1 == 1 {
        @draw_wall(edit page, Area { left: x, top: y, right: x, bottom: y + 1 }, area, bleed)
      }
    }
  }
}

fn Frame.draw_wall(self, edit page: Page, wall: Area, paper: Area, bleed: F64) {
  half = wall_width * @pitch / 2.0
  left = if wall.left == paper.left { half + bleed } else { half }
  top = if wall.top == paper.top { half + bleed } else { half }
  right = if wall.right == paper.right { half + bleed } else { half }
  bottom = if wall.bottom == paper.bottom { half + bleed } else { half }

  top_left = @corner(wall.left, wall.top).moved(-left, -top)
  page.fill_box(top_left, @corner(wall.right, wall.bottom).moved(right, bottom), ink)
}

test "walls are drawn as the plain version draws them" (grid: Grid, paper: Paper, seed: u32) {
  var rng = random.new(seed)
  sheet = samples.random_sheet(grid, rng.between(1, 6), edit rng)
  var view = View.flat(sheet), page = Page(paper), plain = Page(paper)
  for crease in samples.random_folds(grid, rng.below(3), edit rng) {
    view = view.folded(sheet, crease)
  }

  frame = Frame.fit(grid, Point { x: 44.0, y: 88.0 }, 250.0, 215.0)
  bleed = 8.0 * F64(rng.below(2))
  frame.draw_walls(edit page, view, bleed)
  frame.draw_walls_plainly(edit plain, view, bleed)
  expect page.commands() == plain.commands()
}
