// Guesses where each try will leave the dice, in less than half of the try's time, so that the next
// try can start on another core without waiting for it.
//
// A tree takes one step to add each spot and one to drop it, whatever its shape. So a flood says
// how many steps it takes, and their draws can be skipped. Only the part of it that leads to the
// chosen end has to be grown, and no dead ends do.
//
// The guess is now and then wrong, since the forecast is inexact and the dice may reject a draw.
import ./builder { Luck, Site, Sprawl, nearest, stay_limit_for }
import ./canvas { Canvas }
import ./dice { Dice }
import ./flood { Flood }
import ./forecast { Bookmark, Forecast, scale }
import ./sheet { Side, max_extent }
import ./tree { Spot, Tree, shuffle_of }

pub type Scout { forecast: Forecast }

Scout is Luck {
  fn pick(edit self, count: Int) -> Int { @forecast.below(count) }

  fn pick_end(edit self, edit tree: Tree, root: Spot, sprawl: Sprawl) -> Spot? {
    var flood = Flood(tree)
    flood.pour(root / max_extent, u32(1) << (root % max_extent))
    flood.spread()
    (spots, end_count) = flood.counts()

    first_draw = @forecast.position
    stay_limit = guessed_limit(sprawl)
    @forecast.skip_steps(2 * spots - 1, stay_limit)
    if end_count == 0 { return none }

    chosen = @forecast.below(nearest(end_count, sprawl))
    @grow_to_end(edit tree, root, chosen, first_draw, stay_limit)
    tree.end(chosen)
  }
}

// A scout is too large to move around, so it lives in a box. Call `restart` before anything else.
pub fn Scout.boxed() -> Box<Scout> { Box.of(Scout { forecast: Forecast.empty() }) }

pub fn Scout.restart(edit self, dice: Dice) { @forecast.restart(dice) }

// Goes past one call of `Site.build`, and returns where that probably leaves the dice.
pub fn Scout.pass_try(edit self, site: Site, sprawl: Sprawl) -> Bookmark {
  var tree = Tree()
  if site.carve_route_with_false_doors(sprawl, edit tree, edit self) is some(route) {
    for side in Side.all { @pass_dead_ends(site, route.canvas, side, edit tree) }
  }

  @forecast.bookmark()
}

fn guessed_limit(sprawl: Sprawl) -> u32 { u32(stay_limit_for(sprawl) >> 32) }

simd fn Scout.grow_to_end(
  self,
  edit tree: Tree,
  root: Spot,
  chosen: Int,
  first_draw: Size,
  stay_limit: u32,
) {
  var growth = tree.plant([u16(root)]), position = first_draw
  while growth.end_count <= chosen {
    draws = @forecast.step_at(position)
    moves_on = draws[0] >= stay_limit
    picked = scale(draws[1], growth.tip_count)
    rest = draws[1 + Int(moves_on)..]
    shuffle = shuffle_of(scale(rest[0], 4), scale(rest[1], 3), scale(rest[2], 2))
    tree.step(edit growth, if moves_on { picked } else { growth.tip_count - 1 }, shuffle)
    position += 4 + Int(moves_on)
  }
}

simd fn Scout.pass_dead_ends(edit self, site: Site, canvas: Canvas, side: Side, edit tree: Tree) {
  grid = site.grid()
  site.offer_side(canvas, side, edit tree)
  var flood = Flood(tree)
  for y in 0..grid.height { flood.pour(y, canvas.used_in_row(side, y)) }
  (shuffled, _) = flood.counts()
  flood.spread()

  // Each part that's shut off has a root of its own, which no step has to add.
  var roots = shuffled
  for y in 0..grid.height {
    loop {
      dry = (~flood.wet_in_row(y)).trailing_zeros()
      if dry >= grid.width { break }
      flood.pour(y, u32(1) << dry)
      flood.spread()
      roots += 1
    }
  }

  @forecast.skip(max(shuffled - 1, 0))
  @forecast.skip_steps(2 * grid.width * grid.height - roots, guessed_limit(1.0))
}
