import random
import ./builder { Site }
import ./samples
import ./search { Search }
import ./tree { Tree }

test "each detour makes the solution two moves longer, and keeps the drawn walls" (seed: u32) {
  var rng = random.new(seed), dice = Dice(seed), tree = Tree()
  var design = samples.random_design(10, edit rng)
  design.creases = [design.creases[0]]
  site = Site(design)
  for _ in 0..10 {
    var route = site.carve_route(rng.between(1, 3), 0.05, edit tree, edit dice) else continue
    bare = site.bare_puzzle(route)
    solution = Search(bare).shortest_route() else panic("the route is a solution")
    count = rng.below(12)
    if not add_detours(edit route.canvas, count, bare, solution, design.drawn, edit dice) {
      continue
    }

    longer = site.bare_puzzle(route)
    expect Search(longer).shortest_route()?.size == solution.size + 2 * count
    expect samples.keeps_walls(longer.sheet, design.drawn) and longer.sheet.has_whole_walls()
  }
}

test "a route that fills its flap has no room for a detour" {
  bridge = samples.bridge()
  var canvas = Canvas(), dice = Dice(1)
  expect not add_detours(edit canvas, 1, bridge, samples.bridge_solution, bridge.sheet, edit dice)
}
