// The second search, which makes a maze to the difficulty that a design asks for.
//
// It carves a route with the right number of folds, and adds detours if that's too short. It only
// fills the sheet around a route that fits by itself, since more passages can only make it easier.
//
// A maze's number has to make the same maze on any machine, so this counts its work and never reads
// the clock. A change to its draws or its costs would change the mazes that numbers make.
import ./builder { Luck, Route, Site, Sprawl }
import ./contest { Effort, Finalist, judge }
import ./design { Design }
import ./detour { add_detours }
import ./dice { Dice }
import ./difficulty { MoveRange }
import ./puzzle { Puzzle }
import ./search { Search, most_foldings }
import ./tree { Spot, Tree }

// Dead ends may line up a shortcut by chance, so a route that fits is filled up to this many times.
const fill_tries = 8

// After this fraction of the work, it settles for the first maze that fits.
const early_share = 10

// If the folds are left open, a late try may make up to this many more than one for each crease.
const max_spare_folds = 3

// The dice, and the work that's been done with them, in units of about a nanosecond.
type Meter { dice: Dice, tree_cost: Int, search_cost: Int, detour_cost: Int, work: Int = 0 }

Meter is Luck {
  fn pick(edit self, count: Int) -> Int { @dice.below(count) }

  fn pick_end(edit self, edit tree: Tree, root: Spot, sprawl: Sprawl) -> Spot? {
    @work += @tree_cost
    @dice.pick_end(edit tree, root, sprawl)
  }
}

fn Meter.new(design: Design, seed: u64) -> Meter {
  squares = design.drawn.grid.width * design.drawn.grid.height
  Meter {
    dice: Dice(seed),
    tree_cost: 300 + 6 * squares,
    search_cost: (most_foldings(design.creases.size) + 2) * (1500 + 2 * squares),
    detour_cost: 400 * squares,
  }
}

// Returns the most puzzling of the mazes that it finds to fit, if there are any.
pub fn find(design: Design, seed: u64, effort: Effort) -> Puzzle? {
  site = Site(design)
  var meter = Meter(design, seed), tree = Tree(), finalists = List<Box<Finalist>>()
  while finalists.size < effort.finalists and meter.work < effort.work {
    is_late = meter.work >= effort.work / early_share
    if is_late and not finalists.is_empty() { break }

    // Drawn walls may only leave routes that fold a flap again, even if no folds were asked for.
    fold_count = design.difficulty.folds
      else (design.creases.size + if is_late { meter.pick(max_spare_folds + 1) } else { 0 })
    route = fitting_route(site, design, fold_count, edit tree, edit meter) else continue
    if fitting_fill(site, design, route, edit tree, edit meter) is some(found) {
      finalists.push(found)
    }
  }

  finalists.max_by(finalist => (finalist.forks, finalist.length))?.puzzle
}

fn fitting_route(
  site: Site,
  design: Design,
  fold_count: Int,
  edit tree: Tree,
  edit meter: Meter,
) -> Route? {
  sprawl = any_sprawl(edit meter.dice)
  var route = try site.carve_route(fold_count, sprawl, edit tree, edit meter)
  if design.difficulty.moves is some(range)
      and not stretch(edit route, site, design, range, edit meter) {
    return none
  }

  meter.work += meter.search_cost
  _ = try judge(site.bare_puzzle(route), design.difficulty)
  route
}

// Adds just enough detours to bring a route into the range. Returns false if that can't be done.
fn stretch(
  edit route: Route,
  site: Site,
  design: Design,
  range: MoveRange,
  edit meter: Meter,
) -> Bool {
  meter.work += meter.search_cost
  bare = site.bare_puzzle(route)
  solution = Search(bare).shortest_route() else return false

  // A detour adds two moves.
  count = max(range.low - solution.size, 0).ceil_div(2)
  if solution.size + 2 * count > range.high { return false }
  if count == 0 { return true }

  meter.work += meter.detour_cost
  add_detours(edit route.canvas, count, bare, solution, design.drawn, edit meter.dice)
}

// There's no telling what will fit, so every scale is as likely, from a route that wanders over the
// whole sheet to one that always takes the nearest way.
fn any_sprawl(edit dice: Dice) -> Sprawl {
  scale = 1 << dice.below(13)
  1.0 / F64(1 + dice.below(scale))
}

fn fitting_fill(
  site: Site,
  design: Design,
  route: Route,
  edit tree: Tree,
  edit meter: Meter,
) -> Box<Finalist>? {
  for _ in 0..fill_tries {
    var with_doors = copy route
    site.add_false_doors(edit with_doors, edit meter)
    meter.work += 4 * meter.tree_cost + 2 * meter.search_cost
    puzzle = site.fill_around(with_doors, edit tree, edit meter.dice)
    if judge(puzzle, design.difficulty) is some(found) { return found }
  }

  none
}
