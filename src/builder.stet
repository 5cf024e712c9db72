// Carves a puzzle out of a sheet that has every wall.
//
// It first carves a route that crosses each crease's flap, and then grows dead ends from the route
// until they fill the sheet. A dead end never joins two passages, so the stretches of the route on
// the front stay apart, and only the flaps connect them. Folds can still line up a shortcut by
// chance, so a puzzle from here is only a candidate.
//
// A maze's number has to make the same maze in every version, so the order of the draws is fixed.
import masks
import ./canvas { Canvas }
import ./design { Design }
import ./dice { Dice, limit_for }
import ./folding { Area, Crease, Edge }
import ./layout { FaceId, Layer, Layout, Plane, flap_layer, layer_unit }
import ./puzzle { Puzzle }
import ./sheet { Face, Grid, Rows, Sheet, Side, Square, max_extent }
import ./tree { Spot, Tree, spot_count, spot_of, square_at }

// A dead end keeps growing from its tip this often, and otherwise branches somewhere else.
const winding = 0.85

// How many times a crossing is tried before the whole route is given up.
const crossing_tries = 8

// About one in this many squares along a flap's edge gets a false door.
const false_door_spacing = 4

// A plane has this where a part of the route may not end.
const no_end = u8(Int(Layer.nowhere)) * layer_unit

// The higher this is, the farther the route wanders, and the less room each part leaves for the
// next.
pub type Sprawl = F64 where 0.0 < it <= 1.0

// A design, with all that its tries have in common.
pub type Site {
  design: Design,
  flat: Layout,
  // The back as if it were the front, which gives the steps that its drawn walls leave open.
  back: Layout,
  crossings: List<Crossing>,
  // The route may finish wherever this has the front layer.
  finishes: Plane,
  // The faces where each crease's flap may have a door.
  doors: List<List<FaceId>>,
}

// One fold, or two that cross, for the route to go over.
type Crossing { folds: List<Crease>, layout: Layout }

// A route so far, which has come to `spot`.
pub type Route { pub canvas: Canvas, start: Spot, spot: Spot }

// What makes a route's random choices. That's the dice, or else a scout's guess at them.
pub trait Luck {
  // Returns a number from 0 to `count - 1`.
  pick(edit self, count: Int) -> Int

  // Grows a tree at least as far as a random end, and returns that, if it has any.
  pick_end(edit self, edit tree: Tree, root: Spot, sprawl: Sprawl) -> Spot?
}

pub Dice is Luck {
  fn pick(edit self, count: Int) -> Int { @below(count) }

  fn pick_end(edit self, edit tree: Tree, root: Spot, sprawl: Sprawl) -> Spot? {
    end_count = tree.grow(tree.plant([u16(root)]), stay_limit_for(sprawl), edit self)
    if end_count == 0 { return none }
    tree.end(@below(nearest(end_count, sprawl)))
  }
}

pub fn stay_limit_for(sprawl: Sprawl) -> u64 { limit_for(winding * sprawl) }

// Returns how many ends to choose among. A tree lists nearer squares first, for the most part.
pub fn nearest(end_count: Int, sprawl: Sprawl) -> Int {
  (F64(end_count) * sprawl).ceil().to_int() else panic("sprawl is from 0 to 1")
}

// Returns an edge that has a crease, but whose back is drawn as one long wall. `build` could never
// carve a door there, and a full border is a natural thing to draw.
pub fn sealed_edge(design: Design) -> Edge? {
  edges = design.creases.map(crease => crease.edge)
  edges.first_where(edge => door_sites(design.drawn, edge).is_empty())
}

// Lists the faces along an edge of the back where no wall was drawn.
fn door_sites(drawn: Sheet, edge: Edge) -> List<FaceId> {
  whole = Area.of_grid(drawn.grid)
  strip = match edge {
    :left => Area { ..whole, right: 1 }
    :right => Area { ..whole, left: whole.right - 1 }
    :top => Area { ..whole, bottom: 1 }
    :bottom => Area { ..whole, top: whole.bottom - 1 }
  }

  var sites = List<FaceId>()
  for y in strip.top..strip.bottom {
    for x in strip.left..strip.right {
      square = Square { x, y }
      if not drawn.has_wall(Face { side: :back, square }, edge.outward) {
        sites.push(u16(spot_count + spot_of(square)))
      }
    }
  }

  sites
}

pub fn Site.new(design: Design) -> Site {
  drawn = design.drawn
  var crossings = List<Crossing>()
  for first in design.creases {
    crossings.push(Crossing { folds: [first], layout: Layout(drawn, [first]) })
    for second in design.creases {
      if flap_layer(second) == flap_layer(first) { continue }
      crossings.push(Crossing { folds: [first, second], layout: Layout(drawn, [first, second]) })
    }
  }

  flat = Layout(drawn, [])
  var finishes = flat.plane
  if design.goal is some(goal) {
    finishes.fill(no_end)
    finishes[spot_of(goal)] = flat.plane[spot_of(goal)]
  }

  Site {
    design,
    flat,
    back: Layout(Sheet.of_rows(drawn.grid, drawn.back, drawn.front), []),
    crossings,
    finishes,
    doors: design.creases.map(crease => door_sites(drawn, crease.edge)),
  }
}

// Returns none if the route ran into a corner. Another try may succeed. The tree is only scratch
// space, which may be used again for the same site.
pub fn Site.build(self, sprawl: Sprawl, edit tree: Tree, edit dice: Dice) -> Puzzle? {
  route = try @carve_route_with_false_doors(sprawl, edit tree, edit dice)
  @fill_around(route, edit tree, edit dice)
}

// Grows dead ends from a route until they fill both sides.
pub fn Site.fill_around(self, route: Route, edit tree: Tree, edit dice: Dice) -> Puzzle {
  front = @fill(route.canvas, :front, edit tree, edit dice)
  back = @fill(route.canvas, :back, edit tree, edit dice)
  @puzzle_of(route, Sheet.of_rows(@flat.grid, front, back))
}

// Returns the puzzle that has no passage but the route.
pub fn Site.bare_puzzle(self, route: Route) -> Puzzle {
  @puzzle_of(route, route.canvas.sheet(@flat.grid))
}

fn Site.puzzle_of(self, route: Route, sheet: Sheet) -> Puzzle {
  if not sheet.has_walls_of(@design.drawn) { panic("a drawn wall was carved through") }
  Puzzle {
    sheet,
    creases: @design.creases,
    start: square_at(route.start),
    goal: square_at(route.spot),
  }
}

// Carves all that comes before the dead ends.
pub fn Site.carve_route_with_false_doors(
  self,
  sprawl: Sprawl,
  edit tree: Tree,
  edit luck: any Luck,
) -> Route? {
  var route = try @carve_route(@design.creases.size, sprawl, edit tree, edit luck)
  @add_false_doors(edit route, edit luck)
  route
}

// Carves a route with no false doors. It folds every crease, and some again to make `fold_count`.
pub fn Site.carve_route(
  self,
  fold_count: Int,
  sprawl: Sprawl,
  edit tree: Tree,
  edit luck: any Luck,
) -> Route? {
  grid = @flat.grid
  start = spot_of(@design.start else Square { x: luck.pick(grid.width), y: luck.pick(grid.height) })
  var route = Route { canvas: Canvas(), start, spot: start }
  route.canvas.use(u16(start))

  plan = @plan_crossings(fold_count, edit luck)
  for at, index in plan {
    crossing = @crossings[index]
    refolded = crossing.folds.filter(
      crease => plan[at + 1..].any(later => @crossings[later].folds.has(crease))
    )
    if not route.cross(@flat, crossing, refolded, sprawl, edit tree, edit luck) { return none }
  }

  if not route.carve_to(@flat, :front, @finishes, sprawl, edit tree, edit luck) { return none }
  route
}

// False doors lead only to dead ends, so that the real ones don't stand out.
pub fn Site.add_false_doors(self, edit route: Route, edit luck: any Luck) {
  for index, crease in @design.creases {
    for face in @doors[index] {
      if not route.canvas.is_used(face) and luck.pick(false_door_spacing) == 0 {
        route.canvas.carve(@flat.grid, face, crease.edge.outward)
      }
    }
  }
}

// Puts the creases in the order that the route uses them. Two that cross may be folded together.
fn Site.plan_crossings(self, fold_count: Int, edit luck: any Luck) -> List<Size> {
  var creases: List<Crease> = copy @design.creases, plan = List<Size>()
  while creases.size < fold_count {
    creases.push(@design.creases[luck.pick(@design.creases.size)])
  }

  shuffle(edit creases, edit luck)
  while creases.pop() is some(crease) {
    var folds: List<Crease> = [crease]
    if creases.last() is some(next)
        and flap_layer(next) != flap_layer(crease)
        and luck.pick(2) == 0 {
      folds.push(next)
      _ = creases.pop()
    }

    plan.push(
      @crossings.find_where(crossing => crossing.folds == folds)
        else panic("every crossing is laid out")
    )
  }

  plan
}

inline fn shuffle<T>(edit items: [T], edit luck: any Luck) {
  for index in reverse 1..items.size { items.swap(index, luck.pick(index + 1)) }
}

// After the crossing, the route passes under each flap that it will fold again. A player could
// otherwise leave that one folded.
fn Route.cross(
  edit self,
  flat: Layout,
  crossing: Crossing,
  refolded: [Crease],
  sprawl: Sprawl,
  edit tree: Tree,
  edit luck: any Luck,
) -> Bool {
  before = copy self
  for _ in 0..crossing_tries {
    if @try_to_cross(flat, crossing, sprawl, edit tree, edit luck)
        and refolded.all(crease => @pass_under(flat, crease, sprawl, edit tree, edit luck)) {
      return true
    }

    self = before
  }

  false
}

// Carves the route on to a square where these folds can be made, over each flap, and back to the
// front.
fn Route.try_to_cross(
  edit self,
  flat: Layout,
  crossing: Crossing,
  sprawl: Sprawl,
  edit tree: Tree,
  edit luck: any Luck,
) -> Bool {
  folded = crossing.layout
  if not @carve_to(flat, :front, folded.plane, sprawl, edit tree, edit luck) { return false }

  var layers = crossing.folds.map(flap_layer)
  shuffle(edit layers, edit luck)
  layers.push(:front)
  for layer in layers {
    if not @carve_to(folded, layer, folded.plane, sprawl, edit tree, edit luck) { return false }
  }

  true
}

// Carves the route on to a square that the crease's flap would lift or cover.
fn Route.pass_under(
  edit self,
  flat: Layout,
  crease: Crease,
  sprawl: Sprawl,
  edit tree: Tree,
  edit luck: any Luck,
) -> Bool {
  clear = Area.of_grid(flat.grid).clear_of(crease)

  // The gap by which the route left the flap leads under it too, which saves room along its edge.
  if flat.grid.neighbor(square_at(@spot), crease.edge.outward) is some(under)
      and not clear.has(under)
      and @canvas.is_only_open(u16(spot_of(under)), crease.edge.outward.opposite()) {
    @spot = spot_of(under)
    return true
  }

  var ends = flat.plane
  for y in clear.top..clear.bottom { ends[y * max_extent..][clear.left..clear.right].fill(no_end) }

  @carve_to(flat, :front, ends, sprawl, edit tree, edit luck)
}

// Carves the route on to a random spot at which `ends` has this layer. Returns false if it can't
// reach any.
fn Route.carve_to(
  edit self,
  laid: Layout,
  layer: Layer,
  ends: Plane,
  sprawl: Sprawl,
  edit tree: Tree,
  edit luck: any Luck,
) -> Bool {
  @canvas.offer(edit tree, laid, layer, ends)
  @spot = luck.pick_end(edit tree, @spot, sprawl) else return false
  @canvas.carve_path(tree, laid, @spot)
  true
}

// Tells a tree where dead ends may grow on one side.
pub fn Site.offer_side(self, canvas: Canvas, side: Side, edit tree: Tree) {
  canvas.offer_side(
    edit tree,
    @flat.grid,
    side,
    if side is :front { @flat.plane } else { @back.plane },
  )
}

pub fn Site.grid(self) -> Grid { @flat.grid }

// Grows dead ends until they fill one side, and returns its walls.
simd fn Site.fill(self, canvas: Canvas, side: Side, edit tree: Tree, edit dice: Dice) -> Rows {
  grid = @flat.grid
  var tips = [u16(0); spot_count], tip_count = 0
  for y in 0..grid.height {
    var pending = u64(canvas.used_in_row(side, y))
    while pending != 0 {
      tips[tip_count] = u16(y * max_extent + masks.first_set_bit(pending))
      tip_count += 1
      pending = masks.clear_first_set_bit(pending)
    }
  }

  stay_limit = stay_limit_for(1.0)
  shuffle(edit tips[..tip_count], edit dice)
  @offer_side(canvas, side, edit tree)
  _ = tree.grow(tree.plant(tips[..tip_count]), stay_limit, edit dice)

  // Drawn walls may shut off a part of the sheet, which gets passages of its own.
  for y in 0..grid.height {
    first = y * max_extent
    is_unreached = masks.bitmask_x32(x => tree.arrival(first + x) == 0)
    var pending = u64(is_unreached & ~canvas.used_in_row(side, y)) & ((u64(1) << grid.width) - 1)
    while pending != 0 {
      spot = first + masks.first_set_bit(pending)
      if tree.arrival(spot) == 0 {
        _ = tree.grow(tree.plant([u16(spot)]), stay_limit, edit dice)
      }

      pending = masks.clear_first_set_bit(pending)
    }
  }

  canvas.walls_left(tree, grid, side)
}
