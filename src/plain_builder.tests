// The plain version of the builder, which works a square at a time. The fast one has to give the
// same puzzles from the same random numbers.
import random
import ./design { Design }
import ./folding { Crease, Edge, Sight, look }
import ./puzzle { Puzzle }
import ./sheet { Direction, Face, Sheet, Side, Square, max_extent }

// A dead end keeps growing from its tip this often, and otherwise branches somewhere else.
const winding = 0.85

// How many times a crossing is tried before the whole route is given up.
const crossing_tries = 8

// About one in this many squares along a flap's edge gets a false door.
const false_door_spacing = 4

// The route is carved with at most one flap folded each way, so this says which one a square is on.
type Layer = front | side_flap | end_flap

// The higher this is, the farther the route wanders, and the less room each part leaves for the
// next.
type Sprawl = F64 where 0.0 < it <= 1.0

type Marks = [[Bool; max_extent]; max_extent]

// A face is used once it's part of a passage.
type Builder { drawn: Sheet, sheet: Sheet, used: [Marks; 2], square: Square, sprawl: Sprawl }

// A position on the folded sheet, and the step that first reached it.
type Reached { square: Square, from: (Size, Direction)? }

// Lists the faces along an edge of the back where no wall was drawn.
fn door_sites(drawn: Sheet, edge: Edge) -> List<Face> {
  faces = drawn.grid.squares().map(square => Face { side: :back, square })
  faces.filter(
    face => drawn.neighbor(face, edge.outward) is none and not drawn.has_wall(face, edge.outward)
  )
}

// Returns none if the route ran into a corner. Another try may succeed.
pub fn build(design: Design, sprawl: F64, edit rng: random.Rng) -> Puzzle? {
  grid = design.drawn.grid
  start = design.start else Square { x: rng.below(grid.width), y: rng.below(grid.height) }
  var builder = Builder {
    drawn: design.drawn,
    sheet: Sheet.solid(grid),
    used: [[[false; max_extent]; max_extent]; 2],
    square: start,
    sprawl,
  }

  builder.use(Face { side: :front, square: start })
  for folds in plan_crossings(design.creases, edit rng) {
    builder = try builder.with_crossing(folds, edit rng)
  }

  if not builder.carve_to(
    [],
    :front,
    edit rng,
    square => design.goal is none or square == design.goal,
  ) {
    return none
  }

  for crease in design.creases { builder.add_false_doors(crease, edit rng) }
  builder.fill(edit rng)
  Puzzle { sheet: builder.sheet, creases: design.creases, start, goal: builder.square }
}

// Puts the creases in the order that the route uses them. Two that cross may be folded together.
fn plan_crossings(creases: [Crease], edit rng: random.Rng) -> List<List<Crease>> {
  var shuffled = copy creases, crossings = List<List<Crease>>()
  rng.shuffle(edit shuffled)
  while shuffled.pop() is some(crease) {
    if shuffled.last() is some(next)
        and flap_layer(next) != flap_layer(crease)
        and rng.chance(0.5) {
      crossings.push([crease, next])
      _ = shuffled.pop()
    } else {
      crossings.push([crease])
    }
  }

  crossings
}

fn Builder.with_crossing(self, folds: [Crease], edit rng: random.Rng) -> Builder? {
  for _ in 0..crossing_tries {
    var attempt = copy self
    if attempt.carve_crossing(folds, edit rng) { return attempt }
  }

  none
}

// Carves the route on to a square where these folds can be made, over each flap, and back to the
// front.
fn Builder.carve_crossing(edit self, folds: [Crease], edit rng: random.Rng) -> Bool {
  drawn = @drawn
  if not @carve_to(
    [],
    :front,
    edit rng,
    square => look(drawn, folds, square)?.face.side == :front,
  ) {
    return false
  }

  var layers = folds.map(flap_layer)
  rng.shuffle(edit layers)
  layers.push(:front)
  for layer in layers {
    if not @carve_to(folds, layer, edit rng, _ => true) { return false }
  }

  true
}

// Carves the route on to a random square of a layer. Returns false if it can't reach any that
// suits.
fn Builder.carve_to(
  edit self,
  folds: [Crease],
  layer: Layer,
  edit rng: random.Rng,
  suits: fn(Square) -> Bool,
) -> Bool {
  tree = @wander(folds, layer, edit rng)
  var ends = List<Size>()
  for index, reached in tree {
    if layer_at(reached.square, @sight(folds, reached.square)) == layer and suits(reached.square) {
      ends.push(index)
    }
  }

  // The tree lists nearer squares first, for the most part.
  nearest = (F64(ends.size) * @sprawl).ceil().to_int() else panic("sprawl is from 0 to 1")
  var at = rng.choice(ends.first_items(nearest)) else return false
  @square = tree[at].square
  while tree[at].from is some((previous, direction)) {
    @open_wall(folds, tree[previous].square, direction)
    @open_wall(folds, tree[at].square, direction.opposite())
    at = previous
  }

  true
}

// Grows a random tree of the ways that the route could go on, without carving any of them.
fn Builder.wander(self, folds: [Crease], layer: Layer, edit rng: random.Rng) -> List<Reached> {
  var tree: List<Reached> = [Reached { square: @square, from: none }], tips: List<Size> = [0]
  var is_reached: Marks = [[false; max_extent]; max_extent]
  is_reached[@square.y][@square.x] = true
  grow(edit tips, winding * @sprawl, edit rng, (tip, direction) => {
    next = try @sheet.grid.neighbor(tree[tip].square, direction)
    if is_reached[next.y][next.x]
        or not @can_step(folds, layer, tree[tip].square, direction, next) {
      return none
    }

    is_reached[next.y][next.x] = true
    tree.push(Reached { square: next, from: (tip, direction) })
    tree.size - 1
  })

  tree
}

// The route may only step on an unused face, and may only change layers to get to `layer`.
fn Builder.can_step(
  self,
  folds: [Crease],
  layer: Layer,
  from: Square,
  direction: Direction,
  to: Square,
) -> Bool {
  there = look(@drawn, folds, to) else return false
  here = @sight(folds, from)
  if @is_used(there.face) or not puzzle.is_open(here, direction, there) { return false }
  if layer_at(from, here) == layer_at(to, there) { return true }

  layer_at(to, there) == layer
    and not @opens_on_passage(here.face, own_direction(from, here, direction))
    and not @opens_on_passage(there.face, own_direction(to, there, direction.opposite()))
}

// A gap at the edge of a flap also leads to the square that the flap hides. If that's part of
// another passage, the gap would join the two.
fn Builder.opens_on_passage(self, face: Face, direction: Direction) -> Bool {
  @sheet.has_wall(face, direction)
    and @sheet.neighbor(face, direction) is some(hidden)
    and @is_used(hidden)
}

// Removes the wall that shows on one side of a position.
fn Builder.open_wall(edit self, folds: [Crease], square: Square, direction: Direction) {
  sight = @sight(folds, square)
  @carve(sight.face, own_direction(square, sight, direction))
}

// Opens some doors in the flap's edge that lead only to dead ends, so that the real ones don't
// stand out.
fn Builder.add_false_doors(edit self, crease: Crease, edit rng: random.Rng) {
  for face in door_sites(@drawn, crease.edge) {
    if not @is_used(face) and rng.below(false_door_spacing) == 0 {
      @carve(face, crease.edge.outward)
    }
  }
}

fn Builder.fill(edit self, edit rng: random.Rng) {
  for side in Side.all {
    faces = @sheet.grid.squares().map(square => Face { side, square })
    @grow_dead_ends(faces.filter(face => @is_used(face)), edit rng)

    // Drawn walls may shut off a part of the sheet, which gets passages of its own.
    for face in faces {
      if not @is_used(face) {
        @use(face)
        @grow_dead_ends([face], edit rng)
      }
    }
  }
}

fn Builder.grow_dead_ends(edit self, take tips: List<Face>, edit rng: random.Rng) {
  rng.shuffle(edit tips)
  grow(edit tips, winding, edit rng, (tip, direction) => {
    next = try @sheet.neighbor(tip, direction)
    if @is_used(next) or @drawn.has_wall(tip, direction) { return none }
    @carve(tip, direction)
    next
  })
}

// Grows a tree until it can't. `extend` tries to add a branch to a tip, and returns the new tip.
// `stay_chance` is how often it goes on from the newest tip.
fn grow<T: Plain>(
  edit tips: List<T>,
  stay_chance: F64,
  edit rng: random.Rng,
  extend: fn(T, Direction) -> T?,
) {
  var directions = [Direction.up, :right, :down, :left]
  while not tips.is_empty() {
    at = if rng.chance(stay_chance) { tips.size - 1 } else { rng.below(tips.size) }
    rng.shuffle(edit directions)
    var grown: T? = none
    for direction in directions {
      if grown is none { grown = extend(tips[at], direction) }
    }

    if grown is some(tip) { tips.push(tip) } else { _ = tips.swap_remove(at) }
  }
}

fn Builder.carve(edit self, face: Face, direction: Direction) {
  require not @drawn.has_wall(face, direction)

  @sheet.remove_wall(face, direction)
  @use(face)
  if @sheet.neighbor(face, direction) is some(next) { @use(next) }
}

fn Builder.use(edit self, face: Face) { @used[Int(face.side)][face.square.y][face.square.x] = true }

fn Builder.is_used(self, face: Face) -> Bool { @used[Int(face.side)][face.square.y][face.square.x] }

fn Builder.sight(self, folds: [Crease], square: Square) -> Sight {
  look(@drawn, folds, square) else panic("the route stays on the paper")
}

fn flap_layer(crease: Crease) -> Layer {
  if crease.edge.has_upright_creases() { :side_flap } else { :end_flap }
}

// A flap from the side moves its squares across, and one from the top or bottom moves them up or
// down.
fn layer_at(square: Square, sight: Sight) -> Layer {
  if sight.face.square.x != square.x {
    :side_flap
  } else if sight.face.square.y != square.y {
    :end_flap
  } else {
    :front
  }
}

// Turns a direction on the table into one on the face that shows there.
fn own_direction(square: Square, sight: Sight, direction: Direction) -> Direction {
  mirrored_on: Layer = if direction is :left | :right { :side_flap } else { :end_flap }
  if layer_at(square, sight) == mirrored_on { direction.opposite() } else { direction }
}
