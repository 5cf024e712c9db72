// What a folded sheet shows, worked out one square at a time. This is the plain version, which
// defines folding for the rest of the program.
//
// A fold lifts the flap between a crease and its edge, and lays it over the front. The rest of the
// sheet stays where it is, so a position means the same place on the table however it's folded.
// Nothing ever goes under the sheet, so a flap shows the back, even if it carries earlier flaps.
import ./sheet { Coordinate, Direction, Extent, Face, Grid, Sheet, Square, Walls, max_extent }

pub table Edge | outward: Direction {
  left         | :left
  right        | :right
  top          | :up
  bottom       | :down
}

// A grid line. Line n runs just before column n or row n.
pub type Line = Int where 0 <= it <= max_extent

pub data Crease { edge: Edge, line: Line }

// The part of the table that the paper covers.
pub data Area { left: Line, top: Line, right: Line, bottom: Line }

// What shows at a position: a face of the sheet, and its walls as they look from above.
pub data Sight { face: Face, walls: Walls }

pub fn Edge.has_upright_creases(self) -> Bool { self is :left | :right }

// Returns the number of squares from this edge to the opposite one.
pub fn Edge.span(self, grid: Grid) -> Extent {
  if @has_upright_creases() { grid.width } else { grid.height }
}

// Returns the crease that's `depth` squares in from an edge, if its flap would leave some of the
// front showing. With a deeper one, there would be nowhere to stand.
pub fn Crease.at_depth(grid: Grid, edge: Edge, depth: Int) -> Crease? {
  claim (result is not none) == (0 < 2 * depth < edge.span(grid))
  claim if result is some(crease) { crease.edge == edge and Area.of_grid(grid).can_fold(crease) }
  claim if result is some(crease) { min(crease.line, edge.span(grid) - crease.line) == depth }

  span = edge.span(grid)
  if depth < 1 or depth >= span - depth { return none }
  Crease { edge, line: if edge is :left | :top { depth } else { span - depth } }
}

// Returns where the crease is on the back of the sheet, once that's turned like a page.
pub fn Crease.turned_over(self, grid: Grid) -> Crease {
  match @edge {
    :left => Crease { edge: :right, line: grid.width - @line }
    :right => Crease { edge: :left, line: grid.width - @line }
    :top | :bottom => self
  }
}

// Returns where the crease is on the back of the sheet, once that's tipped over, top to bottom.
pub fn Crease.tipped_over(self, grid: Grid) -> Crease {
  match @edge {
    :top => Crease { edge: :bottom, line: grid.height - @line }
    :bottom => Crease { edge: :top, line: grid.height - @line }
    :left | :right => self
  }
}

pub fn Area.of_grid(grid: Grid) -> Area {
  Area { left: 0, top: 0, right: grid.width, bottom: grid.height }
}

pub fn Area.has(self, square: Square) -> Bool {
  @left <= square.x < @right and @top <= square.y < @bottom
}

pub fn Area.overlap(self, other: Area) -> Area? {
  both = Area {
    left: max(@left, other.left),
    top: max(@top, other.top),
    right: min(@right, other.right),
    bottom: min(@bottom, other.bottom),
  }

  if both.left < both.right and both.top < both.bottom { both } else { none }
}

// Says whether the crease runs across this area, or along its edge.
pub fn Area.has_line_of(self, crease: Crease) -> Bool {
  if crease.edge.has_upright_creases() {
    @left <= crease.line <= @right
  } else {
    @top <= crease.line <= @bottom
  }
}

// Says whether the crease crosses the paper, with a flap that's narrower than what it lands on.
pub fn Area.can_fold(self, crease: Crease) -> Bool {
  line = crease.line
  match crease.edge {
    :left => 0 < line - @left < @right - line
    :right => 0 < @right - line < line - @left
    :top => 0 < line - @top < @bottom - line
    :bottom => 0 < @bottom - line < line - @top
  }
}

pub fn Area.folded(self, crease: Crease) -> Area {
  match crease.edge {
    :left => Area { ..self, left: crease.line }
    :right => Area { ..self, right: crease.line }
    :top => Area { ..self, top: crease.line }
    :bottom => Area { ..self, bottom: crease.line }
  }
}

// Returns the part of this area that the crease's flap lands on.
pub fn Area.covered_by(self, crease: Crease) -> Area {
  require @can_fold(crease)
  claim every square: Square {
    result.has(square) == (@folded(crease).has(square) and @across(crease, square) is not none)
  }

  line = crease.line
  match crease.edge {
    :left => Area { ..self, left: line, right: 2 * line - @left }
    :right => Area { ..self, left: 2 * line - @right, right: line }
    :top => Area { ..self, top: line, bottom: 2 * line - @top }
    :bottom => Area { ..self, top: 2 * line - @bottom, bottom: line }
  }
}

// Returns the part of this area that the crease's flap neither lifts nor covers.
pub fn Area.clear_of(self, crease: Crease) -> Area {
  require @can_fold(crease)

  covered = @covered_by(crease)
  match crease.edge {
    :left => Area { ..self, left: covered.right }
    :right => Area { ..self, right: covered.left }
    :top => Area { ..self, top: covered.bottom }
    :bottom => Area { ..self, bottom: covered.top }
  }
}

// Returns the square of this area that's as far from the crease on its other side, if there is one.
pub fn Area.across(self, crease: Crease, square: Square) -> Square? {
  is_upright = crease.edge.has_upright_creases()
  x = if is_upright { 2 * crease.line - 1 - square.x } else { square.x }
  y = if is_upright { square.y } else { 2 * crease.line - 1 - square.y }
  if @left <= x < @right and @top <= y < @bottom { Square { x, y } } else { none }
}

// Returns the way that a direction on a flap points once the flap is folded, or the reverse.
pub fn Crease.mirror(self, direction: Direction) -> Direction {
  is_sideways = direction is :left | :right
  if is_sideways == @edge.has_upright_creases() { direction.opposite() } else { direction }
}

pub fn Crease.mirror_walls(self, walls: Walls) -> Walls {
  claim every direction: Direction {
    (result & @mirror(direction).bit != 0) == (walls & direction.bit != 0)
  }

  @mirror_wall(walls, :up)
    | @mirror_wall(walls, :right)
    | @mirror_wall(walls, :down)
    | @mirror_wall(walls, :left)
}

fn Crease.mirror_wall(self, walls: Walls, direction: Direction) -> Walls {
  if walls & direction.bit != 0 { @mirror(direction).bit } else { 0 }
}

// Returns the area that's left after these folds.
pub fn area_after(grid: Grid, folds: [Crease]) -> Area {
  claim result == area_left(grid, folds)

  var area = Area.of_grid(grid)
  for crease in folds { area = area.folded(crease) }

  area
}

// Returns what shows at a position after these folds, or none if there's no paper there.
pub fn look(sheet: Sheet, folds: [Crease], square: Square) -> Sight? {
  claim result == sight_at(sheet, folds, square)

  var area = Area.of_grid(sheet.grid), sight = front_sight(sheet, square)
  for done, crease in folds {
    invariant area == area_left(sheet.grid, folds[..done])
    invariant sight == top_layer(sheet, folds[..done], square)

    if area.across(crease, square) is some(lifted) { sight = flap_sight(sheet, crease, lifted) }
    area = area.folded(crease)
  }

  if area.has(square) { sight } else { none }
}

fn front_sight(sheet: Sheet, square: Square) -> Sight {
  face = Face { side: :front, square }
  Sight { face, walls: sheet.walls(face) }
}

pub fn flap_sight(sheet: Sheet, crease: Crease, lifted: Square) -> Sight {
  face = Face { side: :back, square: lifted }
  Sight { face, walls: crease.mirror_walls(sheet.walls(face)) }
}

// These say the same as `area_after` and `look`, by the last fold, which is the form that proofs
// use.
pub spec fn area_left(grid: Grid, folds: [Crease]) -> Area {
  last = folds.last() else return Area.of_grid(grid)
  area_left(grid, folds[..folds.size - 1]).folded(last)
}

pub spec fn sight_at(sheet: Sheet, folds: [Crease], square: Square) -> Sight? {
  if area_left(sheet.grid, folds).has(square) { top_layer(sheet, folds, square) } else { none }
}

pub spec fn top_layer(sheet: Sheet, folds: [Crease], square: Square) -> Sight {
  last = folds.last() else return front_sight(sheet, square)
  earlier = folds[..folds.size - 1]
  if area_left(sheet.grid, earlier).across(last, square) is some(lifted) {
    flap_sight(sheet, last, lifted)
  } else {
    top_layer(sheet, earlier, square)
  }
}

// Each of these folds can be made on top of those before it.
pub spec fn can_fold_all(grid: Grid, folds: [Crease]) -> Bool {
  last = folds.last() else return true
  earlier = folds[..folds.size - 1]
  can_fold_all(grid, earlier) and area_left(grid, earlier).can_fold(last)
}

// A face of the back only shows once its square has been lifted off the table.
pub proof fn flaps_were_lifted(sheet: Sheet, folds: [Crease], square: Square) {
  require can_fold_all(sheet.grid, folds), area_left(sheet.grid, folds).has(square)
  claim if top_layer(sheet, folds, square).face.side is :back {
    not area_left(sheet.grid, folds).has(top_layer(sheet, folds, square).face.square)
  } else {
    top_layer(sheet, folds, square).face.square == square
  }

  if folds.size > 0 { flaps_were_lifted(sheet, folds[..folds.size - 1], square) }
}

// So a square that shows the same face before and after a fold is clear of its flap.
pub proof fn same_face_is_clear(sheet: Sheet, folds: [Crease], square: Square) {
  require folds.size > 0, can_fold_all(sheet.grid, folds)
  require sight_at(sheet, folds, square) is some(now)
    and sight_at(sheet, folds[..folds.size - 1], square) is some(before)
    and now.face == before.face
  claim area_left(sheet.grid, folds[..folds.size - 1]).clear_of(folds[folds.size - 1]).has(square)

  flaps_were_lifted(sheet, folds[..folds.size - 1], square)
}

// The square is on the sheet, and none of these folds lifts it or lays a flap on it. That is, it
// lies beyond each crease by at least the width of its flap.
pub spec fn is_untouched(grid: Grid, folds: [Crease], square: Square) -> Bool {
  last = folds.last() else return grid.has(square)
  earlier = folds[..folds.size - 1]
  area = area_left(grid, earlier)
  is_untouched(grid, earlier, square) and match last.edge {
    :left => square.x - last.line >= last.line - area.left
    :right => last.line - square.x > area.right - last.line
    :top => square.y - last.line >= last.line - area.top
    :bottom => last.line - square.y > area.bottom - last.line
  }
}

pub proof fn front_shows_if_untouched(sheet: Sheet, folds: [Crease], square: Square) {
  require can_fold_all(sheet.grid, folds)
  claim is_untouched(sheet.grid, folds, square)
    == (sight_at(sheet, folds, square)?.face.side == :front)

  if folds.size > 0 {
    front_shows_if_untouched(sheet, folds[..folds.size - 1], square)
  }
}

// Walls make no difference to which face shows, and a wall that's added to a face hides no other.
pub proof fn more_walls_show(bare: Sheet, walled: Sheet, folds: [Crease], square: Square) {
  require walled.grid == bare.grid, walled.keeps_walls_of(bare)
  claim top_layer(walled, folds, square).face == top_layer(bare, folds, square).face
  claim every direction: Direction {
    if top_layer(bare, folds, square).walls & direction.bit != 0 {
      top_layer(walled, folds, square).walls & direction.bit != 0
    }
  }

  if folds.last() is some(last) {
    earlier = folds[..folds.size - 1]
    more_walls_show(bare, walled, earlier, square)
    if area_left(bare.grid, earlier).across(last, square) is some(lifted) {
      prove every direction: Direction {
        if bare.has_wall(Face { side: :back, square: lifted }, last.mirror(direction)) {
          walled.has_wall(Face { side: :back, square: lifted }, last.mirror(direction))
        }
      }
    }
  } else {
    prove every direction: Direction {
      if bare.has_wall(Face { side: :front, square }, direction) {
        walled.has_wall(Face { side: :front, square }, direction)
      }
    }
  }
}
