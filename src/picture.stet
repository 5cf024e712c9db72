// Draws the parts of a maze on a page.
import ./folding { Area, Crease, Edge, Line }
import ./pdf { Brush, Color, Font, Page, Pen, Point, Span }
import ./sheet { Grid, Square, max_extent }
import ./view { View }

pub const ink = Color { red: 0.1, green: 0.1, blue: 0.16 }
pub const flap_tint = Color { red: 1.0, green: 0.94, blue: 0.72 }
pub const white = Color { red: 1.0, green: 1.0, blue: 1.0 }
const start_color = Color { red: 0.1, green: 0.55, blue: 0.25 }
const goal_color = Color { red: 0.85, green: 0.2, blue: 0.2 }

// A maze's creases are lettered in order. The letters tell them apart on a printer without color.
pub table Label | letter: Str | color: Color {
  a             | "A"         | Color { red: 0.1, green: 0.42, blue: 0.9 }
  b             | "B"         | Color { red: 0.9, green: 0.45, blue: 0.0 }
  c             | "C"         | Color { red: 0.62, green: 0.25, blue: 0.8 }
  d             | "D"         | Color { red: 0.0, green: 0.6, blue: 0.62 }
}

// A wall's thickness, in squares. It's thick enough to show when a flap's edge hides half of it.
const wall_width = 0.16

// Along one level grid line, wall 2x is the level one in column x, and wall 2x + 1 is the upright
// one that hangs from corner x.
const wall_count = 2 * max_extent + 2

// A badge's letter is this many times its radius.
const letter_scale = 1.5

// A smaller letter is hard to read. These are in points.
const min_letter_size = 6.0
const enlarged_radius = 4.4

// How far an enlarged letter's center is from the paper. That keeps two apart at a corner of the
// paper, and takes less than half of the gap between two pictures.
const enlarged_offset = 6.4

// Where a grid is on a page. `pitch` is the size of a square.
pub data Frame { grid: Grid, origin: Point, pitch: F64 }

// How the walls end where they touch an edge of the paper.
pub type Border =
  | centered            // They overhang by half of their width, as on any other grid line.
  | bleed(points: F64)  // They reach this much farther, on every edge.
  | trimmed(Edge)       // They stop at this edge, and are centered on the others.

// Returns the largest frame that fits in a box, centered across it and starting at its top.
pub fn Frame.fit(grid: Grid, top_left: Point, width: F64, height: F64) -> Frame {
  pitch = min(width / F64(grid.width), height / F64(grid.height))
  Frame { grid, origin: top_left.moved((width - pitch * F64(grid.width)) / 2.0, 0.0), pitch }
}

// Returns where two grid lines meet.
pub fn Frame.corner(self, x: Int, y: Int) -> Point {
  @origin.moved(@pitch * F64(x), @pitch * F64(y))
}

pub fn Frame.center(self, square: Square) -> Point {
  @corner(square.x, square.y).moved(@pitch / 2.0, @pitch / 2.0)
}

pub fn Frame.fill(self, edit page: Page, area: Area, color: Color) {
  page.fill_box(@corner(area.left, area.top), @corner(area.right, area.bottom), color)
}

pub fn Frame.outline(self, edit page: Page, area: Area, pen: Pen) {
  first = @corner(area.left, area.top)
  page.stroke(
    [
      first,
      @corner(area.right, area.top),
      @corner(area.right, area.bottom),
      @corner(area.left, area.bottom),
      first,
    ],
    pen,
  )
}

// Returns how far the walls that touch an edge of the paper reach beyond it.
fn Frame.overhang(self, border: Border, edge: Edge) -> F64 {
  match border {
    :centered => @half_wall()
    :bleed(points) => @half_wall() + points
    :trimmed(cut) => if edge == cut { 0.0 } else { @half_wall() }
  }
}

fn Frame.half_wall(self) -> F64 { wall_width * @pitch / 2.0 }

pub fn Frame.draw_walls(self, edit page: Page, view: View, border: Border = :centered) {
  // Each box that's drawn is that of one of the view's walls.
  claim before Page.fill_spans(_, _, wide, tall) {
    any y in view.area.top..=view.area.bottom {
      any wall in 0..wall_count {
        is_present(view, y, wall)
          and wide == @span_across(old page, view.area, wall, border)
          and tall == @span_down(old page, view.area, y, wall % 2, border)
      }
    }
  }

  // And no wall is left out.
  claim every y in view.area.top..=view.area.bottom { @has_drawn_line(old page, view, y, border) }

  area = view.area

  // These are indexed by a wall's number.
  var across = [Span.empty(); wall_count], present = [0; wall_count]
  for wall in 2 * area.left..2 * area.right + 2 {
    invariant every done in 2 * area.left..wall {
      across[done] == @span_across(old page, area, done, border)
    }

    across[wall] = @span_across(page, area, wall, border)
  }

  brush = Brush(ink)
  for y in area.top..area.bottom + 1 {
    invariant every done in area.top..y { @has_drawn_line(old page, view, done, border) }

    down = [@span_down(page, area, y, 0, border), @span_down(page, area, y, 1, border)]
    count = list_walls(view, y, edit present)
    for at, wall in present[..count] {
      invariant every done in present[..at] { is_drawn(across[done], down[done % 2]) }

      page.fill_spans(brush, across[wall], down[wall % 2])
    }

    prove every wall in 0..wall_count {
      if is_present(view, y, wall) { is_drawn(across[wall], down[wall % 2]) }
    }
  }
}

spec fn Frame.has_drawn_line(self, page: Page, view: View, y: Line, border: Border) -> Bool {
  every wall in 0..wall_count {
    if is_present(view, y, wall) {
      is_drawn(
        @span_across(page, view.area, wall, border),
        @span_down(page, view.area, y, wall % 2, border),
      )
    }
  }
}

spec fn is_drawn(across: Span, down: Span) -> Bool {
  Page.fill_spans(_, _, across, down) returned _
}

fn Frame.span_across(self, page: Page, area: Area, wall: Int, border: Border) -> Span {
  (from, to) = (wall / 2, wall / 2 + 1 - wall % 2)
  overhangs = (@overhang(border, :left), @overhang(border, :right))
  page.across(@reach(@origin.x, from, to, area.left, area.right, overhangs))
}

fn Frame.span_down(self, page: Page, area: Area, y: Int, length: Int, border: Border) -> Span {
  overhangs = (@overhang(border, :top), @overhang(border, :bottom))
  page.down(@reach(@origin.y, y, y + length, area.top, area.bottom, overhangs))
}

// Puts the numbers of the walls that begin on a level grid line at the start of `present`, and
// returns how many there are. A branch for each wall would often be mispredicted.
inline fn list_walls(view: View, y: Line, edit present: [Int; wall_count]) -> Int {
  require view.area.top <= y <= view.area.bottom
  claim 0 <= result <= wall_count
  claim every wall: Int { present[..result].has(wall) == is_present(view, y, wall) }

  area = view.area
  level = view.level_walls(y)
  upright = if y < area.bottom { view.upright_walls(y) } else { 0 }
  var count = 0
  for x in area.left..area.right + 1 {
    invariant every wall: Int {
      present[..count].has(wall) == (wall < 2 * x and is_present(view, y, wall))
    }

    present[count] = 2 * x
    count += Int((level >> x) & 1)
    present[count] = 2 * x + 1
    count += Int((upright >> x) & 1)
  }

  count
}

spec fn is_present(view: View, y: Line, wall: Int) -> Bool {
  wall >= 0
    and if wall % 2 == 0 {
      view.has_level_wall(wall / 2, y)
    } else {
      view.has_upright_wall(wall / 2, y)
    }
}

// Returns where a wall's ink begins and ends along one axis. The wall runs from one grid line to
// another, and the paper from `low` to `high`, with an overhang at each.
fn Frame.reach(
  self,
  origin: F64,
  from: Int,
  to: Int,
  low: Int,
  high: Int,
  overhangs: (F64, F64),
) -> (F64, F64) {
  half = @half_wall()
  before = if from == low { overhangs.0 } else { half }
  after = if to == high { overhangs.1 } else { half }
  (origin + @pitch * F64(from) - before, origin + @pitch * F64(to) + after)
}

// Draws a dashed line across an area.
pub fn Frame.draw_crease(self, edit page: Page, area: Area, crease: Crease, label: Label) {
  (first, last) = ends_of(crease, area)
  pen = Pen { color: label.color, width: @pitch * wall_width / 3.0, dash: @pitch / 6.0 }
  page.stroke([@along(crease, first), @along(crease, last)], pen)
}

// Puts a crease's letter on a corner between squares, where it hides no passage. That's the corner
// nearest the middle that's on none of the other creases.
pub fn Frame.draw_letter_on(
  self,
  edit page: Page,
  area: Area,
  crease: Crease,
  label: Label,
  creases: [Crease],
) {
  (first, last) = ends_of(crease, area)
  crossings = creases
    .filter(other => other.edge.has_upright_creases() != crease.edge.has_upright_creases())
    .map(other => Int(other.line))
  corners = List.filled_by(last - first + 1, step => first + step)
  spot = corners.min_by(line => (crossings.has(line), (2 * line - first - last).abs()))
    else panic("an area has corners")
  draw_badge(edit page, @along(crease, spot), @corner_radius(), label.letter, label.color)
}

// Says whether a letter that fits on a corner is large enough to read.
pub fn Frame.has_legible_corners(self) -> Bool {
  letter_scale * @corner_radius() >= min_letter_size
}

fn Frame.corner_radius(self) -> F64 { 0.27 * @pitch }

// Puts an enlarged letter just beyond an end of its crease, so it needs room around the area.
pub fn Frame.draw_letter_beyond(self, edit page: Page, area: Area, crease: Crease, label: Label) {
  (first, last) = ends_of(crease, area)

  // Creases that are one square apart use opposite ends, since their letters would overlap.
  (end, offset) = if crease.line % 2 == 0 {
    (first, -enlarged_offset)
  } else {
    (last, enlarged_offset)
  }

  tip = @along(crease, end)
  center = if crease.edge.has_upright_creases() {
    tip.moved(0.0, offset)
  } else {
    tip.moved(offset, 0.0)
  }

  draw_badge(edit page, center, enlarged_radius, label.letter, label.color)
}

// Returns the grid lines on which a crease enters and leaves an area.
fn ends_of(crease: Crease, area: Area) -> (Line, Line) {
  if crease.edge.has_upright_creases() { (area.top, area.bottom) } else { (area.left, area.right) }
}

fn Frame.along(self, crease: Crease, line: Int) -> Point {
  if crease.edge.has_upright_creases() {
    @corner(crease.line, line)
  } else {
    @corner(line, crease.line)
  }
}

pub fn Frame.draw_start(self, edit page: Page, square: Square) {
  draw_badge(edit page, @center(square), 0.36 * @pitch, "S", start_color)
}

pub fn Frame.draw_goal(self, edit page: Page, square: Square) {
  draw_badge(edit page, @center(square), 0.36 * @pitch, "G", goal_color)
}

// The capitals that are used here are all about 0.72 of the font's size, both across and up.
fn draw_badge(edit page: Page, center: Point, radius: F64, letter: Str, color: Color) {
  size = letter_scale * radius
  page.fill_disc(center, radius, color)
  page.write(
    center.moved(-0.36 * size, 0.36 * size),
    Font { size, color: white, is_bold: true },
    letter,
  )
}
