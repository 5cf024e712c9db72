import random
import ./drawing
import ./samples
import ./sheet { Grid, Sheet }

fn blank(grid: Grid) -> Design {
  Design { drawn: Sheet.blank(grid), creases: [samples.bridge_crease] }
}

fn read(text: Str, grid: Grid = Grid { width: 3, height: 2 }) -> Design {
  var design = blank(grid)
  read_into(edit design, text)
  design
}

const corners = "+   +   +   +"

// Returns a drawing of one side, with these as its first two lines.
fn side(heading: Str, level: Str, squares: Str) -> Text {
  "{heading}\n{level}\n{squares}\n{corners}\n\n{corners}\n"
}

test "what's drawn reads back the same" (grid: Grid, seed: u32) {
  var rng = random.new(seed)
  ends = rng.sample(grid.squares(), 2)
  design = Design {
    ..blank(grid),
    drawn: samples.random_sheet(grid, 3, edit rng),
    start: ends[0],
    goal: ends[1],
  }

  expect read(drawing.draw_design(design), grid) == design
}

test "the back's left edge is behind the front's right edge" {
  design = read(side("BACK", corners, "|"))
  expect design.drawn.walls(Face { side: :back, square: Square { x: 2, y: 0 } })
    == Direction.right.bit
}

test "comments, a short dash and an editor's habits are accepted" {
  plain = read(side("FRONT", "+---+   +   +", ""))
  loose = side("\u{feff}# Mine\n\nfront ", "+ - +   +   +  ", " ").replace("\n", "\r\n")
  expect read(loose) == plain and read("\u{feff}{loose}") == plain
}

type Reading = accepted(Design) | refused(Mistake)

fn reading_of(text: Str, grid: Grid) -> Reading {
  design = read(text, grid) catch mistake { return :refused(mistake) }
  :accepted(design)
}

// Ends each line in one of the ways that editors do, or the last in none.
fn with_any_endings(lines: [Str], edit rng: random.Rng) -> Text {
  endings = rng.sample(["\r", "\n", "\r\n", "\r\r\n"], rng.between(1, 4))
  var text = ""
  for at, line in lines {
    text.add(line)
    if at == lines.size - 1 and not line.is_empty() and rng.chance(0.5) { break }

    // Any other ending would make one with the CR before it.
    text.add(if text.ends_with("\r") { "\r" } else { endings[rng.below(endings.size)] })
  }

  text
}

test "a drawing or a mistake is read the same, however its lines end" (grid: Grid, seed: u32) {
  var rng = random.new(seed)
  drawn =
    drawing.draw_design(Design { ..blank(grid), drawn: samples.random_sheet(grid, 3, edit rng) })
  var lines = drawn.lines()
  for _ in 0..rng.below(3) {
    lines.insert(0, if rng.chance(0.5) { "# Mine" } else { "" })
  }

  if rng.chance(0.3) { lines[rng.below(lines.size)] = "X" }
  if rng.chance(0.3) { lines.truncate(rng.between(1, lines.size)) }

  expect reading_of(with_any_endings(lines, edit rng), grid)
    == reading_of("{lines.join("\n")}\n", grid)
}

test "each mistake is reported with its line" {
  (text, line_number, problem) = each(
    ("walls", 1, Problem.no_heading),
    (side("FRONT", corners, "") + "\n{corners}", 8, Problem.no_heading),
    ("FRONT\n{corners}\n\n{corners}", 4, Problem.too_few_rows),
    (side("FRONT", "+   +   +", ""), 2, Problem.bad_corners),
    (side("FRONT", "+----+  +   +", ""), 2, Problem.bad_corners),
    (side("FRONT", "+___+   +   +", ""), 2, Problem.bad_level_wall),
    (side("FRONT", corners, "    I"), 3, Problem.bad_upright_wall),
    (side("FRONT", corners, "     |"), 3, Problem.bad_square),
    (side("FRONT", corners, "{" ".repeat(16)}|"), 3, Problem.too_wide),
    (side("BACK", corners, "  S"), 3, Problem.mark_on_back),
    (side("FRONT", corners, "  G   G"), 3, Problem.extra_mark),
    (side("FRONT", corners, " SG"), 3, Problem.extra_mark),
  )

  _ = read(text) catch mistake {
    expect mistake == Mistake { line_number, problem }
    return
  }

  expect false
}

test "a damaged drawing is read or refused, and never panics" (
  position: u16,
  symbol: Char?,
  is_cut: Bool,
) {
  whole = side("FRONT", "+---+ . +   +", "| S :     G |") + side("BACK", corners, "|")
  at = Int(position) % whole.size
  inserted = if symbol is some(added) { "{added}" } else { "" }
  _ = read("{whole[..at]}{inserted}{if is_cut { "" } else { whole[at + 1..] }}") catch _ {}
}
