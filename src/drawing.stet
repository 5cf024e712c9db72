// Both sides of a sheet as text. The back is drawn as it's printed, so its left is the front's
// right.
//
//   FRONT
//   +---+---+---+
//   |   :     S |
//   +---+---+---+
//
// `|` and `---` are walls, and dots are creases.
import ./design { Design }
import ./folding { Crease }
import ./puzzle { Puzzle }
import ./sheet { Sheet, Square, max_extent }
import ./view { View }

// Each square takes four characters, counting the wall or the corner before it.
pub const pitch = 4

// These are indexed by 1 for a wall, plus 2 for a crease.
const level_pieces: [Str; 4] = ["   +", "---+", " . +", "---+"]
const upright_pieces: [u8; 4] = [' ', '|', ':', '|']

pub fn draw_design(design: Design) -> Text {
  draw_sheet(design.drawn, design.creases, design.start, design.goal)
}

pub fn draw_puzzle(puzzle: Puzzle) -> Text {
  draw_sheet(puzzle.sheet, puzzle.creases, puzzle.start, puzzle.goal)
}

fn draw_sheet(sheet: Sheet, creases: [Crease], start: Square?, goal: Square?) -> Text {
  var text = List<u8>()
  text.extend("FRONT\n")
  draw_side(edit text, View.flat(sheet), creases, start, goal)
  text.extend("\nBACK\n")
  back_creases = creases.map(crease => crease.turned_over(sheet.grid))
  draw_side(edit text, View.turned_over(sheet), back_creases, none, none)
  text.into_text() else panic("a drawing is ASCII")
}

fn draw_side(edit text: List<u8>, view: View, creases: [Crease], start: Square?, goal: Square?) {
  var level_creases: u64 = 0, upright_creases: u64 = 0
  for crease in creases {
    edit lines = if crease.edge.has_upright_creases() { upright_creases } else { level_creases }
    lines |= u64(1) << crease.line
  }

  width = view.area.right
  for y in 0..=view.area.bottom {
    var line = [u8(' '); pitch * max_extent + 1]
    line[0] = '+'
    level = view.level_walls(y)
    for x in 0..width {
      piece = level_pieces[bit_at(level, x) + 2 * bit_at(level_creases, y)]
      line.store_le32(pitch * x + 1, piece.bytes.load_le32(0))
    }

    add_line(edit text, line[..=pitch * width])
    if y == view.area.bottom { break }

    line.fill(' ')
    upright = view.upright_walls(y)
    for x in 0..=width {
      line[pitch * x] = upright_pieces[bit_at(upright, x) + 2 * bit_at(upright_creases, x)]
    }

    if goal is some(square) and square.y == y { line[pitch * square.x + 2] = 'G' }
    if start is some(square) and square.y == y { line[pitch * square.x + 2] = 'S' }
    add_line(edit text, line[..=pitch * width].trim_end())
  }
}

inline fn bit_at(bits: u64, position: folding.Line) -> Int { Int((bits >> position) & 1) }

fn add_line(edit text: List<u8>, line: [u8]) {
  text.extend(line)
  text.push('\n')
}
