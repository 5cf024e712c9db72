// The command line.
import cli
import ./difficulty { Difficulty, FoldCount, MoveCount, MoveRange, max_folds, max_moves }
import ./folding { Crease, Edge }
import ./pdf { Paper }
import ./printout { Sides }
import ./puzzle { Creases, max_creases }
import ./sheet { Extent, Grid }

// Makes a maze that's solved by folding the paper, for example with: 10x12 --left 3 --top 3
pub data Options {
  size: Text,          // the grid's columns and rows, up to 32x32
  left: List<Int>,     // add a crease N squares from the left edge
  right: List<Int>,    // add a crease N squares from the right edge
  top: List<Int>,      // add a crease N squares from the top edge
  bottom: List<Int>,   // add a crease N squares from the bottom edge
  folds: Text?,        // make a maze that takes N folds, from the number of creases to 12
  moves: Text?,        // make a maze whose shortest solution has LOW to HIGH moves
  walls: cli.File?,    // keep the walls, and any S and G, that are drawn in this file
  sketch: Bool,        // only print the grid, to save and draw walls on
  out: cli.File?,      // the folder for the PDF files, if not the current one
  paper: Paper = :a4,  // the size of the paper
  one_sided: Bool,     // put the front and the back on one page, to cut out, fold in half and glue
  seed: u64?,          // make the maze that has this number, and not a new one
}

pub Options is cli.Cli {
  size as "SIZE",
  left as "--left N",
  right as "--right N",
  top as "--top N",
  bottom as "--bottom N",
  folds as "--folds N",
  moves as "--moves LOW-HIGH",
  walls as "--walls FILE",
  out as "-o --out FOLDER",
  paper as "--paper",
  seed as "--seed N"
}

pub type BadOption { pub readonly message: Text }

// `cli.read` keeps only an option's last value, and the help would call a list repeatable. So this
// counts in the arguments that it accepted, where no value can look like an option.
pub fn refuse_second_walls() {
  if Env.args().count(word => word == "--walls" or word.starts_with("--walls=")) > 1 {
    fail BadOption { message: "--walls can be given just once. Put both sides in one file" }
  }
}

pub fn Options.sides(self) -> Sides {
  if @one_sided { :one } else { :both }
}

pub fn Options.grid(self) -> Grid {
  parse_grid(@size) else fail BadOption {
    message: "the size has to be like 10x12, with each number from 2 to {sheet.max_extent}",
  }
}

fn parse_grid(text: Str) -> Grid? {
  (columns, some(rows)) = text.cut('x') else return none
  Grid { width: try Extent.of(try columns.to_int()), height: try Extent.of(try rows.to_int()) }
}

pub fn Options.creases(self, grid: Grid) -> Creases {
  var creases = List<Crease>()
  for edge in Edge.all {
    for depth in @depths(edge).sorted() {
      crease = Crease.at_depth(grid, edge, depth)
        else fail BadOption { message: misfit(grid, edge, depth) }
      if creases.has(crease) {
        fail BadOption { message: "--{edge.name} {depth} was given twice" }
      }

      creases.push(crease)
    }
  }

  Creases.of(creases) else fail BadOption {
    message: "choose 1 to {max_creases} creases, with --left, --right, --top or --bottom",
  }
}

fn Options.depths(self, edge: Edge) -> [Int] {
  match edge {
    :left => @left
    :right => @right
    :top => @top
    :bottom => @bottom
  }
}

fn misfit(grid: Grid, edge: Edge, depth: Int) -> Text {
  unit = if edge.has_upright_creases() { "columns" } else { "rows" }
  "--{edge.name} {depth} doesn't fit: a flap needs at least one of the {edge.span(grid)} {unit}, "
    + "and fewer than half, so that there's somewhere to stand"
}

pub fn Options.difficulty(self, creases: Creases) -> Difficulty {
  claim if succeeds {
    (result.folds is none) == (@folds is none) and (result.moves is none) == (@moves is none)
  }

  var asked = Difficulty {}
  if @folds is some(text) {
    asked.folds = parse_folds(text, creases) else fail BadOption {
      message: "--folds has to be a whole number from {creases.size}, which is one for each crease, to {max_folds}",
    }
  }

  if @moves is some(text) {
    asked.moves = parse_moves(text) else fail BadOption {
      message: "--moves has to be like 30-45, with each number from 1 to {max_moves}, and the lower one first",
    }
  }

  asked
}

fn parse_folds(text: Str, creases: Creases) -> FoldCount? {
  count = try text.parse_digits(10)
  if count < creases.size { none } else { FoldCount.of(count) }
}

fn parse_moves(text: Str) -> MoveRange? {
  (first, some(second)) = text.cut('-') else return none
  low = try MoveCount.of(try first.parse_digits(10))
  high = try MoveCount.of(try second.parse_digits(10))
  if low <= high { MoveRange { low, high } } else { none }
}
