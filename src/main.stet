// paper-maze SIZE --left N …
//
// Exits with 1 if it finds no maze, and with 2 for a mistake in the options.
import cli
import io
import system
import ./builder { Design }
import ./drawing
import ./generator
import ./options { BadOption, Options }
import ./sheet { Sheet }

// A new maze's number is short enough to copy from the page.
const new_seeds = 1_000_000

type NoMaze {}

fn run(options: Options) {
  grid = options.grid()
  design = Design { drawn: Sheet.blank(grid), creases: options.creases(grid) }
  seed = options.seed else u64(Random.below(new_seeds))
  maze = generator.generate(design, seed) else fail NoMaze {}
  puzzle = maze.puzzle
  Console.print("# Maze {seed}\n")
  Console.print(
    drawing.draw(Design {
      drawn: puzzle.sheet,
      creases: puzzle.creases,
      start: puzzle.start,
      goal: puzzle.goal,
    }).trim_end()
  )
}

fn report(exit_code: u8, message: Str) -> u8 {
  io.report(exit_code, "paper-maze: {system.unquoted_line(message)}")
}

fn main() -> u8 {
  options = cli.read<Options>("paper-maze") catch e { return cli.report(e) }
  run(options) catch failure {
    return match failure {
      NoMaze(_) =>
        report(1, "found no maze that needs every crease. Try a larger grid or fewer creases")
      BadOption(bad) => report(2, bad.message)
    }
  }

  0
}
