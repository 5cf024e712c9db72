// paper-maze SIZE --left N …
//
// Exits with 1 if it finds no maze, with 2 for a mistake in the options or the drawing, and with 3
// if it can't save the pages.
import cli
import cores
import io
import system
import ./contest { Contest }
import ./design { Design }
import ./difficulty { Difficulty }
import ./drawing
import ./drawing_reader { Mistake }
import ./generator { NoDoor, NoMaze }
import ./options { BadOption, Options, refuse_second_walls }
import ./printout
import ./puzzle { count_folds }
import ./saving
import ./sheet { Sheet }
import ./solution

type NotSaved { error: io.Error }

const sketch_help = """
  # Type over the spaces to draw walls: | below a corner, and --- between two. Dots are creases.
  # You may put an S and a G on the front, for the start and the goal.
  # The back is shown turned over. Leave gaps in its edges, as they're the doors of the flaps.
  """

// Both files show the maze that was made for the design that the user gave.
claim before printout.write_maze(maze, _, _, _, _) {
  last read_design(_) returned design and maze.design == design
}

claim before solution.write_solution(maze, _, _, _) {
  last read_design(_) returned design and maze.design == design
}

claim before solution.write_solution(maze, _, _, _) {
  last printout.write_maze(printed, _, _, _, _) returned _ and printed == maze
}

// A maze's dice all come from its seed. The scout can't start a contest of its own.
claim before Contest.new(_, _) { not Contest.new called }

fn read_design(options: Options) -> Design {
  // Nothing that was read from the drawing is changed afterward.
  claim if succeeds {
    every drawing_reader.read_into(drawn, _) returned _ { result == drawn }
  }

  // The design asks for the folds and the moves that were read from the options.
  claim if succeeds {
    last Options.difficulty(options, _) returned asked and result.difficulty == asked
  }

  grid = options.grid()
  creases = options.creases(grid)
  var design = Design { drawn: Sheet.blank(grid), creases, difficulty: options.difficulty(creases) }
  if options.walls is some(file) {
    refuse_second_walls()
    drawing_reader.read_into(edit design, io.read_text(file.path()))
  }

  design
}

fn print_drawing(heading: Str, text: Str) { Console.print("{heading}\n\n{text.trim_end()}") }

fn run(options: Options) {
  design = read_design(options)
  if options.sketch {
    return print_drawing(sketch_help, drawing.draw_design(design))
  }

  folder: Path = if options.out is some(out) { out.path() } else { "." }
  seed = (options.seed else saving.unused_seed(folder)) catch error { fail NotSaved { error } }
  maze = generator.generate(design, seed, cores: cores.count())
  sides = options.sides()
  saving.save_pair(folder, seed, maze, options.paper, sides) catch error { fail NotSaved { error } }

  io.print_error("Saved maze-{seed}.pdf, to print on {sides.description}, and solution-{seed}.pdf.")
  folds = count_folds(maze.solution).with_noun("fold")
  io.print_error("The solution has {maze.solution.size} moves, with {folds}.")
  print_drawing("# Maze {seed}", drawing.draw_puzzle(maze.puzzle))
}

fn no_maze_message(asked: Difficulty) -> Text {
  var given = List<Text>()
  if asked.folds is some(count) { given.push("--folds {count}") }
  if asked.moves is some(range) { given.push("--moves {range.low}-{range.high}") }
  if given.is_empty() {
    "found no maze that needs every crease. Try a larger grid, or fewer creases or walls"
  } else {
    "found no maze that fits {given.join(" and ")}. Try other numbers, a larger grid or fewer walls"
  }
}

fn report(exit_code: u8, message: Str) -> u8 {
  io.report(exit_code, "paper-maze: {system.unquoted_line(message)}")
}

fn main() -> u8 {
  options = cli.read<Options>("paper-maze") catch e { return cli.report(e) }
  run(options) catch failure {
    return match failure {
      NoMaze(missing) => report(1, no_maze_message(missing.difficulty))
      NoDoor(flap) => report(
        2,
        "the {flap.edge.name} flap has no room for a door: leave a gap in the back's border",
      )
      BadOption(bad) => report(2, bad.message)
      Mistake(mistake) =>
        report(2, "line {mistake.line_number} of the walls: {mistake.problem.message}")
      NotSaved(unsaved) => report(3, "{unsaved.error}")
      io.Error(error) => report(2, "{error}")
    }
  }

  0
}
