// paper-maze SIZE --left N …
//
// Exits with 1 if it finds no maze, with 2 for a mistake in the options or the drawing, and with 3
// if it can't save the pages.
import cli
import cores
import file_changes { Writer, save_by_writer }
import file_details
import io
import system
import ./builder { Design }
import ./contest { Contest }
import ./difficulty { Difficulty }
import ./drawing
import ./drawing_reader { Mistake }
import ./generator { NoDoor, NoMaze }
import ./maze { Maze }
import ./pdf { Paper }
import ./printout { Sides }
import ./options { BadOption, Options, refuse_second_walls }
import ./puzzle { count_folds }
import ./sheet { Sheet }
import ./solution

// A new maze's number is short enough to copy from the page.
const new_seeds = 1_000_000

type NotSaved { error: io.Error }

const sketch_help = """
  # Type over the spaces to draw walls: | below a corner, and --- between two. Dots are creases.
  # You may put an S and a G on the front, for the start and the goal.
  # The back is shown turned over. Leave gaps in its edges, as they're the doors of the flaps.
  """

// Both files show the maze that was made for the design that the user gave.
claim before printout.write_maze(maze, _, _, _, _) {
  last read_design(_) returned design and maze.design == design
}

claim before solution.write_solution(maze, _, _, _) {
  last read_design(_) returned design and maze.design == design
}

claim before solution.write_solution(maze, _, _, _) {
  last printout.write_maze(printed, _, _, _, _) returned _ and printed == maze
}

// A maze's dice all come from its seed. The scout can't start a contest of its own.
claim before Contest.new(_, _) { not Contest.new called }

fn read_design(options: Options) -> Design {
  // Nothing that was read from the drawing is changed afterward.
  claim if succeeds {
    every drawing_reader.read_into(drawn, _) returned _ { result == drawn }
  }

  // The design asks for the folds and the moves that were read from the options.
  claim if succeeds {
    last Options.difficulty(options, _) returned asked and result.difficulty == asked
  }

  grid = options.grid()
  creases = options.creases(grid)
  var design = Design { drawn: Sheet.blank(grid), creases, difficulty: options.difficulty(creases) }
  if options.walls is some(file) {
    refuse_second_walls()
    drawing_reader.read_into(edit design, io.read_text(file.path()))
  }

  design
}

fn print_drawing(heading: Str, design: Design) {
  Console.print("{heading}\n\n{drawing.draw(design).trim_end()}")
}

fn maze_path(folder: Path, seed: u64) -> Path { "{folder}/maze-{seed}.pdf" }

fn solution_path(folder: Path, seed: u64) -> Path { "{folder}/solution-{seed}.pdf" }

// Returns a random number that no maze or solution in the folder has.
fn unused_seed(folder: Path) -> u64 {
  var seed = u64(Random.below(new_seeds))
  while io.exists(maze_path(folder, seed)) or io.exists(solution_path(folder, seed)) { seed += 1 }
  seed
}

// A writer would otherwise hold on to several pages. All of them are written when this returns.
fn write_in_pieces(edit file: Writer, fill: fn(fn([u8]) fails io.Error) fails io.Error) {
  fill(piece => {
    for chunk in piece.chunks(32 * 1024) {
      file.add(chunk)
      if chunk.size > 4096 { file.flush() }
    }
  })

  file.flush()
}

// Waits until no other run is saving in the folder. The turn lasts until the result is dropped, or
// the run is killed. The lock is on a file because the limits can't list the working folder.
fn take_turn(folder: Path) -> io.File {
  path: Path = "{folder}/.paper-maze.lock"
  file = create_for_everyone(path) catch io.Error { reason: :exists, .. } {
    io.open_to_write(path, create: false)
  }

  file.lock()
  file
}

// Locking a file takes the right to write it, and several users may share a folder.
fn create_for_everyone(path: Path) -> io.File {
  file = io.create_new(path, replacing: none)
  file_details.set_metadata(file, mode: 0o666) catch _ {}  // Some disks have no modes.
  file
}

// A maze is never left without its own solution. Both files are written before either takes its
// name. Then, in one turn, any earlier maze is removed, the solution takes its place, and the maze
// comes last.
fn save_pages(folder: Path, paper: Paper, sides: Sides, maze: Maze, seed: u64) {
  title = "Folding maze {seed}"
  io.make_folders(folder)
  var turn: io.File? = none
  save_by_writer(maze_path(folder, seed), maze_file => {
    write_in_pieces(edit maze_file, add => printout.write_maze(maze, title, paper, sides, add))
    save_by_writer(solution_path(folder, seed), solution_file => {
      write_in_pieces(edit solution_file, add => solution.write_solution(maze, title, paper, add))
      turn = take_turn(folder)
      if io.exists(maze_path(folder, seed)) { io.remove(maze_path(folder, seed)) }
    })
  })

  // A message can block, and mustn't keep other runs waiting.
  _ = take turn
  io.print_error("Saved maze-{seed}.pdf, to print on {sides.description}, and solution-{seed}.pdf.")
}

fn run(options: Options) {
  design = read_design(options)
  if options.sketch { return print_drawing(sketch_help, design) }

  folder: Path = if options.out is some(out) { out.path() } else { "." }
  seed = (options.seed else unused_seed(folder)) catch error { fail NotSaved { error } }
  maze = generator.generate(design, seed, cores: cores.count())
  save_pages(folder, options.paper, options.sides(), maze, seed) catch error {
    fail NotSaved { error }
  }

  folds = count_folds(maze.solution).with_noun("fold")
  io.print_error("The solution has {maze.solution.size} moves, with {folds}.")

  puzzle = maze.puzzle
  print_drawing("# Maze {seed}", Design {
    drawn: puzzle.sheet,
    creases: puzzle.creases,
    start: puzzle.start,
    goal: puzzle.goal,
  })
}

fn no_maze_message(asked: Difficulty) -> Text {
  var given = List<Text>()
  if asked.folds is some(count) { given.push("--folds {count}") }
  if asked.moves is some(range) { given.push("--moves {range.low}-{range.high}") }
  if given.is_empty() {
    "found no maze that needs every crease. Try a larger grid, or fewer creases or walls"
  } else {
    "found no maze that fits {given.join(" and ")}. Try other numbers, a larger grid or fewer walls"
  }
}

fn report(exit_code: u8, message: Str) -> u8 {
  io.report(exit_code, "paper-maze: {system.unquoted_line(message)}")
}

fn main() -> u8 {
  options = cli.read<Options>("paper-maze") catch e { return cli.report(e) }
  run(options) catch failure {
    return match failure {
      NoMaze(missing) => report(1, no_maze_message(missing.difficulty))
      NoDoor(flap) => report(
        2,
        "the {flap.edge.name} flap has no room for a door: leave a gap in the back's border",
      )
      BadOption(bad) => report(2, bad.message)
      Mistake(mistake) =>
        report(2, "line {mistake.line_number} of the walls: {mistake.problem.message}")
      NotSaved(unsaved) => report(3, "{unsaved.error}")
      io.Error(error) => report(2, "{error}")
    }
  }

  0
}
