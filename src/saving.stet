// Saves a maze and its solution in a folder that other runs may be saving in too.
import file_changes { Writer, save_by_writer }
import file_details
import io
import ./maze { Maze }
import ./pdf { Paper }
import ./printout { Sides }
import ./solution

// A new maze's number is short enough to copy from the page.
const new_seeds = 1_000_000

// A writer's buffer would otherwise grow to hold several pages, so it gets this much at a time.
const max_chunk_size = 32 * 1024

// A chunk that's no larger than this isn't worth a write of its own, and waits for the next.
const small_chunk_size = 4096

// A run's turn to replace files in a folder. Once it has begun, it lasts until this is dropped or
// the run is killed. The lock is on a file because the limits can't list the working folder.
type Turn { folder: Path, locked: io.File? = none }

fn maze_path(folder: Path, seed: u64) -> Path { "{folder}/maze-{seed}.pdf" }

fn solution_path(folder: Path, seed: u64) -> Path { "{folder}/solution-{seed}.pdf" }

// Returns a random number that no maze or solution in the folder has.
pub fn unused_seed(folder: Path) -> u64 {
  var seed = u64(Random.below(new_seeds))
  while io.exists(maze_path(folder, seed)) or io.exists(solution_path(folder, seed)) { seed += 1 }
  seed
}

// A maze is never left without its own solution, because the steps come in this order:
//
// 1. Write the maze and then the solution, each under a temporary name.
// 2. Wait for this run's turn, which lasts until this function returns.
// 3. Remove any earlier maze that has this number.
// 4. Give the solution its name, and then the maze.
pub fn save_pair(folder: Path, seed: u64, maze: Maze, paper: Paper, sides: Sides) {
  title = "Folding maze {seed}"
  io.make_folders(folder)
  var turn = Turn { folder }

  // `save_by_writer` gives a file its name when its closure returns.
  save_by_writer(maze_path(folder, seed), maze_file => {
    write_in_chunks(edit maze_file, add => printout.write_maze(maze, title, paper, sides, add))
    save_by_writer(solution_path(folder, seed), solution_file => {
      write_in_chunks(edit solution_file, add => solution.write_solution(maze, title, paper, add))
      turn.begin()
      if io.exists(maze_path(folder, seed)) { io.remove(maze_path(folder, seed)) }
    })
  })
}

// Everything is written when this returns, so a full disk shows before any file is replaced.
fn write_in_chunks(edit file: Writer, fill: fn(fn([u8]) fails io.Error) fails io.Error) {
  fill(piece => {
    for chunk in piece.chunks(max_chunk_size) {
      file.add(chunk)
      if chunk.size > small_chunk_size { file.flush() }
    }
  })

  file.flush()
}

// Waits until no other run is having its turn in the folder.
fn Turn.begin(edit self) {
  path: Path = "{@folder}/.paper-maze.lock"
  file = create_for_everyone(path) catch io.Error { reason: :exists, .. } {
    io.open_to_write(path, create: false)
  }

  file.lock()
  @locked = file
}

// Locking a file takes the right to write it, and several users may share a folder.
fn create_for_everyone(path: Path) -> io.File {
  file = io.create_new(path, replacing: none)
  file_details.set_metadata(file, mode: 0o666) catch _ {}  // Some disks have no modes.
  file
}
