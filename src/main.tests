// These tests run the real main on a simulated machine.
import random
import sim
import tasks
import server/scenarios { CommandResult, main_host, read_file, run_command, write_file }
import ./sample_output {
  blank_sketch, maze_around_nook, maze_around_room, maze_around_start, one_fold_maze, tall_maze,
  three_fold_maze, three_fold_maze_around_room, two_fold_maze,
}
import ./sample_walls {
  back_with_wall, blank_back, closed_room, door_on_crease, folded_twice, front_with_start,
  goal_in_nook, goal_under_flap, shut_in_goal,
}

fn with_tool(scene: fn()) { scenarios.run(main, autostart: false, scene) }

fn refusal(message: Str) -> CommandResult {
  CommandResult { exit_code: 2, stderr: "paper-maze: {message}\n" }
}

test "a maze's number makes it again" with scenarios {
  with_tool(() => {
    first = run_command("6x5 --left 2")
    (title, _) = first.stdout.cut('\n')
    seed = title.trim_prefix("# Maze ")
    expect first.exit_code == 0 and first.stdout.contains("BACK")
    expect run_command("6x5 --left 2 --seed {seed}") == first
  })
}

test "a run that saves a maze says how long its solution is" with scenarios {
  (arguments, seed, summary) = each(
    ("5x5 --left 2", 0, "19 moves, with 1 fold"),
    ("6x6 --left 2 --top 2", 1, "47 moves, with 2 folds"),
  )

  with_tool(() => {
    expect run_command("{arguments} --seed {seed}").stderr.lines() == [
      "Saved maze-{seed}.pdf, to print on both sides, and solution-{seed}.pdf.",
      "The solution has {summary}.",
    ]
  })
}

test "a bad size is refused" with scenarios {
  size = each("10", "1x5", "5x33", "5x", "axb", "5x5x5", "99999999999999999999x5")
  with_tool(() => {
    expect run_command("{size} --left 1")
      == refusal("the size has to be like 10x12, with each number from 2 to 32")
  })
}

test "bad creases are refused" with scenarios {
  with_tool(() => {
    count = refusal("choose 1 to 4 creases, with --left, --right, --top or --bottom")
    expect run_command("9x9") == count
    expect run_command("9x9 --left 1 --left 2 --top 1 --top 2 --right 1") == count
    expect run_command("9x9 --top 2 --top 2") == refusal("--top 2 was given twice")
    expect run_command("9x8 --bottom 4") == refusal(
      "--bottom 4 doesn't fit: a flap needs at least one of the 8 rows, and fewer than half, so that there's somewhere to stand"
    )
  })
}

test "walls drawn on a sketch are in the maze" with scenarios {
  with_tool(() => {
    var lines = run_command("5x4 --left 1 --sketch").stdout.lines().map(line => "{line}")
    top = lines.find("FRONT") else panic("no front")
    lines[top + 2] = "  S :       |     G"
    lines[top + 5] = "+   +---+---+   +   +"
    write_file("walls.txt", lines.join("\n"))

    run = run_command("5x4 --left 1 --walls walls.txt --seed 1")
    (_, some(front)) = run.stdout.cut_text("FRONT\n") else panic("no front")
    made = front.lines()
    expect made[1][2] == 'S' and made[1][12] == '|' and made[1][18] == 'G'
    expect made[4][4..13] == "+---+---+"
  })
}

test "a drawing that can't be read is refused" with scenarios {
  with_tool(() => {
    expect run_command("5x4 --left 1 --walls walls.txt")
      == refusal("\"walls.txt\": no such file or folder")
    write_file("walls.txt", "FRONT\n+___+   +   +   +   +\n")
    expect run_command("5x4 --left 1 --walls walls.txt")
      == refusal("line 2 of the walls: only - and . may go between two corners")
  })
}

test "the maze is saved as two pages, apart from its solution, in a new folder" with scenarios {
  with_tool(() => {
    expect run_command("5x4 --left 1 --seed 7 --paper letter -o new/mazes").exit_code == 0
    file = read_file("new/mazes/maze-7.pdf") else panic("it wasn't saved")
    expect file.contains("/Count 2") and file.contains("[0 0 612.00 792.00]")
    steps = read_file("new/mazes/solution-7.pdf") else panic("the solution wasn't saved")
    expect steps.contains("Step 1") and not file.contains("Step 1")
  })
}

test "a maze that can't be saved isn't shown" with scenarios {
  with_tool(() => {
    write_file("taken", "")
    run = run_command("5x4 --left 1 --seed 7 -o taken")
    expect run.exit_code == 3 and run.stdout == "" and run.stderr.contains("taken")
  })
}

test "nothing is saved among the devices, apart from /dev/shm" with scenarios {
  (folder, exit_code) = each(("/dev", 3), ("/dev/shm", 0))
  with_tool(() => {
    expect run_command("3x2 --left 1 --seed 7 -o {folder}").exit_code == exit_code
    expect (read_file("{folder}/maze-7.pdf") is not none) == (exit_code == 0)
  })
}

test "the same number replaces both files" with scenarios {
  with_tool(() => {
    for name in ["maze-7.pdf", "solution-7.pdf"] { write_file(name, "old") }
    expect run_command("5x4 --left 1 --seed 7").exit_code == 0
    for name in ["maze-7.pdf", "solution-7.pdf"] {
      expect read_file(name)?.starts_with("%PDF") == true
    }
  })
}

test "a new maze doesn't replace one that happens to have its number" with scenarios {
  with_tool(() => {
    expect run_command("5x4 --left 1 --seed 7").exit_code == 0
    earlier = read_file("maze-7.pdf")
    Random.below.answer_next(7)
    expect run_command("6x5 --top 2").exit_code == 0
    expect read_file("maze-7.pdf") == earlier
  })
}

test "a new maze changes no file, whichever are there and whatever is drawn" with scenarios {
  (present, drawn) = (each(0..16), each(0..2))
  names = ["maze-0.pdf", "solution-0.pdf", "maze-1.pdf", "solution-1.pdf"]
  var paths = List<Text>()
  for bit, name in names {
    if present & (1 << bit) != 0 { paths.push("mazes/{name}") }
  }

  with_tool(() => {
    for path in paths { write_file(path, "old") }
    Random.below.answer_next(drawn)
    expect run_command("3x2 --left 1 -o mazes").exit_code == 0
    for path in paths { expect read_file(path) == "old" }
  })
}

test "a failed save never leaves a new maze without its solution" with scenarios {
  (blocked, other) = each(("solution", "maze"), ("maze", "solution"))
  with_tool(() => {
    write_file("{blocked}-7.pdf/in-the-way", "")
    run = run_command("5x4 --left 1 --seed 7")
    expect run.exit_code == 3 and run.stdout == ""
    expect read_file("{other}-7.pdf") is none
  })
}

fn saved_pair() -> (Text?, Text?) { (read_file("maze-7.pdf"), read_file("solution-7.pdf")) }

test "a maze that can't be replaced keeps its solution" with scenarios {
  with_tool(() => {
    expect run_command("3x2 --left 1 --seed 7").exit_code == 0
    earlier = saved_pair()
    main_host().edit_disk(disk => disk.denied.push("maze-7.pdf"))
    expect run_command("2x3 --top 1 --seed 7").exit_code == 3
    main_host().edit_disk(disk => disk.denied.clear())
    expect saved_pair() == earlier
  })
}

test "whatever cuts a save short, any maze that's left is beside its own solution" with scenarios {
  with_tool(() => {
    expect run_command("2x3 --top 1 --seed 7").exit_code == 0
    later = saved_pair()
    expect run_command("3x2 --left 1 --seed 7").exit_code == 0
    earlier = saved_pair()

    run = simulate(() => run_command("2x3 --top 1 --seed 7"))
    left = saved_pair()
    expect left == later or (run.exit_code != 0 and (left == earlier or left.0 is none))
  })
}

test "two runs at once leave what they would one after the other" with scenarios {
  has_earlier_pair = each(false, true)
  with_tool(() => {
    if has_earlier_pair { expect run_command("3x2 --left 1 --seed 5").exit_code == 0 }
    scenarios.check_concurrent("5x7 --left 2 --seed 5", "6x7 --left 2 --seed 5")
  })
}

// These save different mazes with one number. They name one folder in different ways.
const rivals: List<Text> = [
  "3x2 --left 1 --seed 7",
  "2x3 --top 1 --seed 7 -o .",
  "3x2 --right 1 --seed 7 -o ../here",
]

fn pair_from(arguments: Str) -> (Text?, Text?) {
  expect run_command(arguments).exit_code == 0
  saved_pair()
}

test "however several runs overlap or fail, a maze is left with its own solution" with scenarios {
  with_tool(() => {
    pairs = rivals.map(arguments => pair_from(arguments))
    runs = simulate(() => tasks.map(rivals, arguments => run_command(arguments)))
    left = saved_pair()
    expect pairs.has(left) or (left.0 is none and runs.any(run => run.exit_code != 0))
  })
}

test "a run that's killed at any point holds up no later one" with scenarios {
  operation = each(1..=40)
  with_tool(() => {
    later = pair_from(rivals[1])
    (_, killed) = sim.pause_at_file_operation(
      operation,
      1m,
      () => run_command(rivals[0]),
      caller => sim.kill(caller),
    )

    if operation == 40 { expect killed is none }  // So no operation was left out.
    expect pair_from(rivals[1]) == later
  })
}

test "a run that can't take its turn replaces neither file" with scenarios {
  with_tool(() => {
    earlier = pair_from(rivals[0])
    main_host().edit_disk(disk => disk.denied.push(".paper-maze.lock"))
    expect run_command(rivals[1]).exit_code == 3 and saved_pair() == earlier
  })
}

test "a full disk replaces both files or neither" with scenarios {
  free_bytes = 1000 * each(0..16)
  with_tool(() => {
    for name in ["maze-7.pdf", "solution-7.pdf"] { write_file(name, "old") }
    main_host().edit_disk(disk => { disk.free_bytes = free_bytes })
    is_saved = run_command("3x2 --left 1 --seed 7").exit_code == 0
    for name in ["maze-7.pdf", "solution-7.pdf"] {
      expect read_file(name)?.ends_with(if is_saved { "%%EOF\n" } else { "old" }) == true
    }
  })
}

test "a flap that's drawn with no room for a door is refused" with scenarios {
  with_tool(() => {
    corners = "+   +   +   +"
    write_file("walls.txt", "BACK\n{corners}\n|\n{corners}\n|\n{corners}\n")
    expect run_command("3x2 --right 1 --walls walls.txt")
      == refusal("the right flap has no room for a door: leave a gap in the back's border")
    expect run_command("3x2 --left 1 --walls walls.txt --seed 1").exit_code == 0
  })
}

test "a maze that's drawn in full is offered" with scenarios {
  (arguments, walls) =
    each(("2x3 --bottom 1", goal_under_flap), ("5x2 --left 1 --left 2", door_on_crease))
  with_tool(() => {
    write_file("walls.txt", walls)
    run = run_command("{arguments} --walls walls.txt --seed 1")
    expect run.exit_code == 0 and run.stdout == "# Maze 1\n\n{walls}"
  })
}

test "a bad number of folds is refused, even for a sketch" with scenarios {
  value = each("1", "0", "13", "-2", "+2", "2.0", "2-3", "two", "", "99999999999999999999")
  sketch = each("", " --sketch")
  with_tool(() => {
    expect run_command("8x8 --left 2 --top 2 --folds={value}{sketch}")
      == refusal("--folds has to be a whole number from 2, which is one for each crease, to 12")
  })
}

test "a bad range of moves is refused, even for a sketch" with scenarios {
  value = each("30-20", "30", "0-5", "5-10000", "-5", "5-", "-5-9", "1-2-3", "+1-9", "a-b", "")
  sketch = each("", " --sketch")
  with_tool(() => {
    expect run_command("8x8 --left 3 --moves={value}{sketch}") == refusal(
      "--moves has to be like 30-45, with each number from 1 to 9999, and the lower one first"
    )
  })
}

test "a sketch ignores any difficulty that's allowed" with scenarios {
  asked = each("--folds 2", "--folds 12", "--moves 1-1", "--moves 1-9999", "--moves 9999-9999")
  with_tool(() => {
    sketch = "8x8 --left 2 --top 2 --sketch"
    expect run_command("{sketch} {asked}") == run_command(sketch)
  })
}

test "a number's usual maze is offered if it fits" with scenarios {
  (arguments, shown, summary) = each(
    ("5x5 --left 2 --seed 0", one_fold_maze, "19 moves"),
    ("5x5 --left 2 --seed 0 --folds 1 --moves 19-19", one_fold_maze, "19 moves"),
    ("6x6 --left 2 --top 2 --seed 133 --folds 2", two_fold_maze, "2 folds"),
  )

  with_tool(() => {
    run = run_command(arguments)
    expect run.exit_code == 0 and run.stdout == shown and run.stderr.contains(summary)
  })
}

test "a maze that's drawn in full is offered if it fits" with scenarios {
  with_tool(() => {
    write_file("walls.txt", folded_twice)
    run = run_command("5x4 --left 2 --walls walls.txt --seed 0 --folds 2")
    expect run.exit_code == 0 and run.stdout == "# Maze 0\n\n{folded_twice}"
    expect run.stderr.ends_with("The solution has 18 moves, with 2 folds.\n")
  })
}

fn none_found(asked: Str) -> CommandResult {
  CommandResult {
    exit_code: 1,
    stderr: "paper-maze: found no maze that fits {asked}. Try other numbers, a larger grid or fewer walls\n",
  }
}

test "a near miss isn't offered" with scenarios {
  (asked, named) = each(
    ("--folds 1", "--folds 1"),
    ("--moves 1-17", "--moves 1-17"),
    ("--moves 19-30 --folds 2", "--folds 2 and --moves 19-30"),
  )

  with_tool(() => {
    write_file("walls.txt", folded_twice)
    expect run_command("5x4 --left 2 --walls walls.txt --seed 0 {asked}") == none_found(named)
    expect read_file("maze-0.pdf") is none and read_file("solution-0.pdf") is none
  })
}

test "a flap with no room for a door is refused just where it is with no difficulty"
    with scenarios {
  with_tool(() => {
    write_file("walls.txt", door_on_crease)
    expect run_command("5x2 --left 1 --left 2 --walls walls.txt --folds 2").exit_code == 0
    expect run_command("5x2 --left 1 --left 2 --walls walls.txt --folds 3")
      == none_found("--folds 3")
    expect run_command("5x2 --left 1 --walls walls.txt --folds 3")
      == refusal("the left flap has no room for a door: leave a gap in the back's border")
  })
}

test "the front page gives the number of folds, just if it was asked for" with scenarios {
  (arguments, line) = each(
    ("5x5 --left 2 --seed 0 --folds 1", "This maze takes 1 fold. It can't be done in fewer."),
    (
      "6x6 --left 2 --top 2 --seed 0 --folds 2",
      "This maze takes 2 folds. It can't be done in fewer.",
    ),
    ("5x5 --left 2 --seed 0 --moves 19-19", ""),
  )

  with_tool(() => {
    expect run_command(arguments).exit_code == 0
    file = read_file("maze-0.pdf") else panic("it wasn't saved")
    (front, _) = file.cut_text("endstream")
    expect if line == "" {
      not file.contains("This maze takes")
    } else {
      front.contains("({line})")
    }
  })
}

test "a one-sided maze is one page, with another first line to its rules" with scenarios {
  with_tool(() => {
    arguments = "6x9 --left 2 --top 2 --folds 3 --seed 7 --paper letter"
    expect run_command(arguments).exit_code == 0
    usual = read_file("maze-7.pdf") else panic("it wasn't saved")
    expect run_command("{arguments} --one-sided").exit_code == 0
    file = read_file("maze-7.pdf") else panic("it wasn't saved")
    expect file.contains("/Count 1 ") and file.contains("[0 0 612.00 792.00]")
    expect usual.contains("/Duplex") and not file.contains("/Duplex")

    var expected = sentences_of(usual)
    expect expected.pop() == "Folding maze 7: the back"
    expected[1] = "Cut out both halves as one piece, along the middle of the border. Fold in half, ink outside, and glue."
    expect sentences_of(file) == expected
  })
}

// Returns the text of a PDF, apart from single letters and blank lines.
fn sentences_of(file: Str) -> List<Text> {
  file.lines()
    .filter_map(line => line.cut_text(" Td (").1)
    .map(rest => "{rest.trim_suffix(") Tj ET")}")
    .filter(text => text.size > 1)
}

test "--one-sided changes only the maze's PDF and one message" with scenarios {
  arguments = each("5x7 --left 2", "9x4 --top 1 --moves 20-30 --paper letter")
  with_tool(() => {
    usual = run_command("{arguments} --seed 7")
    (maze_file, solution_file) = saved_pair()
    run = run_command("{arguments} --seed 7 --one-sided")
    expect run.exit_code == 0 and run.stdout == usual.stdout
    expect run.stderr.lines()
      == ["Saved maze-7.pdf, to print on one side, and solution-7.pdf.", usual.stderr.lines()[1]]
    expect saved_pair().0 != maze_file and saved_pair().1 == solution_file
  })
}

test "--one-sided changes neither a sketch nor the refusal of an option" with scenarios {
  (arguments, exit_code, named) =
    each(("3x4 --left 1 --sketch", 0, ""), ("4x7 --left 2", 2, "--left"))

  with_tool(() => {
    run = run_command("{arguments} --one-sided")
    expect run.exit_code == exit_code and run.stderr.contains(named)
    expect run == run_command(arguments)
  })
}

test "--one-sided is in the help, and takes no value" with scenarios {
  with_tool(() => {
    expect run_command("--help").stdout.contains("--one-sided  ")
    expect run_command("5x7 --left 2 --one-sided=yes").exit_code == 2
  })
}

test "the terminal shows these, with or without --one-sided" with scenarios {
  (arguments, shown, message) = each(
    ("5x7 --left 2 --seed 0 --one-sided", tall_maze, "one side"),
    ("5x7 --left 2 --seed 0", tall_maze, "both sides"),
    (
      "6x9 --left 2 --top 2 --folds 3 --seed 1 --paper letter --one-sided",
      three_fold_maze,
      "3 folds",
    ),
    ("--one-sided 5x7 --left 2 --walls walls.txt --seed 3", maze_around_nook, "one side"),
    ("3x4 --left 1 --sketch --one-sided", blank_sketch, ""),
  )

  with_tool(() => {
    write_file("walls.txt", goal_in_nook)
    run = run_command(arguments)
    expect run.exit_code == 0 and run.stdout == shown and run.stderr.contains(message)
  })
}

test "a sketch whose lines end in CR alone is in the maze" with scenarios {
  with_tool(() => {
    write_file("walls.txt", "{sketch_help}\n\n{front_with_start}\n{blank_back}".replace("\n", "\r"))
    run = run_command("5x3 --left 2 --walls walls.txt --seed 1")
    expect run.exit_code == 0 and run.stdout == maze_around_start
  })
}

test "a drawing may mix its line endings" with scenarios {
  var walls = "# Mine\n{front_with_start}".replace("\n", "\r")
  endings = ["\r\n", "\r\n", "\r\n", "\r\r\n", "\n", "\n", "\n", "\n"]
  for at, line in back_with_wall.lines() { walls.add("{line}{endings[at]}") }

  with_tool(() => {
    write_file("walls.txt", walls)
    expect run_command("5x3 --left 2 --walls walls.txt --sketch")
      == CommandResult { stdout: "{sketch_help}\n\n{front_with_start}\n{back_with_wall}" }
  })
}

test "a CR alone counts in the line number of a mistake" with scenarios {
  with_tool(() => {
    write_file("walls.txt", "# Mine\n{front_with_start}".replace("S", "X").replace("\n", "\r"))
    expect run_command("5x3 --left 2 --walls walls.txt --seed 1") == refusal(
      "line 4 of the walls: only S and G may go in a square. A | has to be right below a +"
    )
  })
}

test "a drawing with neither side is refused" with scenarios {
  (walls, last_line) = each(("", 1), ("\u{feff}", 1), ("# Nothing is drawn yet.\n\n", 2))
  purpose = each("--seed 1", "--sketch")
  with_tool(() => {
    write_file("walls.txt", walls)
    expect run_command("5x3 --left 2 --walls walls.txt {purpose}") == refusal(
      "line {last_line} of the walls: expected FRONT or BACK, but the drawing has neither"
    )
  })
}

const second_walls = "--walls can be given just once. Put both sides in one file"

test "a side in each of two files is refused" with scenarios {
  with_tool(() => {
    write_file("front.txt", front_with_start)
    write_file("back.txt", back_with_wall)
    expect run_command("5x3 --left 2 --walls front.txt --walls back.txt --seed 1")
      == refusal(second_walls)
    expect read_file("maze-1.pdf") is none
  })
}

test "however --walls is given, the drawing is read or the run is refused" (seed: u32)
    with scenarios {
  var rng = random.new(seed), words: List<Text> = ["5x3", "--left 2", "--seed 1"]
  files = List.filled_by(rng.between(1, 3), _ => ["a.txt", "b.txt", "--walls"][rng.below(3)])
  for file in files {
    words.push(if rng.chance(0.5) { "--walls ./{file}" } else { "--walls={file}" })
  }

  is_sketch = rng.chance(0.5)
  if is_sketch { words.push("--sketch") }
  rng.shuffle(edit words)

  with_tool(() => {
    for file in files { write_file(file, front_with_start) }
    run = run_command(words.join(" "))
    if files.size > 1 {
      expect run == refusal(second_walls)
    } else {
      expect run.stdout
        == if is_sketch {
          "{sketch_help}\n\n{front_with_start}\n{blank_back}"
        } else {
          maze_around_start
        }
    }
  })
}

test "any other option that's repeated, apart from a crease, takes its last value" with scenarios {
  (first, last) = each(
    ("--seed 1", "--seed 7"),
    ("--folds 2", "--folds 1"),
    ("--moves 1-2", "--moves 1-99"),
    ("--paper letter", "--paper a4"),
    ("--out elsewhere", "-o ."),
    ("--one-sided", "--one-sided"),
  )

  with_tool(() => {
    repeated = (run_command("5x3 --left 2 --seed 7 {first} {last}"), saved_pair())
    expect repeated.0.exit_code == 0
    expect repeated == (run_command("5x3 --left 2 --seed 7 {last}"), saved_pair())
  })
}

const room_run = "10x12 --left 1 --bottom 4 --walls walls.txt --seed 0"

test "a closed room gets the maze that --moves 1-9999 gives" with scenarios {
  with_tool(() => {
    write_file("walls.txt", closed_room)
    run = run_command(room_run)
    expect run.exit_code == 0 and run.stdout == maze_around_room and run.stderr.contains("39 moves")

    files = (read_file("maze-0.pdf"), read_file("solution-0.pdf"))
    expect run_command("{room_run} --moves 1-9999") == run
    expect (read_file("maze-0.pdf"), read_file("solution-0.pdf")) == files
  })
}

test "a closed room with --folds gets its own second search" with scenarios {
  with_tool(() => {
    write_file("walls.txt", closed_room)
    run = run_command("{room_run} --folds 3")
    expect run.exit_code == 0 and run.stdout == three_fold_maze_around_room
    expect run.stderr.contains("3 folds")
  })
}

test "a plain run that has no maze names no option" with scenarios {
  with_tool(() => {
    write_file("walls.txt", shut_in_goal)
    expect run_command("5x3 --left 2 --walls walls.txt --seed 1") == CommandResult {
      exit_code: 1,
      stderr: "paper-maze: found no maze that needs every crease. Try a larger grid, or fewer creases or walls\n",
    }
  })
}

// Returns the size in points of each crease's letter in a PDF.
fn crease_letter_sizes(file: Str) -> List<F64> {
  file.lines()
    .filter(line => ["A", "B", "C", "D"].any(letter => line.ends_with("({letter}) Tj ET")))
    .map(line => line.cut_text(" Tf").0.cut_last(' ').1?.to_float() else panic("it has no size"))
}

test "the crease letters in a large maze's solution are at least 6 points" with scenarios {
  arguments = each("32x32 --left 8 --right 5 --top 9 --bottom 7", "16x20 --left 4")
  with_tool(() => {
    expect run_command("{arguments} --seed 2").exit_code == 0
    file = read_file("solution-2.pdf") else panic("it wasn't saved")
    expect crease_letter_sizes(file).min() is some(smallest) and smallest >= 6.0
  })
}
