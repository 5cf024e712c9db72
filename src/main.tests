// These tests run the real main on a simulated machine, and check which maze it offers. Those in
// options.tests, drawn_walls.tests, pages.tests and saving.tests run it with these helpers.
import server/scenarios { CommandResult, read_file, run_command, write_file }
import ./sample_output {
  blank_sketch, four_crease_maze, maze_around_nook, maze_around_room, nested_flap_maze,
  one_fold_maze, one_way_maze, short_maze, tall_maze, three_fold_maze, three_fold_maze_around_room,
  two_fold_maze,
}
import ./sample_walls {
  closed_room, door_on_crease, folded_twice, goal_in_nook, goal_under_flap, shut_in_goal, two_ways,
}

pub fn with_tool(scene: fn()) { scenarios.run(main, autostart: false, scene) }

pub fn refusal(message: Str) -> CommandResult {
  CommandResult { exit_code: 2, stderr: "paper-maze: {message}\n" }
}

fn none_found(asked: Str) -> CommandResult {
  CommandResult {
    exit_code: 1,
    stderr: "paper-maze: found no maze that fits {asked}. Try other numbers, a larger grid or fewer walls\n",
  }
}

// Returns the files of the maze and the solution that have this number.
pub fn saved_pair(seed: Int) -> (Text?, Text?) {
  (read_file("maze-{seed}.pdf"), read_file("solution-{seed}.pdf"))
}

// A number and its maze

test "a maze's number makes it again" with scenarios {
  with_tool(() => {
    first = run_command("6x5 --left 2")
    (title, _) = first.stdout.cut('\n')
    seed = title.trim_prefix("# Maze ")
    expect first.exit_code == 0 and first.stdout.contains("BACK")
    expect run_command("6x5 --left 2 --seed {seed}") == first
  })
}

test "a run that saves a maze says how long its solution is" with scenarios {
  (arguments, seed, summary) = each(
    ("5x5 --left 2", 0, "19 moves, with 1 fold"),
    ("6x6 --left 2 --top 2", 1, "47 moves, with 2 folds"),
  )

  with_tool(() => {
    expect run_command("{arguments} --seed {seed}").stderr.lines() == [
      "Saved maze-{seed}.pdf, to print on both sides, and solution-{seed}.pdf.",
      "The solution has {summary}.",
    ]
  })
}

test "the terminal shows these, with or without --one-sided" with scenarios {
  (arguments, shown, message) = each(
    ("5x7 --left 2 --seed 0 --one-sided", tall_maze, "one side"),
    ("5x7 --left 2 --seed 0", tall_maze, "both sides"),
    (
      "6x9 --left 2 --top 2 --folds 3 --seed 1 --paper letter --one-sided",
      three_fold_maze,
      "3 folds",
    ),
    ("--one-sided 5x7 --left 2 --walls walls.txt --seed 3", maze_around_nook, "one side"),
    ("3x4 --left 1 --sketch --one-sided", blank_sketch, ""),
  )

  with_tool(() => {
    write_file("walls.txt", goal_in_nook)
    run = run_command(arguments)
    expect run.exit_code == 0 and run.stdout == shown and run.stderr.contains(message)
  })
}

test "creases add up, on one edge or several" with scenarios {
  (arguments, shown, summary) = each(
    (
      "6x6 --left 1 --right 2 --top 2 --bottom 1 --seed 4",
      four_crease_maze,
      "40 moves, with 4 folds",
    ),
    ("9x4 --right 3 --right 1 --seed 9 --seed 2", nested_flap_maze, "31 moves, with 2 folds"),
  )

  with_tool(() => {
    run = run_command(arguments)
    expect run.exit_code == 0 and run.stdout == shown and run.stderr.contains(summary)
  })
}

// The order in which mazes are tried

test "the first search's maze is offered if it fits" with scenarios {
  (arguments, shown, summary) = each(
    ("5x5 --left 2 --seed 0", one_fold_maze, "19 moves"),
    ("5x5 --left 2 --seed 0 --folds 1 --moves 19-19", one_fold_maze, "19 moves"),
    ("6x6 --left 2 --top 2 --seed 133 --folds 2", two_fold_maze, "2 folds"),
  )

  with_tool(() => {
    run = run_command(arguments)
    expect run.exit_code == 0 and run.stdout == shown and run.stderr.contains(summary)
  })
}

test "the second search's maze is offered if nothing before it fits" with scenarios {
  (arguments, shown, summary) = each(
    ("6x6 --bottom 2 --moves 8-9 --seed 1", short_maze, "9 moves, with 1 fold."),
    ("6x5 --left 1 --walls walls.txt --seed 0 --folds 2", one_way_maze, "13 moves, with 2 folds"),
  )

  with_tool(() => {
    write_file("walls.txt", two_ways)
    run = run_command(arguments)
    expect run.exit_code == 0 and run.stdout == shown and run.stderr.contains(summary)
  })
}

const room_run = "10x12 --left 1 --bottom 4 --walls walls.txt --seed 0"

test "a closed room gets the maze that --moves 1-9999 gives" with scenarios {
  with_tool(() => {
    write_file("walls.txt", closed_room)
    run = run_command(room_run)
    expect run.exit_code == 0 and run.stdout == maze_around_room and run.stderr.contains("39 moves")

    files = saved_pair(0)
    expect run_command("{room_run} --moves 1-9999") == run
    expect saved_pair(0) == files
  })
}

test "a closed room with --folds gets its own second search" with scenarios {
  with_tool(() => {
    write_file("walls.txt", closed_room)
    run = run_command("{room_run} --folds 3")
    expect run.exit_code == 0 and run.stdout == three_fold_maze_around_room
    expect run.stderr.contains("3 folds")
  })
}

test "a maze that's drawn in full is offered" with scenarios {
  (arguments, walls) =
    each(("2x3 --bottom 1", goal_under_flap), ("5x2 --left 1 --left 2", door_on_crease))
  with_tool(() => {
    write_file("walls.txt", walls)
    run = run_command("{arguments} --walls walls.txt --seed 1")
    expect run.exit_code == 0 and run.stdout == "# Maze 1\n\n{walls}"
  })
}

test "a maze that's drawn in full is offered if it fits" with scenarios {
  with_tool(() => {
    write_file("walls.txt", folded_twice)
    run = run_command("5x4 --left 2 --walls walls.txt --seed 0 --folds 2")
    expect run.exit_code == 0 and run.stdout == "# Maze 0\n\n{folded_twice}"
    expect run.stderr.ends_with("The solution has 18 moves, with 2 folds.\n")
  })
}

// Runs that have no maze to offer

test "a run with no difficulty that has no maze names no option" with scenarios {
  with_tool(() => {
    write_file("walls.txt", shut_in_goal)
    expect run_command("5x3 --left 2 --walls walls.txt --seed 1") == CommandResult {
      exit_code: 1,
      stderr: "paper-maze: found no maze that needs every crease. Try a larger grid, or fewer creases or walls\n",
    }
  })
}

test "a near miss isn't offered" with scenarios {
  (asked, named) = each(
    ("--folds 1", "--folds 1"),
    ("--moves 1-17", "--moves 1-17"),
    ("--moves 19-30 --folds 2", "--folds 2 and --moves 19-30"),
  )

  with_tool(() => {
    write_file("walls.txt", folded_twice)
    expect run_command("5x4 --left 2 --walls walls.txt --seed 0 {asked}") == none_found(named)
    expect saved_pair(0) == (none, none)
  })
}

test "a flap that's drawn with no room for a door is refused" with scenarios {
  with_tool(() => {
    corners = "+   +   +   +"
    write_file("walls.txt", "BACK\n{corners}\n|\n{corners}\n|\n{corners}\n")
    for seed in ["", " --seed 1"] {
      expect run_command("3x2 --right 1 --walls walls.txt{seed}")
        == refusal("the right flap has no room for a door: leave a gap in the back's border")
    }

    expect saved_pair(1) == (none, none)
    expect run_command("3x2 --left 1 --walls walls.txt --seed 1").exit_code == 0
  })
}

test "a flap with no room for a door is refused even if the walls keep S from G" with scenarios {
  with_tool(() => {
    write_file("walls.txt", door_on_crease.replace("  :     G |", "  :   | G |"))
    expect run_command("5x2 --left 1 --left 2 --walls walls.txt")
      == refusal("the left flap has no room for a door: leave a gap in the back's border")
  })
}

test "a flap with no room for a door is refused just where it is with no difficulty"
    with scenarios {
  with_tool(() => {
    write_file("walls.txt", door_on_crease)
    expect run_command("5x2 --left 1 --left 2 --walls walls.txt --folds 2").exit_code == 0
    expect run_command("5x2 --left 1 --left 2 --walls walls.txt --folds 3")
      == none_found("--folds 3")
    expect run_command("5x2 --left 1 --walls walls.txt --folds 3")
      == refusal("the left flap has no room for a door: leave a gap in the back's border")
  })
}
