// How the real main saves a maze and its solution.
import sim
import tasks
import server/scenarios { main_host, read_file, run_command, write_file }
import ./main { saved_pair, with_tool }

// Which files a run replaces

test "the same number replaces both files" with scenarios {
  with_tool(() => {
    for name in ["maze-7.pdf", "solution-7.pdf"] { write_file(name, "old") }
    expect run_command("5x4 --left 1 --seed 7").exit_code == 0
    for name in ["maze-7.pdf", "solution-7.pdf"] {
      expect read_file(name)?.starts_with("%PDF") == true
    }
  })
}

test "a new maze doesn't replace one that happens to have its number" with scenarios {
  with_tool(() => {
    expect run_command("5x4 --left 1 --seed 7").exit_code == 0
    earlier = read_file("maze-7.pdf")
    Random.below.answer_next(7)
    expect run_command("6x5 --top 2").exit_code == 0
    expect read_file("maze-7.pdf") == earlier
  })
}

test "a new maze changes no file, whichever are there and whatever is drawn" with scenarios {
  (present, drawn) = (each(0..16), each(0..2))
  names = ["maze-0.pdf", "solution-0.pdf", "maze-1.pdf", "solution-1.pdf"]
  var paths = List<Text>()
  for bit, name in names {
    if present & (1 << bit) != 0 { paths.push("mazes/{name}") }
  }

  with_tool(() => {
    for path in paths { write_file(path, "old") }
    Random.below.answer_next(drawn)
    expect run_command("3x2 --left 1 -o mazes").exit_code == 0
    for path in paths { expect read_file(path) == "old" }
  })
}

// Saves that fail

test "a maze that can't be saved isn't shown" with scenarios {
  (option, contents) = each(("-o", ""), ("--out", "not a folder\n"))
  with_tool(() => {
    write_file("taken", contents)
    run = run_command("5x4 --left 1 --seed 7 {option} taken")
    expect run.exit_code == 3 and run.stdout == "" and run.stderr.contains("taken")
    expect read_file("taken") == contents and saved_pair(7) == (none, none)
  })
}

test "nothing is saved among the devices, apart from /dev/shm" with scenarios {
  (folder, exit_code) = each(("/dev", 3), ("/dev/shm", 0))
  with_tool(() => {
    expect run_command("3x2 --left 1 --seed 7 -o {folder}").exit_code == exit_code
    expect (read_file("{folder}/maze-7.pdf") is not none) == (exit_code == 0)
  })
}

test "a failed save never leaves a new maze without its solution" with scenarios {
  (blocked, other) = each(("solution", "maze"), ("maze", "solution"))
  with_tool(() => {
    write_file("{blocked}-7.pdf/in-the-way", "")
    run = run_command("5x4 --left 1 --seed 7")
    expect run.exit_code == 3 and run.stdout == ""
    expect read_file("{other}-7.pdf") is none
  })
}

test "a maze that can't be replaced keeps its solution" with scenarios {
  with_tool(() => {
    expect run_command("3x2 --left 1 --seed 7").exit_code == 0
    earlier = saved_pair(7)
    main_host().edit_disk(disk => disk.denied.push("maze-7.pdf"))
    expect run_command("2x3 --top 1 --seed 7").exit_code == 3
    main_host().edit_disk(disk => disk.denied.clear())
    expect saved_pair(7) == earlier
  })
}

test "a full disk replaces both files or neither" with scenarios {
  free_bytes = 1000 * each(0..16)
  with_tool(() => {
    for name in ["maze-7.pdf", "solution-7.pdf"] { write_file(name, "old") }
    main_host().edit_disk(disk => { disk.free_bytes = free_bytes })
    is_saved = run_command("3x2 --left 1 --seed 7").exit_code == 0
    for name in ["maze-7.pdf", "solution-7.pdf"] {
      expect read_file(name)?.ends_with(if is_saved { "%%EOF\n" } else { "old" }) == true
    }
  })
}

test "whatever cuts a save short, any maze that's left is beside its own solution" with scenarios {
  with_tool(() => {
    expect run_command("2x3 --top 1 --seed 7").exit_code == 0
    later = saved_pair(7)
    expect run_command("3x2 --left 1 --seed 7").exit_code == 0
    earlier = saved_pair(7)

    run = simulate(() => run_command("2x3 --top 1 --seed 7"))
    left = saved_pair(7)
    expect left == later or (run.exit_code != 0 and (left == earlier or left.0 is none))
  })
}

// Runs that save at the same time

test "two runs at once leave what they would one after the other" with scenarios {
  has_earlier_pair = each(false, true)
  with_tool(() => {
    if has_earlier_pair { expect run_command("3x2 --left 1 --seed 5").exit_code == 0 }
    scenarios.check_concurrent("5x7 --left 2 --seed 5", "6x7 --left 2 --seed 5")
  })
}

// These save different mazes with one number. They name one folder in different ways.
const rivals: List<Text> = [
  "3x2 --left 1 --seed 7",
  "2x3 --top 1 --seed 7 -o .",
  "3x2 --right 1 --seed 7 -o ../here",
]

fn pair_from(arguments: Str) -> (Text?, Text?) {
  expect run_command(arguments).exit_code == 0
  saved_pair(7)
}

test "however several runs overlap or fail, a maze is left with its own solution" with scenarios {
  with_tool(() => {
    pairs = rivals.map(arguments => pair_from(arguments))
    runs = simulate(() => tasks.map(rivals, arguments => run_command(arguments)))
    left = saved_pair(7)
    expect pairs.has(left) or (left.0 is none and runs.any(run => run.exit_code != 0))
  })
}

test "a run that's killed at any point holds up no later one" with scenarios {
  operation = each(1..=40)
  with_tool(() => {
    later = pair_from(rivals[1])
    (_, killed) = sim.pause_at_file_operation(
      operation,
      1m,
      () => run_command(rivals[0]),
      caller => sim.kill(caller),
    )

    if operation == 40 { expect killed is none }  // So no operation was left out.
    expect pair_from(rivals[1]) == later
  })
}

test "a run that can't take its turn replaces neither file" with scenarios {
  with_tool(() => {
    earlier = pair_from(rivals[0])
    main_host().edit_disk(disk => disk.denied.push(".paper-maze.lock"))
    expect run_command(rivals[1]).exit_code == 3 and saved_pair(7) == earlier
  })
}
