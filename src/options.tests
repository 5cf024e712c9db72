// The options that the real main accepts and refuses.
import random
import server/scenarios { read_file, run_command, write_file }
import ./main { refusal, saved_pair, with_tool }
import ./sample_output { maze_around_start, sketch_heading }
import ./sample_walls { back_with_wall, blank_back, front_with_start }

test "a bad size is refused" with scenarios {
  size = each("10", "1x5", "5x33", "5x", "axb", "5x5x5", "99999999999999999999x5")
  with_tool(() => {
    expect run_command("{size} --left 1")
      == refusal("the size has to be like 10x12, with each number from 2 to 32")
  })
}

test "bad creases are refused" with scenarios {
  with_tool(() => {
    count = refusal("choose 1 to 4 creases, with --left, --right, --top or --bottom")
    expect run_command("9x9") == count
    expect run_command("9x9 --left 1 --left 2 --top 1 --top 2 --right 1") == count
    expect run_command("9x9 --top 2 --top 2") == refusal("--top 2 was given twice")
    expect run_command("9x8 --bottom 4") == refusal(
      "--bottom 4 doesn't fit: a flap needs at least one of the 8 rows, and fewer than half, so that there's somewhere to stand"
    )
    expect scenarios.count_files_containing("%PDF") == 0
  })
}

test "a bad number of folds is refused, even for a sketch" with scenarios {
  value = each("1", "0", "13", "-2", "+2", "2.0", "2-3", "two", "", "99999999999999999999")
  sketch = each("", " --sketch")
  with_tool(() => {
    expect run_command("8x8 --left 2 --top 2 --folds={value}{sketch}")
      == refusal("--folds has to be a whole number from 2, which is one for each crease, to 12")
  })
}

test "a bad range of moves is refused, even for a sketch" with scenarios {
  value = each("30-20", "30", "0-5", "5-10000", "-5", "5-", "-5-9", "1-2-3", "+1-9", "a-b", "")
  sketch = each("", " --sketch")
  with_tool(() => {
    expect run_command("8x8 --left 3 --moves={value}{sketch}") == refusal(
      "--moves has to be like 30-45, with each number from 1 to 9999, and the lower one first"
    )
  })
}

test "a sketch ignores any difficulty that's allowed" with scenarios {
  asked = each("--folds 2", "--folds 12", "--moves 1-1", "--moves 1-9999", "--moves 9999-9999")
  with_tool(() => {
    sketch = "8x8 --left 2 --top 2 --sketch"
    expect run_command("{sketch} {asked}") == run_command(sketch)
  })
}

test "--one-sided changes neither a sketch nor the refusal of an option" with scenarios {
  (arguments, exit_code, named) =
    each(("3x4 --left 1 --sketch", 0, ""), ("4x7 --left 2", 2, "--left"))

  with_tool(() => {
    run = run_command("{arguments} --one-sided")
    expect run.exit_code == exit_code and run.stderr.contains(named)
    expect run == run_command(arguments)
  })
}

test "--one-sided is in the help, and takes no value" with scenarios {
  with_tool(() => {
    expect run_command("--help").stdout.contains("--one-sided  ")
    expect run_command("5x7 --left 2 --one-sided=yes").exit_code == 2
  })
}

// Options that are repeated

const second_walls = "--walls can be given just once. Put both sides in one file"

test "a side in each of two files is refused" with scenarios {
  with_tool(() => {
    write_file("front.txt", front_with_start)
    write_file("back.txt", back_with_wall)
    expect run_command("5x3 --left 2 --walls front.txt --walls back.txt --seed 1")
      == refusal(second_walls)
    expect read_file("maze-1.pdf") is none
  })
}

test "however --walls is given, the drawing is read or the run is refused" (seed: u32)
    with scenarios {
  var rng = random.new(seed), words: List<Text> = ["5x3", "--left 2", "--seed 1"]
  files = List.filled_by(rng.between(1, 3), _ => ["a.txt", "b.txt", "--walls"][rng.below(3)])
  for file in files {
    words.push(if rng.chance(0.5) { "--walls ./{file}" } else { "--walls={file}" })
  }

  is_sketch = rng.chance(0.5)
  if is_sketch { words.push("--sketch") }
  rng.shuffle(edit words)

  with_tool(() => {
    for file in files { write_file(file, front_with_start) }
    run = run_command(words.join(" "))
    if files.size > 1 {
      expect run == refusal(second_walls)
    } else {
      expect run.stdout
        == if is_sketch {
          "{sketch_heading}\n\n{front_with_start}\n{blank_back}"
        } else {
          maze_around_start
        }
    }
  })
}

test "any other option that's repeated, apart from a crease, takes its last value" with scenarios {
  (first, last) = each(
    ("--seed 1", "--seed 7"),
    ("--folds 2", "--folds 1"),
    ("--moves 1-2", "--moves 1-99"),
    ("--paper letter", "--paper a4"),
    ("--out elsewhere", "-o ."),
    ("--one-sided", "--one-sided"),
  )

  with_tool(() => {
    repeated = (run_command("5x3 --left 2 --seed 7 {first} {last}"), saved_pair(7))
    expect repeated.0.exit_code == 0
    expect repeated == (run_command("5x3 --left 2 --seed 7 {last}"), saved_pair(7))
  })
}
