// What's in the PDF files that the real main saves. The scripts in test/ check their ink.
import server/scenarios { read_file, run_command }
import ./main { saved_pair, with_tool }

test "the maze is saved as two pages, apart from its solution, in a new folder" with scenarios {
  with_tool(() => {
    expect run_command("5x4 --left 1 --seed 7 --paper letter -o new/mazes").exit_code == 0
    file = read_file("new/mazes/maze-7.pdf") else panic("it wasn't saved")
    expect file.contains("/Count 2") and file.contains("[0 0 612.00 792.00]")
    steps = read_file("new/mazes/solution-7.pdf") else panic("the solution wasn't saved")
    expect steps.contains("Step 1") and not file.contains("Step 1")
  })
}

test "the front page gives the number of folds, just if it was asked for" with scenarios {
  (arguments, line) = each(
    ("5x5 --left 2 --seed 0 --folds 1", "This maze takes 1 fold. It can't be done in fewer."),
    (
      "6x6 --left 2 --top 2 --seed 0 --folds 2",
      "This maze takes 2 folds. It can't be done in fewer.",
    ),
    ("5x5 --left 2 --seed 0 --moves 19-19", ""),
  )

  with_tool(() => {
    expect run_command(arguments).exit_code == 0
    file = read_file("maze-0.pdf") else panic("it wasn't saved")
    (front, _) = file.cut_text("endstream")
    expect if line == "" {
      not file.contains("This maze takes")
    } else {
      front.contains("({line})")
    }
  })
}

// Returns the size in points of each crease's letter in a PDF.
fn crease_letter_sizes(file: Str) -> List<F64> {
  file.lines()
    .filter(line => ["A", "B", "C", "D"].any(letter => line.ends_with("({letter}) Tj ET")))
    .map(line => line.cut_text(" Tf").0.cut_last(' ').1?.to_float() else panic("it has no size"))
}

test "the crease letters in a large maze's solution are at least 6 points" with scenarios {
  arguments = each("32x32 --left 8 --right 5 --top 9 --bottom 7", "16x20 --left 4")
  with_tool(() => {
    expect run_command("{arguments} --seed 2").exit_code == 0
    file = read_file("solution-2.pdf") else panic("it wasn't saved")
    expect crease_letter_sizes(file).min() is some(smallest) and smallest >= 6.0
  })
}

// Printing on one side

// Returns the text of a PDF, apart from single letters and blank lines.
fn sentences_of(file: Str) -> List<Text> {
  file.lines()
    .filter_map(line => line.cut_text(" Td (").1)
    .map(rest => "{rest.trim_suffix(") Tj ET")}")
    .filter(text => text.size > 1)
}

test "a one-sided maze is one page, with another first line to its rules" with scenarios {
  with_tool(() => {
    arguments = "6x9 --left 2 --top 2 --folds 3 --seed 7 --paper letter"
    expect run_command(arguments).exit_code == 0
    two_sided = read_file("maze-7.pdf") else panic("it wasn't saved")
    expect run_command("{arguments} --one-sided").exit_code == 0
    file = read_file("maze-7.pdf") else panic("it wasn't saved")
    expect file.contains("/Count 1 ") and file.contains("[0 0 612.00 792.00]")
    expect two_sided.contains("/Duplex") and not file.contains("/Duplex")

    var expected = sentences_of(two_sided)
    expect expected.pop() == "Folding maze 7: the back"
    expected[1] = "Cut out both halves as one piece, along the middle of the border. Fold in half, ink outside, and glue."
    expect sentences_of(file) == expected
  })
}

test "--one-sided changes only the maze's PDF and one message" with scenarios {
  arguments = each("5x7 --left 2", "9x4 --top 1 --moves 20-30 --paper letter")
  with_tool(() => {
    two_sided = run_command("{arguments} --seed 7")
    (maze_file, solution_file) = saved_pair(7)
    run = run_command("{arguments} --seed 7 --one-sided")
    expect run.exit_code == 0 and run.stdout == two_sided.stdout
    expect run.stderr.lines() == [
      "Saved maze-7.pdf, to print on one side, and solution-7.pdf.",
      two_sided.stderr.lines()[1],
    ]
    expect saved_pair(7).0 != maze_file and saved_pair(7).1 == solution_file
  })
}
