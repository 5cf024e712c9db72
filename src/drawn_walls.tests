// How the real main reads the file that `--walls` names.
import server/scenarios { CommandResult, run_command, write_file }
import ./main { refusal, with_tool }
import ./sample_output { maze_around_start, sketch_heading, sketch_of_loose_back }
import ./sample_walls { back_with_wall, blank_back, front_with_start, loose_back }

test "walls drawn on a sketch are in the maze" with scenarios {
  with_tool(() => {
    var lines = run_command("5x4 --left 1 --sketch").stdout.lines().map(line => "{line}")
    top = lines.find("FRONT") else panic("no front")
    lines[top + 2] = "  S :       |     G"
    lines[top + 5] = "+   +---+---+   +   +"
    write_file("walls.txt", lines.join("\n"))

    run = run_command("5x4 --left 1 --walls walls.txt --seed 1")
    (_, some(front)) = run.stdout.cut_text("FRONT\n") else panic("no front")
    made = front.lines()
    expect made[1][2] == 'S' and made[1][12] == '|' and made[1][18] == 'G'
    expect made[4][4..13] == "+---+---+"
  })
}

test "a sketch shows a drawing of the back alone, with the creases" with scenarios {
  with_tool(() => {
    write_file("walls.txt", loose_back)
    expect run_command("3x3 --right 1 --bottom 1 --walls walls.txt --sketch")
      == CommandResult { stdout: sketch_of_loose_back }
  })
}

test "a drawing that can't be read is refused" with scenarios {
  with_tool(() => {
    expect run_command("5x4 --left 1 --walls walls.txt")
      == refusal("\"walls.txt\": no such file or folder")
    write_file("walls.txt", "FRONT\n+___+   +   +   +   +\n")
    expect run_command("5x4 --left 1 --walls walls.txt")
      == refusal("line 2 of the walls: only - and . may go between two corners")
  })
}

test "a drawing with neither side is refused" with scenarios {
  (walls, last_line) = each(("", 1), ("\u{feff}", 1), ("# Nothing is drawn yet.\n\n", 2))
  purpose = each("--seed 1", "--sketch")
  with_tool(() => {
    write_file("walls.txt", walls)
    expect run_command("5x3 --left 2 --walls walls.txt {purpose}") == refusal(
      "line {last_line} of the walls: expected FRONT or BACK, but the drawing has neither"
    )
  })
}

// Line endings

test "a sketch whose lines end in CR alone is in the maze" with scenarios {
  with_tool(() => {
    write_file(
      "walls.txt",
      "{sketch_heading}\n\n{front_with_start}\n{blank_back}".replace("\n", "\r"),
    )
    run = run_command("5x3 --left 2 --walls walls.txt --seed 1")
    expect run.exit_code == 0 and run.stdout == maze_around_start
  })
}

test "a drawing may mix its line endings" with scenarios {
  var walls = "# Mine\n{front_with_start}".replace("\n", "\r")
  endings = ["\r\n", "\r\n", "\r\n", "\r\r\n", "\n", "\n", "\n", "\n"]
  for at, line in back_with_wall.lines() { walls.add("{line}{endings[at]}") }

  with_tool(() => {
    write_file("walls.txt", walls)
    expect run_command("5x3 --left 2 --walls walls.txt --sketch")
      == CommandResult { stdout: "{sketch_heading}\n\n{front_with_start}\n{back_with_wall}" }
  })
}

test "a CR alone counts in the line number of a mistake" with scenarios {
  with_tool(() => {
    write_file("walls.txt", "# Mine\n{front_with_start}".replace("S", "X").replace("\n", "\r"))
    expect run_command("5x3 --left 2 --walls walls.txt --seed 1") == refusal(
      "line 4 of the walls: only S and G may go in a square. A | has to be right below a +"
    )
  })
}
