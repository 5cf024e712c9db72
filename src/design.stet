// What the user chose: the grid, the creases, any drawing and the difficulty.
import ./difficulty { Difficulty, any_difficulty }
import ./puzzle { Creases }
import ./sheet { Sheet, Square }

// `drawn` has the walls that must be in the puzzle.
pub data Design {
  drawn: Sheet,
  creases: Creases,
  start: Square? = none,
  goal: Square? = none,
  difficulty: Difficulty = any_difficulty,
}
