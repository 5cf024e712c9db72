// What the terminal shows for some commands. A number has to make the same maze in every version,
// so these never change.

// Every sketch begins with this.
pub const sketch_heading = """
  # Type over the spaces to draw walls: | below a corner, and --- between two. Dots are creases.
  # You may put an S and a G on the front, for the start and the goal.
  # The back is shown turned over. Leave gaps in its edges, as they're the doors of the flaps.
  """

// 3x4 --left 1 --sketch
pub const blank_sketch = """
  # Type over the spaces to draw walls: | below a corner, and --- between two. Dots are creases.
  # You may put an S and a G on the front, for the start and the goal.
  # The back is shown turned over. Leave gaps in its edges, as they're the doors of the flaps.

  FRONT
  +   +   +   +
      :
  +   +   +   +
      :
  +   +   +   +
      :
  +   +   +   +
      :
  +   +   +   +

  BACK
  +   +   +   +
          :
  +   +   +   +
          :
  +   +   +   +
          :
  +   +   +   +
          :
  +   +   +   +

  """

// 5x5 --left 2 --seed 0
pub const one_fold_maze = """
  # Maze 0

  FRONT
  +---+---+---+---+---+
  |       :   | G |   |
  +---+---+   +   +   +
  |   |   :           |
  +   +   +   +---+---+
  |   |   |   |       |
  +   +   +---+---+   +
  |   |   |           |
  +   +   +   +---+---+
  |       :   |     S |
  +---+---+---+---+---+

  BACK
  +---+---+---+---+---+
  |       |   :       |
  +---+   +   +---+   +
  |       |   :   |   |
  +   +---+---+   +---+
  |   |   |   :
  +   +   +   +   +---+
  |       |   |       |
  +   +   +   +   +---+
  |   |       |
  +---+---+---+---+---+

  """

// 6x6 --left 2 --top 2 --seed 133
pub const two_fold_maze = """
  # Maze 133

  FRONT
  +---+---+---+---+---+---+
  |   | S :       |   |   |
  +   +---+   +   +   +   +
  |       :   |           |
  + . +---+ . +---+---+ . +
  |   |   :           |   |
  +---+   +---+---+---+   +
  |       |       |   |   |
  +   +---+   +   +   +---+
  |       :   |   |       |
  +   +---+---+   +---+   +
  |       :   |       | G |
  +---+---+---+---+---+---+

  BACK
  +---+   +---+---+---+---+
  |   |   |       |       |
  +   +   +---+   +   +   +
  |           |   :   |   |
  + . + . +---+---+ . +---+
  |   |   |       |
  +   +---+---+   +---+   +
  |       |   |   :       |
  +   +---+   +   +   +---+
  |   |       |   |       |
  +   +   +   +---+   +---+
  |   |   |       :
  +---+---+---+---+---+---+

  """

// 6x9 --left 2 --top 2 --folds 3 --seed 1
pub const three_fold_maze = """
  # Maze 1

  FRONT
  +---+---+---+---+---+---+
  |   |   :   |           |
  +   +---+   +---+---+   +
  |       |   |       |   |
  + . + . + . + . + . + . +
  |   |   :   |   |   |   |
  +   +   +---+   +---+   +
  |   |   |   |   | S |   |
  +   +   +   +   +   +   +
  |   |   | G |   |   |   |
  +   +   +---+   +   +   +
  |   |   :   |   |   |   |
  +---+   +---+   +   +---+
  |       |       |   |   |
  +---+   +   +---+   +   +
  |       |   |           |
  +   +---+   +---+---+   +
  |       :           |   |
  +---+---+---+---+---+---+

  BACK
  +   +---+---+   +---+---+
  |           |   :   |
  +   +   +   +   +---+   +
  |   |   |       :   |
  + . + . +---+---+---+---+
  |   |       |   |       |
  +---+---+   +   +   +---+
  |               |   |
  +---+---+   +   +   +---+
  |       |   |   :       |
  +---+   +---+---+---+---+
  |       |   |   :       |
  +   +   +   +   +---+   +
  |   |   |       |   |   |
  +   +---+   +---+   +   +
  |           |   :   |
  +   +---+---+   +---+   +
  |           |   :
  +---+---+---+---+---+---+

  """

// 5x7 --left 2 --seed 0
pub const tall_maze = """
  # Maze 0

  FRONT
  +---+---+---+---+---+
  |   |   |   |       |
  +   +   +   +---+   +
  |       :       |   |
  +   +---+---+   +   +
  |   |   :   |   | G |
  +   +   +---+   +---+
  |   |   |   |       |
  +   +   +   +---+   +
  |   |   :   |       |
  +   +   +---+---+   +
  |   |   :   |       |
  +   +   +---+   +---+
  | S     |           |
  +---+---+---+---+---+

  BACK
  +---+---+---+---+---+
  |   |       |   |
  +   +---+   +   +   +
  |       |   |       |
  +   +---+   +   +---+
  |       |   |       |
  +---+   +   +   +---+
  |       |   :   |
  +   +---+---+   +---+
  |           :       |
  +   +---+---+   +---+
  |           |       |
  +   +---+   +---+   +
  |       |   :   |
  +---+---+---+---+---+

  """

// 5x3 --left 2 --seed 1, with the walls of `front_with_start`
pub const maze_around_start = """
  # Maze 1

  FRONT
  +---+---+---+---+---+
  | S     :   |       |
  +---+---+   +---+   +
  |       :       | G |
  +   +   +---+---+---+
  |   |   :           |
  +---+---+---+---+---+

  BACK
  +---+---+---+---+---+
  |           :   |
  +   +---+   +   +   +
  |   |       |       |
  +   +   +---+   +---+
  |   |       |
  +---+---+---+---+---+

  """

// 5x7 --left 2 --seed 3, with the walls of `goal_in_nook`
pub const maze_around_nook = """
  # Maze 3

  FRONT
  +---+---+---+---+---+
  |       :   |     G |
  +---+   +---+---+---+
  |       :   |       |
  +   +---+   +---+   +
  |   |   :           |
  +---+---+   +   +   +
  |       :   |   |   |
  +   +---+   +---+   +
  |   |   :   |       |
  +   +---+---+---+---+
  |       :           |
  +---+---+---+   +   +
  |       :       | S |
  +---+---+---+---+---+

  BACK
  +---+---+---+---+---+
  |       |   :
  +   +   +---+   +---+
  |   |   |   |   |
  +   +---+   +   +---+
  |           :   |   |
  +   +---+---+   +   +
  |           |   |   |
  +   +   +   +   +   +
  |   |   |   |   |
  +   +   +---+   +   +
  |   |       |   |   |
  +   +---+   +   +   +
  |       |   |       |
  +---+---+---+---+---+

  """

// 10x12 --left 1 --bottom 4 --seed 0, with the walls of `closed_room`
pub const maze_around_room = """
  # Maze 0

  FRONT
  +---+---+---+---+---+---+---+---+---+---+
  |   :                       |           |
  +   +   +   +---+---+---+   +   +---+   +
  |   |   |       |               |   |   |
  +   +---+---+   +---+---+---+---+   +   +
  |   :   |       |         S     |       |
  +---+---+   +---+---+---+   +---+   +---+
  |   |           |       |       |       |
  +   +---+   +   +   +   +---+   +---+   +
  |   :   |   |   |   |       |   |   |   |
  +---+   +   +   +   +---+---+   +   +   +
  |   |       |   |         G |   |       |
  +   +---+---+---+---+---+---+---+   +   +
  |   |       |                   |   |   |
  +   +   +   +---+---+---+   +   +   +   +
  |   |   |       |           |   |   |   |
  + . + . +---+ . +---+ . +---+ . + . +---+
  |   |       |           |       |       |
  +   +---+   +---+---+---+   +   +---+   +
  |   :       |       |       |           |
  +---+   +---+---+   +---+---+---+   +---+
  |   :           |   |       |           |
  +---+---+   +---+   +   +   +   +---+---+
  |   :               |   |               |
  +---+---+---+---+---+---+---+---+---+---+

  BACK
  +---+---+---+---+---+---+---+---+---+---+
  |       |           |               :   |
  +   +---+   +---+   +   +---+   +---+   +
  |   |       |       |   |           |   |
  +   +   +---+---+   +---+---+---+   +---+
  |   |           |   |           |   |
  +   +---+---+   +---+   +---+   +   +---+
  |   |       |           |       |   |
  +   +   +   +   +---+---+   +---+   +   +
  |   |   |       |   |       |       |   |
  +   +   +---+---+   +   +---+---+   +   +
  |           |       |   |           |
  +   +---+---+   +   +   +   +---+---+---+
  |   |           |       |           :   |
  +   +   +---+   +---+---+---+---+---+   +
  |   |   |       |       |           :   |
  + . + . +---+ . +---+ . + . +---+---+ . +
  |   |   |   |   |       |           |   |
  +---+   +   +---+---+   +---+---+   +---+
  |           |               |       |
  +   +---+   +   +---+---+   +   +---+---+
  |       |       |       |           |   |
  +---+   +   +---+   +---+---+---+---+   +
  |   |   |   |   |                   :   |
  +   +---+   +   +   +---+---+---+---+   +

  """

// The same, with --folds 3
pub const three_fold_maze_around_room = """
  # Maze 0

  FRONT
  +---+---+---+---+---+---+---+---+---+---+
  |   :           |                       |
  +   +---+   +---+   +---+---+---+---+   +
  |   :   |   |       |                   |
  +---+   +---+   +---+---+---+---+---+   +
  |   :   |       |       | S |   |       |
  +   +---+   +---+   +---+   +   +   +---+
  |   :       |   |       |       |       |
  +---+   +---+   +   +   +---+   +   +   +
  |   :   |   |   |   |       |   |   |   |
  +   +   +   +   +---+   +   +---+   +---+
  |   |   |   |   |       | G     |   |   |
  +   +   +   +   +---+---+---+---+   +   +
  |   |   |   |       |   |       |       |
  +   +   +   +---+   +   +   +   +---+---+
  |   |   |       |           |           |
  +---+ . +---+ . +---+ . + . +---+---+ . +
  |   :           |   |   |   |       |   |
  +   +---+   +---+   +   +---+   +   +   +
  |   :   |       |   |   |   |   |       |
  +   +   +---+   +   +   +   +   +---+---+
  |   |       |       |   |   |       |   |
  +   +---+---+---+---+   +   +---+   +   +
  |   |                   |               |
  +---+---+---+---+---+---+---+---+---+---+

  BACK
  +---+---+---+---+---+---+---+---+---+---+
  |   |           |           |       |
  +   +   +---+   +   +---+---+   +   +---+
  |       |       |   |   |       |   |   |
  +   +---+   +---+   +   +   +---+---+   +
  |       |               |   |       :   |
  +---+   +   +---+   +   +   +   +---+---+
  |       |       |   |   |           |
  +---+---+---+   +---+---+   +---+---+---+
  |   |           |           |       :   |
  +   +   +---+---+---+---+   +   +---+---+
  |   |       |   |           |   |   :
  +   +   +   +   +---+   +---+   +   +---+
  |       |   |   |       |   |   |   :   |
  +   +   +   +   +   +   +   +   +---+---+
  |   |   |   |       |   |   |   |   :   |
  + . +---+ . +---+---+ . + . + . +---+ . +
  |       |   |       |           |   :   |
  +   +   +---+   +   +   +---+---+   +---+
  |   |   |       |       |           :   |
  +---+   +   +---+---+---+---+---+---+   +
  |               |               |   |
  +---+---+---+   +---+   +---+   +   +   +
  |           |   |       |       |   :
  +   +---+   +   +---+   +   +---+---+---+

  """
