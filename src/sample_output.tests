// What the terminal shows for some commands. A number has to make the same maze in every version,
// so these never change.

// Every sketch begins with this.
pub const sketch_heading = """
  # Type over the spaces to draw walls: | below a corner, and --- between two. Dots are creases.
  # You may put an S and a G on the front, for the start and the goal.
  # The back is shown turned over. Leave gaps in its edges, as they're the doors of the flaps.
  """

// 3x4 --left 1 --sketch
pub const blank_sketch = """
  # Type over the spaces to draw walls: | below a corner, and --- between two. Dots are creases.
  # You may put an S and a G on the front, for the start and the goal.
  # The back is shown turned over. Leave gaps in its edges, as they're the doors of the flaps.

  FRONT
  +   +   +   +
      :
  +   +   +   +
      :
  +   +   +   +
      :
  +   +   +   +
      :
  +   +   +   +

  BACK
  +   +   +   +
          :
  +   +   +   +
          :
  +   +   +   +
          :
  +   +   +   +
          :
  +   +   +   +

  """

// 3x3 --right 1 --bottom 1 --sketch, with the walls of `loose_back`
pub const sketch_of_loose_back = """
  # Type over the spaces to draw walls: | below a corner, and --- between two. Dots are creases.
  # You may put an S and a G on the front, for the start and the goal.
  # The back is shown turned over. Leave gaps in its edges, as they're the doors of the flaps.

  FRONT
  +   +   +   +
          :
  +   +   +   +
          :
  + . + . + . +
          :
  +   +   +   +

  BACK
  +   +   +---+
      |
  +   +   +   +
      :
  + . + . + . +
      :
  +---+   +   +

  """

// 5x5 --left 2 --seed 0
pub const one_fold_maze = """
  # Maze 0

  FRONT
  +---+---+---+---+---+
  |       :   | G |   |
  +---+---+   +   +   +
  |   |   :           |
  +   +   +   +---+---+
  |   |   |   |       |
  +   +   +---+---+   +
  |   |   |           |
  +   +   +   +---+---+
  |       :   |     S |
  +---+---+---+---+---+

  BACK
  +---+---+---+---+---+
  |       |   :       |
  +---+   +   +---+   +
  |       |   :   |   |
  +   +---+---+   +---+
  |   |   |   :
  +   +   +   +   +---+
  |       |   |       |
  +   +   +   +   +---+
  |   |       |
  +---+---+---+---+---+

  """

// 6x6 --left 2 --top 2 --seed 133
pub const two_fold_maze = """
  # Maze 133

  FRONT
  +---+---+---+---+---+---+
  |   | S :       |   |   |
  +   +---+   +   +   +   +
  |       :   |           |
  + . +---+ . +---+---+ . +
  |   |   :           |   |
  +---+   +---+---+---+   +
  |       |       |   |   |
  +   +---+   +   +   +---+
  |       :   |   |       |
  +   +---+---+   +---+   +
  |       :   |       | G |
  +---+---+---+---+---+---+

  BACK
  +---+   +---+---+---+---+
  |   |   |       |       |
  +   +   +---+   +   +   +
  |           |   :   |   |
  + . + . +---+---+ . +---+
  |   |   |       |
  +   +---+---+   +---+   +
  |       |   |   :       |
  +   +---+   +   +   +---+
  |   |       |   |       |
  +   +   +   +---+   +---+
  |   |   |       :
  +---+---+---+---+---+---+

  """

// 6x9 --left 2 --top 2 --folds 3 --seed 1
pub const three_fold_maze = """
  # Maze 1

  FRONT
  +---+---+---+---+---+---+
  |   |   :   |           |
  +   +---+   +---+---+   +
  |       |   |       |   |
  + . + . + . + . + . + . +
  |   |   :   |   |   |   |
  +   +   +---+   +---+   +
  |   |   |   |   | S |   |
  +   +   +   +   +   +   +
  |   |   | G |   |   |   |
  +   +   +---+   +   +   +
  |   |   :   |   |   |   |
  +---+   +---+   +   +---+
  |       |       |   |   |
  +---+   +   +---+   +   +
  |       |   |           |
  +   +---+   +---+---+   +
  |       :           |   |
  +---+---+---+---+---+---+

  BACK
  +   +---+---+   +---+---+
  |           |   :   |
  +   +   +   +   +---+   +
  |   |   |       :   |
  + . + . +---+---+---+---+
  |   |       |   |       |
  +---+---+   +   +   +---+
  |               |   |
  +---+---+   +   +   +---+
  |       |   |   :       |
  +---+   +---+---+---+---+
  |       |   |   :       |
  +   +   +   +   +---+   +
  |   |   |       |   |   |
  +   +---+   +---+   +   +
  |           |   :   |
  +   +---+---+   +---+   +
  |           |   :
  +---+---+---+---+---+---+

  """

// 6x6 --left 1 --right 2 --top 2 --bottom 1 --seed 4
pub const four_crease_maze = """
  # Maze 4

  FRONT
  +---+---+---+---+---+---+
  |   :   | S |   :   |   |
  +   +---+   +   +   +   +
  |   :           |       |
  +---+---+---+---+---+---+
  |   :       |   | G     |
  +   +---+---+   +---+   +
  |   :   |   |   |   |   |
  +   +---+   +   +   +   +
  |   |       |   :   |   |
  + . +---+---+---+ . + . +
  |   :           :   |   |
  +---+---+---+---+---+---+

  BACK
  +---+---+   +---+   +---+
  |       |   |   |   |
  +   +   +   +   +   +---+
      |   |           |
  +---+ . +---+---+ . +---+
          |           :   |
  +---+---+   +---+---+---+
  |   |   :           |   |
  +   +   +---+---+---+   +
  |       :   |       |
  +---+---+---+---+ . +---+
  |       :           |   |
  +   +---+---+   +---+   +

  """

// 9x4 --right 3 --right 1 --seed 2
pub const nested_flap_maze = """
  # Maze 2

  FRONT
  +---+---+---+---+---+---+---+---+---+
  |               |       :       : S |
  +   +---+   +---+   +---+---+---+---+
  |   |       |   |       :       |   |
  +---+   +---+   +---+---+---+---+   +
  | G     |               :       |   |
  +---+---+   +---+   +---+   +---+   +
  |               |       |       :   |
  +---+---+---+---+---+---+---+---+---+

  BACK
  +---+---+---+---+---+---+---+---+---+
      :       |   |                   |
  +---+   +   +   +   +---+---+   +   +
      |   |   |       |   |       |   |
  +   +   +   +---+---+   +   +---+   +
      |   |   :           |       |   |
  +---+---+   +---+---+   +---+   +   +
      :       |                   |   |
  +---+---+---+---+---+---+---+---+---+

  """

// 6x6 --bottom 2 --moves 8-9 --seed 1
pub const short_maze = """
  # Maze 1

  FRONT
  +---+---+---+---+---+---+
  |       |           |   |
  +   +---+---+   +   +   +
  |   |   | G     |       |
  +   +   +   +---+---+---+
  |       |       |       |
  +   +   +---+   +   +   +
  |   |       |       |   |
  + . +---+ . +---+---+ . +
  |       |     S |   |   |
  +---+---+---+---+   +   +
  |                       |
  +---+---+---+---+---+---+

  BACK
  +---+---+---+---+---+---+
  |           |           |
  +   +---+   +---+---+   +
  |   |   |               |
  +   +   +---+---+---+   +
  |       |       |       |
  +   +---+   +   +---+   +
  |           |       |   |
  + . +---+---+ . + . + . +
  |   |   |   |   |   |   |
  +---+   +   +---+   +---+
  |   |   |           |   |
  +   +   +---+   +   +   +

  """

// 5x7 --left 2 --seed 0
pub const tall_maze = """
  # Maze 0

  FRONT
  +---+---+---+---+---+
  |   |   |   |       |
  +   +   +   +---+   +
  |       :       |   |
  +   +---+---+   +   +
  |   |   :   |   | G |
  +   +   +---+   +---+
  |   |   |   |       |
  +   +   +   +---+   +
  |   |   :   |       |
  +   +   +---+---+   +
  |   |   :   |       |
  +   +   +---+   +---+
  | S     |           |
  +---+---+---+---+---+

  BACK
  +---+---+---+---+---+
  |   |       |   |
  +   +---+   +   +   +
  |       |   |       |
  +   +---+   +   +---+
  |       |   |       |
  +---+   +   +   +---+
  |       |   :   |
  +   +---+---+   +---+
  |           :       |
  +   +---+---+   +---+
  |           |       |
  +   +---+   +---+   +
  |       |   :   |
  +---+---+---+---+---+

  """

// 5x3 --left 2 --seed 1, with the walls of `front_with_start`
pub const maze_around_start = """
  # Maze 1

  FRONT
  +---+---+---+---+---+
  | S     :   |       |
  +---+---+   +---+   +
  |       :       | G |
  +   +   +---+---+---+
  |   |   :           |
  +---+---+---+---+---+

  BACK
  +---+---+---+---+---+
  |           :   |
  +   +---+   +   +   +
  |   |       |       |
  +   +   +---+   +---+
  |   |       |
  +---+---+---+---+---+

  """

// 5x7 --left 2 --seed 3, with the walls of `goal_in_nook`
pub const maze_around_nook = """
  # Maze 3

  FRONT
  +---+---+---+---+---+
  |       :   |     G |
  +---+   +---+---+---+
  |       :   |       |
  +   +---+   +---+   +
  |   |   :           |
  +---+---+   +   +   +
  |       :   |   |   |
  +   +---+   +---+   +
  |   |   :   |       |
  +   +---+---+---+---+
  |       :           |
  +---+---+---+   +   +
  |       :       | S |
  +---+---+---+---+---+

  BACK
  +---+---+---+---+---+
  |       |   :
  +   +   +---+   +---+
  |   |   |   |   |
  +   +---+   +   +---+
  |           :   |   |
  +   +---+---+   +   +
  |           |   |   |
  +   +   +   +   +   +
  |   |   |   |   |
  +   +   +---+   +   +
  |   |       |   |   |
  +   +---+   +   +   +
  |       |   |       |
  +---+---+---+---+---+

  """

// 10x12 --left 1 --bottom 4 --seed 0, with the walls of `closed_room`
pub const maze_around_room = """
  # Maze 0

  FRONT
  +---+---+---+---+---+---+---+---+---+---+
  |   :                       |           |
  +   +   +   +---+---+---+   +   +---+   +
  |   |   |       |               |   |   |
  +   +---+---+   +---+---+---+---+   +   +
  |   :   |       |         S     |       |
  +---+---+   +---+---+---+   +---+   +---+
  |   |           |       |       |       |
  +   +---+   +   +   +   +---+   +---+   +
  |   :   |   |   |   |       |   |   |   |
  +---+   +   +   +   +---+---+   +   +   +
  |   |       |   |         G |   |       |
  +   +---+---+---+---+---+---+---+   +   +
  |   |       |                   |   |   |
  +   +   +   +---+---+---+   +   +   +   +
  |   |   |       |           |   |   |   |
  + . + . +---+ . +---+ . +---+ . + . +---+
  |   |       |           |       |       |
  +   +---+   +---+---+---+   +   +---+   +
  |   :       |       |       |           |
  +---+   +---+---+   +---+---+---+   +---+
  |   :           |   |       |           |
  +---+---+   +---+   +   +   +   +---+---+
  |   :               |   |               |
  +---+---+---+---+---+---+---+---+---+---+

  BACK
  +---+---+---+---+---+---+---+---+---+---+
  |       |           |               :   |
  +   +---+   +---+   +   +---+   +---+   +
  |   |       |       |   |           |   |
  +   +   +---+---+   +---+---+---+   +---+
  |   |           |   |           |   |
  +   +---+---+   +---+   +---+   +   +---+
  |   |       |           |       |   |
  +   +   +   +   +---+---+   +---+   +   +
  |   |   |       |   |       |       |   |
  +   +   +---+---+   +   +---+---+   +   +
  |           |       |   |           |
  +   +---+---+   +   +   +   +---+---+---+
  |   |           |       |           :   |
  +   +   +---+   +---+---+---+---+---+   +
  |   |   |       |       |           :   |
  + . + . +---+ . +---+ . + . +---+---+ . +
  |   |   |   |   |       |           |   |
  +---+   +   +---+---+   +---+---+   +---+
  |           |               |       |
  +   +---+   +   +---+---+   +   +---+---+
  |       |       |       |           |   |
  +---+   +   +---+   +---+---+---+---+   +
  |   |   |   |   |                   :   |
  +   +---+   +   +   +---+---+---+---+   +

  """

// The same, with --folds 3
pub const three_fold_maze_around_room = """
  # Maze 0

  FRONT
  +---+---+---+---+---+---+---+---+---+---+
  |   :           |                       |
  +   +---+   +---+   +---+---+---+---+   +
  |   :   |   |       |                   |
  +---+   +---+   +---+---+---+---+---+   +
  |   :   |       |       | S |   |       |
  +   +---+   +---+   +---+   +   +   +---+
  |   :       |   |       |       |       |
  +---+   +---+   +   +   +---+   +   +   +
  |   :   |   |   |   |       |   |   |   |
  +   +   +   +   +---+   +   +---+   +---+
  |   |   |   |   |       | G     |   |   |
  +   +   +   +   +---+---+---+---+   +   +
  |   |   |   |       |   |       |       |
  +   +   +   +---+   +   +   +   +---+---+
  |   |   |       |           |           |
  +---+ . +---+ . +---+ . + . +---+---+ . +
  |   :           |   |   |   |       |   |
  +   +---+   +---+   +   +---+   +   +   +
  |   :   |       |   |   |   |   |       |
  +   +   +---+   +   +   +   +   +---+---+
  |   |       |       |   |   |       |   |
  +   +---+---+---+---+   +   +---+   +   +
  |   |                   |               |
  +---+---+---+---+---+---+---+---+---+---+

  BACK
  +---+---+---+---+---+---+---+---+---+---+
  |   |           |           |       |
  +   +   +---+   +   +---+---+   +   +---+
  |       |       |   |   |       |   |   |
  +   +---+   +---+   +   +   +---+---+   +
  |       |               |   |       :   |
  +---+   +   +---+   +   +   +   +---+---+
  |       |       |   |   |           |
  +---+---+---+   +---+---+   +---+---+---+
  |   |           |           |       :   |
  +   +   +---+---+---+---+   +   +---+---+
  |   |       |   |           |   |   :
  +   +   +   +   +---+   +---+   +   +---+
  |       |   |   |       |   |   |   :   |
  +   +   +   +   +   +   +   +   +---+---+
  |   |   |   |       |   |   |   |   :   |
  + . +---+ . +---+---+ . + . + . +---+ . +
  |       |   |       |           |   :   |
  +   +   +---+   +   +   +---+---+   +---+
  |   |   |       |       |           :   |
  +---+   +   +---+---+---+---+---+---+   +
  |               |               |   |
  +---+---+---+   +---+   +---+   +   +   +
  |           |   |       |       |   :
  +   +---+   +   +---+   +   +---+---+---+

  """

// 6x5 --left 1 --seed 0 --folds 2, with the walls of `two_ways`. One new wall shuts the way around.
pub const one_way_maze = """
  # Maze 0

  FRONT
  +---+---+---+---+---+---+
  |   |     G |   |   |   |
  +---+---+---+---+---+---+
  |   |                   |
  +---+   +---+---+---+   +
  |   |       |   |   |   |
  +---+---+   +---+---+   +
  |   |               |   |
  +---+---+---+---+---+---+
  |   |     S |   |   |   |
  +---+---+---+---+---+---+

  BACK
  +---+---+---+---+---+---+
  |   |   |   |   |   |
  +---+---+---+---+---+   +
  |   |   |   |   |   |
  +---+---+---+---+---+---+
  |   |   |   |   |   |   |
  +---+---+---+---+---+---+
  |   |   |   |   |   |
  +---+---+---+---+---+   +
  |   |   |   |   |   |
  +---+---+---+---+---+---+

  """
