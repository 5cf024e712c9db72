// Drawings for the tests to give to `--walls`.

// The two sides of a 5x3 sketch with `--left 2`. README.md shows this front.
pub const front_with_start = """
  FRONT
  +   +   +   +   +   +
    S     :   |
  +---+---+   +   +   +
          :
  +   +   +   +   +   +
          :
  +   +   +   +   +   +

  """

pub const blank_back = """
  BACK
  +   +   +   +   +   +
              :
  +   +   +   +   +   +
              :
  +   +   +   +   +   +
              :
  +   +   +   +   +   +

  """

pub const back_with_wall = """
  BACK
  +   +   +   +   +   +
      |       :
  +   +   +   +   +   +
              :
  +   +   +   +   +   +
              :
  +   +   +   +   +   +

  """

// A 3x3 back with no front, a comment, a heading in lower case and a short dash.
pub const loose_back = """
  # Only the back
  back
  +   +   + - +
      |
  +   +   +   +

  +   +   +   +

  +---+   +   +

  """

// With `5x3 --left 2`, no flap reaches G.
pub const shut_in_goal = """
  FRONT
  +   +   +   +   +---+
                  | G |
  +   +   +   +   +---+

  +   +   +   +   +   +

  +   +   +   +   +   +

  """

// For `5x7 --left 2`.
pub const goal_in_nook = """
  FRONT
  +   +   +   +   +   +
              |     G
  +   +   +   +   +   +
              |
  +   +   +   +---+   +

  +   +   +   +   +   +

  +   +   +   +   +   +

  +   +   +   +   +   +

  +   +   +   +   +   +
                    S
  +   +   +   +   +   +

  """

// With `10x12 --left 1 --bottom 4`, only the second search finds a maze.
pub const closed_room = """
  FRONT
  +   +   +   +   +   +   +   +   +   +   +

  +   +   +   +   +   +   +   +   +   +   +

  +   +   +   +   +---+---+---+---+   +   +
                  |         S     |
  +   +   +   +   +   +   +   +   +   +   +
                  |               |
  +   +   +   +   +   +   +   +   +   +   +
                  |               |
  +   +   +   +   +   +   +   +   +   +   +
                  |         G     |
  +   +   +   +   +---+---+---+---+   +   +

  +   +   +   +   +   +   +   +   +   +   +

  +   +   +   +   +   +   +   +   +   +   +

  +   +   +   +   +   +   +   +   +   +   +

  +   +   +   +   +   +   +   +   +   +   +

  +   +   +   +   +   +   +   +   +   +   +

  +   +   +   +   +   +   +   +   +   +   +

  """

// A finished maze for `2x3 --bottom 1`.
// The route steps off the flap just where it hides G, and then opens it.
pub const goal_under_flap = """
  FRONT
  +---+---+
  |   |   |
  +   +   +
  |   | G |
  + . +---+
  | S     |
  +---+---+

  BACK
  +---+---+
  |   |
  +   +   +

  + . + . +

  +   +   +

  """

// A finished maze for `5x2 --left 1 --left 2`.
// The left edge has no door. But once the narrow flap is folded, its crease is the wide one's edge.
pub const door_on_crease = """
  FRONT
  +---+---+---+---+---+
  |   |   :     G |   |
  +---+---+---+---+---+
  |   | S :           |
  +---+---+---+---+---+

  BACK
  +---+   +   +   +   +
      |       :   :   |
  +   +   +   +   +   +
              :   :   |
  +---+   +   +   +   +

  """

// A finished maze for `5x4 --left 2`, which takes 18 moves and 2 folds.
pub const folded_twice = """
  FRONT
  +---+---+---+---+---+
  |   |   |           |
  +---+---+   +---+---+
  |   |   |   |     G |
  +---+---+   +---+---+
  |   |   |           |
  +---+---+---+---+---+
  |   |   |   | S     |
  +---+---+---+---+---+

  BACK
  +---+---+---+---+---+
  |   |   |   |
  +---+---+---+   +---+
  |   |   |   |
  +---+---+---+---+---+
  |   |   |   |   |
  +---+---+---+---+   +
  |   |   |   |   |
  +---+---+---+---+---+

  """

// A finished maze for `6x5 --left 1`. Its shortest route makes 2 folds, and a way around makes 1.
pub const two_ways = """
  FRONT
  +---+---+---+---+---+---+
  |   |     G |   |   |   |
  +---+---+---+---+---+---+
  |   |                   |
  +---+   +---+---+---+   +
  |   |       |   |   |   |
  +---+---+   +---+---+   +
  |   |                   |
  +---+---+---+---+---+---+
  |   |     S |   |   |   |
  +---+---+---+---+---+---+
  BACK
  +---+---+---+---+---+---+
  |   |   |   |   |   |    
  +---+---+---+---+---+   +
  |   |   |   |   |   |    
  +---+---+---+---+---+---+
  |   |   |   |   |   |   |
  +---+---+---+---+---+---+
  |   |   |   |   |   |    
  +---+---+---+---+---+   +
  |   |   |   |   |   |    
  +---+---+---+---+---+---+

  """
