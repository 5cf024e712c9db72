// The plain version of the search, with one queue and a test for each move. The fast one has to
// choose the same route among those that are equally short.
import ./folding { Area, Crease }
import ./puzzle { Move, Puzzle }
import ./sheet { Direction, Square, largest_grid, max_extent }
import ./view { View, on_flap }

// One way to fold the sheet. These form a tree, with the flat sheet at its root, and each
// is listed after its parent.
type Folding {
  folds: List<Crease>,
  view: View,
  covered: Area,  // Where the last flap landed.
  parent: Size?,
  children: List<Size> = [],
}

// Every way to fold one puzzle, ready to be searched any number of times.
pub type Search { foldings: List<Folding>, start: Square, goal: Square }

// A place that the search has reached, packed into 8 bytes. `from` is the visit that led to it.
type Visit { from: u32, folding: u16, x: u8, y: u8 }

// The visits so far, in order, and a bit for each of their places.
type Visits { queue: List<Visit> = [], seen: List<[u32; max_extent]>, is_won: Bool = false }

pub fn Search.new(puzzle: Puzzle) -> Search {
  nowhere = Area { left: 0, top: 0, right: 0, bottom: 0 }
  var foldings: List<Folding> = [
    Folding { folds: [], view: View.flat(puzzle.sheet), covered: nowhere, parent: none },
  ]

  var parent: Size = 0
  while parent < foldings.size {
    area = foldings[parent].view.area
    for crease in puzzle.creases {
      if not area.can_fold(crease) { continue }
      child = foldings.size
      foldings[parent].children.push(child)
      foldings.push(Folding {
        folds: foldings[parent].folds + [crease],
        view: foldings[parent].view.folded(puzzle.sheet, crease),
        covered: area.covered_by(crease),
        parent,
      })
    }

    parent += 1
  }

  Search { foldings, start: puzzle.start, goal: puzzle.goal }
}

// Returns a solution with the fewest moves, if there is one.
pub fn Search.shortest_route(self) -> List<Move>? {
  visits = @explore(none)
  if not visits.is_won { return none }

  var moves = List<Move>(), at = visits.queue.size - 1
  while at > 0 {
    visit = visits.queue[at]
    moves.push(@move_between(visits.queue[visit.from], visit))
    at = visit.from
  }

  moves.reverse()
  moves
}

pub fn Search.is_solvable_without(self, crease: Crease) -> Bool { @explore(crease).is_won }

// Visits places, nearest first. If it reaches the goal, it stops with that as the last visit.
fn Search.explore(self, banned: Crease?) -> Visits {
  var visits = Visits { seen: List.filled(@foldings.size, [u32(0); max_extent]) }
  visits.add(0, 0, @start)

  var at = 0
  while at < visits.queue.size {
    visit = visits.queue[at]
    square = visit.square()
    folding = @foldings[visit.folding]
    cell = folding.view.cell(square)
    if square == @goal and cell & on_flap == 0 {
      visits.queue.truncate(at + 1)
      visits.is_won = true
      break
    }

    for direction in Direction.all {
      if step(folding.view, square, direction) is some(next) { visits.add(at, visit.folding, next) }
    }

    if folding.parent is some(parent) and not folding.covered.has(square) {
      visits.add(at, parent, square)
    }

    for index in folding.children {
      child = @foldings[index]
      stays_visible = child.view.area.has(square) and not child.covered.has(square)
      if stays_visible and child.folds.last() != banned { visits.add(at, index, square) }
    }

    at += 1
  }

  visits
}

fn Search.move_between(self, from: Visit, to: Visit) -> Move {
  if to.folding < from.folding { return :unfold }
  if to.folding > from.folding {
    return :fold(@foldings[to.folding].folds.last() else panic("only the first folding is flat"))
  }

  :walk(
    if to.x > from.x {
      :right
    } else if to.x < from.x {
      :left
    } else if to.y > from.y {
      :down
    } else {
      :up
    }
  )
}

inline fn Visits.add(edit self, from: Int, folding: Int, square: Square) {
  edit row = @seen[folding][square.y]
  bit = u32(1) << square.x
  if row & bit != 0 { return }
  row |= bit
  @queue.push(Visit { from: u32(from), folding: u16(folding), x: u8(square.x), y: u8(square.y) })
}

fn Visit.square(self) -> Square { Square { x: @x, y: @y } }

// Returns where a step leads, unless there's a wall in the way or no paper to step on.
fn step(view: View, square: Square, direction: Direction) -> Square? {
  if view.cell(square) & direction.bit != 0 { return none }
  next = try largest_grid.neighbor(square, direction)
  if view.cell(next) & direction.opposite().bit == 0 { next } else { none }
}

// Counts the steps of a route that come to a choice of ways.
pub fn forks(puzzle: Puzzle, route: [Move]) -> Int {
  var place = puzzle.first_place(), count = 0
  for move in route {
    place = puzzle.after(place, move) else panic("the search made a move that isn't allowed")
    ways = Direction.all.count(direction => puzzle.after(place, :walk(direction)) is not none)
    if move is :walk(_) and ways > 2 { count += 1 }
  }

  count
}
