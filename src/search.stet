// A breadth-first search over positions and folds.
//
// Each place has a byte with a bit for each of its moves: the four steps, and then opening the last
// fold and making each next one. They're tried in that order, which decides between routes that are
// equally short.
import ./evidence { Height, Terrain }
import ./folding { Area, Crease }
import ./puzzle { Move, Puzzle }
import ./sheet { Coordinate, Direction, Sheet, Square, all_walls, max_extent }
import ./tree { Lanes, Spot, border, spot_count, spot_of, stride_of }
import ./view { View, no_paper, on_flap }

// A place has a byte of moves.
const moves_per_place = 8

// The number of the move that opens the last fold.
const unfold = 4

// A place's number is its folding's times this, plus its spot. The search is often at one spot of
// many foldings, and a power of two would put them all in the same few slots of the cache.
const folding_size = spot_count + 64

// A place that the search has come to. From the top, it has 7 bits for the folding's number, 17 for
// the place's, and then a byte with the bit of the move that leads back.
type Visit = u32

// One way to fold the sheet. These form a tree, with the flat sheet at its root.
type Folding {
  folds: List<Crease>,
  // The number of the place that wins, or `no_place` if a flap hides the goal.
  winning_place: Int,
  // What each move adds to a visit. Those that lead backward wrap around.
  leaps: [Visit; moves_per_place],
  move_count: Int = 4,
}

// Every way to fold one puzzle, ready to be searched any number of times.
pub type Search { foldings: List<Folding>, moves: List<u8>, start: Spot, goal: Spot }

// `way_back` has the bit of the move back from each place that was reached, and otherwise 0.
type Explored { way_back: List<u8>, won_at: Int? }

// These stand in for a way back, at the start and in the foldings that a search leaves out.
const at_start: u8 = 254
const left_out: u8 = 255

const no_place = -1

// The positions of a byte's bits, lowest first.
const bit_positions = make_bit_positions()

fn make_bit_positions() -> [[u8; moves_per_place]; 256] {
  var positions = [[u8(0); moves_per_place]; 256]
  for byte in 0..256 {
    for bit in 0..moves_per_place {
      if byte & (1 << bit) != 0 { positions[byte][(byte % (1 << bit)).count_ones()] = u8(bit) }
    }
  }

  positions
}

pub fn Search.new(puzzle: Puzzle) -> Search {
  var search = Search {
    foldings: [],
    moves: [],
    start: spot_of(puzzle.start),
    goal: spot_of(puzzle.goal),
  }

  search.moves.reserve(most_foldings(puzzle.creases.size) * folding_size)
  search.add_foldings(puzzle, [], View.flat(puzzle.sheet))
  search
}

pub fn most_foldings(crease_count: Int) -> Size {
  if crease_count == 0 { 1 } else { 1 + crease_count * most_foldings(crease_count - 1) }
}

// Adds a folding and all that go on top of it. The caller has already linked it to its parent.
fn Search.add_foldings(edit self, puzzle: Puzzle, folds: [Crease], view: View) {
  number = @foldings.size
  var folding = Folding {
    folds: copy folds,
    winning_place: if view.cell(puzzle.goal) & on_flap == 0 {
      number * folding_size + @goal
    } else {
      no_place
    },
    leaps: [0; moves_per_place],
  }

  for direction in Direction.all {
    folding.leaps[Int(direction)] = leap(0, stride_of(direction), Int(direction.opposite()))
  }

  if not folds.is_empty() { folding.move_count += 1 }
  @foldings.push(folding)
  add_steps(edit @moves, view)

  for crease in puzzle.creases {
    if not view.area.can_fold(crease) { continue }
    child = @foldings.size
    @add_foldings(puzzle, copy folds + [crease], view.folded(puzzle.sheet, crease))
    @link(number, child, view.area.clear_of(crease))
  }
}

fn leap(foldings: Int, spots: Int, move_back: Int) -> Visit {
  u32.wrap((foldings << 25) + ((foldings * folding_size + spots) << 8) + (1 << move_back))
}

inline fn place_of(visit: Visit) -> Int { Int((visit >> 8) % (1 << 17)) }

// Lets the player go between two foldings anywhere in an area.
fn Search.link(edit self, parent: Size, child: Size, area: Area) {
  fold = @foldings[parent].move_count
  @foldings[parent].move_count += 1
  @foldings[parent].leaps[fold] = leap(child - parent, 0, unfold)
  @foldings[child].leaps[unfold] = leap(parent - child, 0, fold)
  add_move(edit @moves[parent * folding_size..][..spot_count], area, fold)
  add_move(edit @moves[child * folding_size..][..spot_count], area, unfold)
}

simd fn add_move(edit moves: [u8], area: Area, move: Int) {
  require moves.size == spot_count

  bit = u8(1 << move)
  var bits = [u8(0); max_extent]
  for x in 0..max_extent {
    bits[x] = if u8(area.left) <= u8(x) < u8(area.right) { bit } else { 0 }
  }

  for y in area.top..area.bottom {
    for x in 0..max_extent { moves[y * max_extent + x] |= bits[x] }
  }
}

// Adds the steps from each spot of a view. Where there's no paper, the view has every wall.
simd fn add_steps(edit moves: List<u8>, view: View) {
  var cells = [no_paper; spot_count + 2 * max_extent]
  for y in 0..max_extent {
    row = view.row(y)
    for x in 0..max_extent { cells[(y + 1) * max_extent + x] = row[x] | border[x] }
  }

  var steps = [u8(0); folding_size]
  for spot in 0..spot_count {
    at = max_extent + spot

    // Opposite directions are two bits apart.
    before = (cells[at - max_extent] & Direction.down.bit) | (cells[at + 1] & Direction.left.bit)
    after = (cells[at + max_extent] & Direction.up.bit) | (cells[at - 1] & Direction.right.bit)
    steps[spot] = ~(cells[at] | (before >> 2) | (after << 2)) & all_walls
  }

  moves.extend(steps)
}

// Returns a solution with the fewest moves, if there is one.
pub fn Search.shortest_route(self) -> List<Move>? {
  explored = @explore(none)
  var place = try explored.won_at, route = List<Move>()
  while place != @start {
    back = explored.way_back[place].trailing_zeros()
    previous = @after(place, back)
    route.push(
      if back < unfold {
        :walk(Direction.all[back].opposite())
      } else if previous > place {
        :unfold
      } else {
        :fold(
          @foldings[place / folding_size].folds.last() else panic("only the first folding is flat")
        )
      }
    )

    place = previous
  }

  route.reverse()
  route
}

fn Search.after(self, place: Int, move: Int) -> Int {
  place_of(u32(place << 8) +% @foldings[place / folding_size].leaps[move])
}

// Counts the steps of a route that come to a choice of ways. Its moves have to be allowed.
pub fn Search.forks_along(self, route: [Move]) -> Int {
  var place: Int = @start, forks = 0
  for move in route {
    match move {
      :walk(direction) => {
        place += stride_of(direction)
        forks += Int((@moves[place] & all_walls).count_ones() > 2)
      }
      :unfold => place = @after(place, unfold)
      :fold(crease) => {
        folds = @foldings[place / folding_size].folds + [crease]
        next = @foldings.find_where(folding => folding.folds == folds)
          else panic("the fold isn't allowed")
        place = next * folding_size + place % folding_size
      }
    }
  }

  forks
}

pub fn Search.is_solvable_without(self, crease: Crease) -> Bool {
  @explore(crease).won_at is not none
}

// Gives a height of 0 to the places that can be reached without the banned crease, or only to some
// if the goal is among them. The rest have 1.
pub simd fn Search.terrain_without(self, banned: Crease?) -> Terrain {
  way_back = @explore(banned).way_back
  var terrain = Terrain()
  for number, folding in @foldings {
    if banned is some(crease) and folding.folds.has(crease) { continue }
    reached = way_back[number * folding_size..][..spot_count]
    var heights = [[Height(0); max_extent]; max_extent]
    for y in 0..max_extent {
      for x in 0..max_extent {
        heights[y][x] = Height(Int(reached[y * max_extent + x] == 0))
      }
    }

    terrain[folding.folds] = heights
  }

  terrain
}

// Gives each place the fewest moves that lead to it, or `limit` if that's less. The limit mustn't
// be beyond the goal, since the search stops there.
pub fn Search.distances(self, limit: Height) -> Terrain {
  var terrain = Terrain(), distance: Height = 0
  for folding in @foldings { terrain[folding.folds] = [[limit; max_extent]; max_extent] }
  _ = @explore_with(none, visits => {
    if distance == limit { return }
    for visit in visits {
      square = tree.square_at(place_of(visit) % folding_size)
      terrain.value_at(visit >> 25)[square.y][square.x] = distance
    }

    distance += 1
  })

  terrain
}

// Gives each place the fewest folds that lead to it, or `limit` if that's less.
pub fn Search.fold_terrain(self, limit: u8) -> Terrain {
  counts = @fold_counts(limit)
  var terrain = Terrain()
  for number, folding in @foldings {
    var heights = [[Height(0); max_extent]; max_extent]
    for spot in 0..spot_count {
      heights[spot / max_extent][spot % max_extent] = counts[number * folding_size + spot]
    }

    terrain[folding.folds] = heights
  }

  terrain
}

// Returns the shortest of the solutions that make this many folds, or none unless that's the fewest
// that win. A solution with more folds may be shorter.
pub fn Search.route_with_folds(self, fold_count: u8) -> List<Move>? {
  counts = @fold_counts(fold_count + 1)
  var frugal = copy self
  for edit folding in frugal.foldings {
    if folding.winning_place == no_place { continue }
    if counts[folding.winning_place] < fold_count { return none }
    if counts[folding.winning_place] > fold_count { folding.winning_place = no_place }
  }

  // Such a solution comes to each of its places with the fewest folds. So it makes no fold that
  // leaves the count as it was or takes it too high, and no opening that lowers it.
  for place, count in counts {
    if count > fold_count { continue }
    for move in unfold..@foldings[place / folding_size].move_count {
      if not @allows(place, move) { continue }
      made = count + fold_cost(place, move)
      if made > fold_count or made != counts[@after(place, move)] {
        frugal.moves[place] &= ~(u8(1) << move)
      }
    }
  }

  frugal.shortest_route()
}

// Floods all that a number of folds leads to, before it makes one more.
fn Search.fold_counts(self, limit: u8) -> List<u8> {
  var counts = List.filled(@moves.size, limit), folded: List<Int> = [@start]
  for count in 0..limit {
    var pending = replace(edit folded, [])
    while pending.pop() is some(place) {
      if counts[place] < limit { continue }
      counts[place] = count
      for move in bit_positions[@moves[place]][..@moves[place].count_ones()] {
        edit queue = if fold_cost(place, move) == 0 { pending } else { folded }
        queue.push(@after(place, move))
      }
    }
  }

  counts
}

fn Search.allows(self, place: Int, move: Int) -> Bool { @moves[place] & (u8(1) << move) != 0 }

// Returns 1 for a fold, and 0 for any other move. The flat sheet has no opening among its moves.
fn fold_cost(place: Int, move: Int) -> u8 {
  if move > unfold or (move == unfold and place < folding_size) { 1 } else { 0 }
}

fn Search.explore(self, banned: Crease?) -> Explored {
  @explore_with(banned, _ => {})
}

// Visits places a whole distance at a time, until it comes to the goal, and shows each distance's
// visits to `watch`. Neither of its inner loops has a branch that's hard to predict.
simd fn Search.explore_with(self, banned: Crease?, watch: fn([Visit])) -> Explored {
  var way_back = List.filled(@moves.size, u8(0))
  for number, folding in @foldings {
    if banned is some(crease) and folding.folds.last() == crease {
      way_back[number * folding_size..][..spot_count].fill(left_out)
    }
  }

  // The start has no way back to leave out, and gets its mark before anything else can come to it.
  var nearest: List<Visit> = [u32(@start << 8)], next = List<Visit>(), count = 1
  way_back[@start] = at_start
  while count > 0 {
    watch(nearest[..count])
    if next.size < count * moves_per_place { next.grow_to(2 * count * moves_per_place, 0) }
    var next_count = 0
    for visit in nearest[..count] {
      place = place_of(visit)
      folding = @foldings[visit >> 25]
      if place == folding.winning_place { return Explored { way_back, won_at: place } }

      // Eight visits are written each time, and those that are allowed come first.
      moves = @moves[place] & ~u8.wrap(visit)
      positions = bit_positions[moves]
      leaps = folding.leaps
      var visits = [u32(0); moves_per_place]
      for k in 0..moves_per_place { visits[k] = (visit & ~255) +% leaps[positions[k] & 7] }
      edit room = next[next_count..next_count + moves_per_place]
      for k in 0..moves_per_place { room[k] = visits[k] }
      next_count += moves.count_ones()
    }

    if nearest.size < next_count { nearest.grow_to(2 * next_count, 0) }
    count = 0
    for visit in next[..next_count] {
      edit back = way_back[place_of(visit)]
      nearest[count] = visit
      count += Int(back == 0)
      back = if back == 0 { u8.wrap(visit) } else { back }
    }
  }

  Explored { way_back, won_at: none }
}
