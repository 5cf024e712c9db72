// The tries at a design, taken in order, and the most puzzling candidate among them.
import ./builder { Site, Sprawl }
import ./dice { Dice }
import ./difficulty { Difficulty, any_difficulty }
import ./puzzle { Puzzle }
import ./search { Search }
import ./tree { Tree }

// How many candidates to try at most, and how many good ones to choose among. The tailor's tries
// differ too much to be counted, so it has an amount of work instead.
pub data Effort { tries: Size = 10_000, finalists: Size = 24, work: Size = 1_500_000_000 }

// Forks count first, since length alone would favor one long corridor that fills the sheet.
pub data Finalist { puzzle: Puzzle, forks: Int, length: Int }

// What came of one try. Only `run_try` can make one.
pub type Outcome { pub readonly number: Size, before: Dice, after: Dice, finalist: Box<Finalist>? }

// `dice` is as the first `tries` tries leave it.
pub type Contest {
  effort: Effort,
  pub readonly dice: Dice,
  pub readonly tries: Size = 0,
  finalists: Size = 0,
  best: Box<Finalist>? = none,
}

pub fn Contest.new(seed: u64, effort: Effort) -> Contest { Contest { effort, dice: Dice(seed) } }

pub fn Contest.is_over(self) -> Bool { @tries >= @effort.tries or @finalists >= @effort.finalists }

pub fn Contest.winner(self) -> Puzzle? { @best?.puzzle }

// Returns false, and changes nothing, unless this is the next try and it began with the right dice.
pub fn Contest.add(edit self, take outcome: Outcome) -> Bool {
  proved require not @is_over()
  claim result == (outcome.number == old @tries and outcome.before == old @dice)
  claim if result { @tries == old @tries + 1 and @dice == outcome.after } else { self == old self }
  claim @effort == old @effort

  // A finalist takes the lead only by beating the best so far, so the earliest wins a tie.
  claim if result and outcome.finalist is some(finalist) {
    @finalists == old @finalists + 1
      and @best
        == if old @best is some(best) and not beats(finalist, best) {
          old @best
        } else {
          outcome.finalist
        }
  } else {
    @finalists == old @finalists and @best == old @best
  }

  if outcome.number != @tries or outcome.before != @dice { return false }
  @tries += 1
  @dice = outcome.after
  if outcome.finalist is some(finalist) {
    @finalists += 1
    if @best is not some(best) or (finalist.forks, finalist.length) > (best.forks, best.length) {
      @best = finalist
    }
  }

  true
}

spec fn beats(one: Finalist, other: Finalist) -> Bool {
  one.forks > other.forks or (one.forks == other.forks and one.length > other.length)
}

pub fn run_try(site: Site, number: Size, before: Dice) -> Outcome {
  claim result.number == number and result.before == before
  claim every Site.build(_, _, _, left) returned _ { result.after == left }

  var dice = before, tree = Tree()
  finalist = if site.build(sprawl_after(number), edit tree, edit dice) is some(candidate) {
    judge(candidate, any_difficulty)
  } else {
    none
  }

  Outcome { number, before, after: dice, finalist }
}

// A sprawling route is more fun, but a crowded sheet only has room for a direct one. So the search
// starts out ambitious, and settles for less as it goes on.
pub fn sprawl_after(tries: Size) -> Sprawl { 0.1 + 0.9 / (1.0 + F64(tries) / 200.0) }

// Returns none unless the puzzle has a solution that fits, and needs every crease.
pub fn judge(take puzzle: Puzzle, difficulty: Difficulty) -> Box<Finalist>? {
  search = Search(puzzle)
  if puzzle.creases.any(crease => search.is_solvable_without(crease)) { return none }
  route = try difficulty.solution(search)
  Box.of(Finalist { puzzle, forks: search.forks_along(route), length: route.size })
}
