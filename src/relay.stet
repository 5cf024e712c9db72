// Runs a contest's tries on several cores.
//
// Each try starts with the dice as the one before left them. A scout runs ahead and guesses those,
// and the other cores make the real tries from its guesses. The contest takes a try only if the
// guess was right, and otherwise the scout starts again from there. So the result is always that of
// making the tries one after another.
import parallel
import ./builder { Site }
import ./contest { Contest, Outcome, run_try, sprawl_after }
import ./dice { Dice }
import ./forecast { Bookmark }
import ./scout { Scout }

// The scout stays within this many tries of the contest, and otherwise its core helps with them.
const max_lead = 16

// A lap ends at a wrong guess. What comes back from an earlier lap is thrown away.
type Relay {
  contest: Contest,
  lap: Int = 0,
  // This is none while the scout is at work.
  scout: Box<Scout>?,
  // The scout goes past this try next, and first restarts from these dice if there are any.
  scouted: Size = 0,
  restart: Dice? = none,
  waiting: Deque<Try> = Deque(),
  // The outcomes that came back before their turn.
  early: List<Outcome> = [],
}

type Try { number: Size, start: Bookmark }

type Job =
  | scouting(lap: Int, scout: Box<Scout>, number: Size, restart: Dice?)
  | trying(lap: Int, Try)

type Report = scouted(lap: Int, scout: Box<Scout>, next: Try) | tried(lap: Int, Outcome)

// Returns the contest once it's over.
pub fn run(site: Site, take contest: Contest, cores: Int) -> Contest {
  require cores >= 1
  claim result.is_over()

  finished = parallel.work_through(
    Relay(contest),
    at_once: cores,
    next: relay => relay.next_job(),
    run: job => work(site, job),
    finish: (relay, report) => relay.add(report),
  )

  // A contest that stopped early would quietly give another maze than one core does.
  if not finished.contest.is_over() { panic("the relay ran out of jobs") }
  finished.contest
}

fn Relay.new(take contest: Contest) -> Relay {
  var relay = Relay { contest, scout: Scout.boxed() }
  relay.begin_lap()
  relay
}

// A lap's first try has the contest's own dice, so each lap makes progress.
fn Relay.begin_lap(edit self) {
  @lap += 1
  @scouted = @contest.tries
  @restart = @contest.dice
  @early.clear()
  @waiting.clear()
  @waiting.push_back(Try { number: @scouted, start: Bookmark { earlier: @contest.dice } })
}

// The scout comes first, since all else waits for it.
fn Relay.next_job(edit self) -> Job? {
  if @contest.is_over() { return none }
  if @scouted < @contest.tries + max_lead and @scout.take() is some(scout) {
    return :scouting(@lap, scout, @scouted, @restart.take())
  }

  :trying(@lap, try @waiting.pop_front())
}

fn work(site: Site, take job: Job) -> Report {
  match take job {
    :scouting(lap, idle, number, restart) => {
      var scout = idle
      if restart is some(dice) { scout.restart(dice) }
      start = scout.pass_try(site, sprawl_after(number))
      :scouted(lap, scout, Try { number: number + 1, start })
    }
    :trying(lap, next) => :tried(lap, run_try(site, next.number, next.start.dice()))
  }
}

fn Relay.add(edit self, take report: Report) {
  match take report {
    :scouted(lap, scout, next) => {
      @scout = scout
      if lap != @lap { return }
      @scouted = next.number
      @waiting.push_back(next)
    }
    :tried(lap, outcome) => {
      if lap != @lap { return }
      @early.push(outcome)
      while not @contest.is_over()
          and @early.find_where(each => each.number == @contest.tries) is some(index) {
        if not @contest.add(@early.swap_remove(index)) { @begin_lap() }
      }
    }
  }
}
