import random
import ./contest { Effort }
import ./samples

fn in_order(site: Site, seed: u64, effort: Effort) -> Contest {
  var contest = Contest(seed, effort)
  while not contest.is_over() {
    expect contest.add(run_try(site, contest.tries, contest.dice))
  }

  contest
}

// Runs the jobs as several cores would, but ends them in a random order, and spoils some guesses.
fn in_any_order(site: Site, take contest: Contest, edit rng: random.Rng) -> Contest {
  var relay = Relay(contest), running = List<Job>()
  cores = rng.between(1, 6)
  loop {
    while running.size < cores and relay.next_job() is some(job) { running.push(job) }
    if running.is_empty() { return relay.contest }

    var report = work(site, running.swap_remove(rng.below(running.size)))
    if edit report is :scouted(_, _, next) and rng.chance(0.1) { next.start.draws_since += 1 }
    relay.add(report)
  }
}

test "the contest ends as it does in order, whenever jobs end and however wrong the scout is" (
  seed: u32,
) {
  var rng = random.new(seed)
  site = Site(samples.random_design(6, edit rng))
  effort = Effort { tries: rng.below(30), finalists: rng.below(8) }
  expect in_any_order(site, Contest(seed, effort), edit rng) == in_order(site, seed, effort)
}

test "it ends so on real jobs" {
  var rng = random.new(each(0..3))
  site = Site(samples.random_design(16, edit rng))
  effort = Effort { tries: 40, finalists: 5 }
  expect run(site, Contest(1, effort), 4) == in_order(site, 1, effort)
}
