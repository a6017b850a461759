// A machine's true loss. A leak can't be weighed, so it's known by the gas that has to be added to
// make up for it: whatever is neither returned gas nor the first fill.
import json { Json }
import ./fields { Grams }
import ./ledger { Entry }

// What one job meant for its machine. The gas that it added is in three parts.
pub data Split is Json { returned_g: Grams, first_fill_g: Grams, lost_g: Grams }

spec fn added(job: Entry) -> Int {
  if job.kind == :add { job.before_g - job.after_g } else { 0 }
}

spec fn recovered(job: Entry) -> Int {
  if job.kind == :recover { job.after_g - job.before_g } else { 0 }
}

spec fn total_added(jobs: [Entry]) -> Int { jobs.sum(job => added(job)) }
spec fn total_recovered(jobs: [Entry]) -> Int { jobs.sum(job => recovered(job)) }
spec fn total_returned(splits: [Split]) -> Int { splits.sum(split => split.returned_g) }
spec fn total_first_fill(splits: [Split]) -> Int { splits.sum(split => split.first_fill_g) }
spec fn total_lost(splits: [Split]) -> Int { splits.sum(split => split.lost_g) }

const day_micros = 86_400_000_000

// When the machine first got more than had been taken from it, if it did in its first `count` jobs.
spec fn fill_began(jobs: [Entry], count: Int) -> Moment? {
  if count <= 0 or count > jobs.size { return none }
  if fill_began(jobs, count - 1) is some(began) { return began }
  if total_added(jobs[..count]) <= total_recovered(jobs[..count]) { return none }
  jobs[count - 1].done_at
}

// The microseconds from then until the job at `at`, which are 0 for a job that came before.
spec fn fill_age(jobs: [Entry], at: Int) -> Int {
  began = fill_began(jobs, at + 1) else return 0
  jobs[at].done_at.micros() - began.micros()
}

// The rule for one job, given the gas that's out of the machine, and its first fill's total and
// age.
spec fn is_fair_split(
  split: Split,
  job: Entry,
  out_g: Int,
  filled_g: Int,
  age: Int,
  first_charge_g: Int,
) -> Bool {
  new_g = added(job) - split.returned_g
  split.returned_g == min(added(job), out_g)
    and split.first_fill_g + split.lost_g == new_g
    and split.first_fill_g
      == if first_charge_g == 0 or age >= 30 * day_micros {
        0
      } else if age < day_micros {
        new_g
      } else {
        min(new_g, max(first_charge_g - filled_g, 0))
      }
}

spec fn follows_rule(splits: [Split], jobs: [Entry], first_charge_g: Int) -> Bool {
  splits.size <= jobs.size and every at in 0..splits.size {
    is_fair_split(
      splits[at],
      jobs[at],
      total_recovered(jobs[..at]) - total_returned(splits[..at]),
      total_first_fill(splits[..at]),
      fill_age(jobs, at),
      first_charge_g,
    )
  }
}

// Whether each job with a loss left the machine with more than had been taken from it, plus its
// first charge. Once the 30 days are over, that charge is only as much as went in during them.
spec fn only_top_ups_lose(splits: [Split], jobs: [Entry], first_charge_g: Int) -> Bool {
  splits.size <= jobs.size and every at in 0..splits.size {
    splits[at].lost_g == 0
      or total_added(jobs[..at + 1]) - total_recovered(jobs[..at + 1])
        > if fill_age(jobs, at) < 30 * day_micros {
          first_charge_g
        } else {
          total_first_fill(splits[..at])
        }
  }
}

// Returns a Split for each of one machine's jobs, which are in the order in which they were done.
// `first_charge_g` is its full charge if it started empty, and otherwise 0.
//
// Recovered gas is credited by weight. It may come back from any cylinder, however much later.
pub fn split_jobs(first_charge_g: Grams, jobs: [Entry]) -> List<Split> {
  claim result.size == jobs.size and follows_rule(result, jobs, first_charge_g)

  // No leak is invented: a machine that only got its first charge and its own gas back lost
  // nothing.
  claim only_top_ups_lose(result, jobs, first_charge_g)

  // No leak is hidden: no more is excused than was taken out, apart from an empty machine's fill.
  claim total_lost(result) >= total_added(jobs) - total_recovered(jobs) - total_first_fill(result)
  claim first_charge_g > 0 or total_first_fill(result) == 0

  // Nothing that's added in the first 24 hours of a first fill is a leak.
  claim every at in 0..jobs.size {
    if first_charge_g > 0 and fill_age(jobs, at) < day_micros { result[at].lost_g == 0 }
  }

  // From 30 days after a first fill began, every gram that's added is returned gas or loss.
  claim every at in 0..jobs.size {
    if fill_age(jobs, at) >= 30 * day_micros {
      result[at].returned_g + result[at].lost_g == added(jobs[at])
    }
  }

  var splits = List<Split>(), out_g = 0, filled_g = 0
  var began_at: Moment? = none
  for at, job in jobs {
    invariant splits.size == at and follows_rule(splits, jobs, first_charge_g)
    invariant 0 <= out_g and out_g == total_recovered(jobs[..at]) - total_returned(splits)
    invariant 0 <= filled_g and filled_g == total_first_fill(splits)
    invariant total_added(jobs[..at]) == total_returned(splits) + filled_g + total_lost(splits)
    invariant only_top_ups_lose(splits, jobs, first_charge_g)
    invariant began_at == fill_began(jobs, at)
    invariant if began_at is none { filled_g == 0 and total_lost(splits) == 0 }

    added_g = if job.kind == :add { job.moved_g() } else { 0 }
    if job.kind == :recover { out_g += job.moved_g() }

    returned_g = min(added_g, out_g)
    new_g = added_g - returned_g
    if began_at is none and new_g > 0 { began_at = job.done_at }

    age = if began_at is some(began) { job.done_at - began } else { 0s }
    first_fill_g = first_fill_part(new_g, filled_g, age, first_charge_g)
    splits.push(Split { returned_g, first_fill_g, lost_g: new_g - first_fill_g })
    out_g -= returned_g
    filled_g += first_fill_g
  }

  splits
}

// The weights can't say where a first fill ends, so its age does. The first day's gas is taken
// whole, since long pipes need more than the nameplate says. A fill that's finished on a later
// visit counts up to the full charge.
fn first_fill_part(new_g: Grams, filled_g: Int, age: Duration, first_charge_g: Grams) -> Grams {
  if first_charge_g == 0 or age >= 24h * 30 { return 0 }
  if age < 24h { return new_g }
  min(new_g, max(first_charge_g - filled_g, 0))
}

// The recovered gas that hasn't gone back, once these jobs are done.
pub fn gas_out(jobs: [Entry]) -> Size {
  // It's all the credit that's left, so no top-up can be excused by gas that isn't shown.
  claim every first_charge_g: Grams {
    result == total_recovered(jobs) - total_returned(split_jobs(first_charge_g, jobs))
  }

  var out_g = 0
  for at, job in jobs {
    invariant every first_charge_g: Grams {
      out_g == total_recovered(jobs[..at]) - total_returned(split_jobs(first_charge_g, jobs)[..at])
    }

    if job.kind == :recover { out_g += job.moved_g() }
    if job.kind == :add { out_g -= min(job.moved_g(), out_g) }
  }

  out_g
}

// What a retired machine's charge comes to, after the gas that's known to have left it. If more
// left than it should have held, that's a surplus.
pub data FinalLoss is Json { final_loss_g: Size, surplus_g: Size }

spec fn charge(full_charge_g: Int, starts_empty: Bool, filled_g: Int) -> Int {
  if filled_g > full_charge_g { return filled_g }
  if starts_empty and filled_g == 0 { 0 } else { full_charge_g }
}

pub fn final_loss(
  full_charge_g: Grams,
  starts_empty: Bool,
  jobs: [Entry],
  handed_over_g: Grams,
) -> FinalLoss {
  spec splits = split_jobs(if starts_empty { full_charge_g } else { 0 }, jobs)
  spec charge_g = charge(full_charge_g, starts_empty, total_first_fill(splits))

  // Every gram of the charge counts once, as recovered, handed over or lost.
  claim charge_g + result.surplus_g == gas_out(jobs) + handed_over_g + result.final_loss_g
  claim result.final_loss_g == 0 or result.surplus_g == 0

  // Over its whole life, no gas is hidden or lost twice: what it had and was given is what was
  // taken from it and what it lost.
  claim charge_g + total_added(jobs) - total_first_fill(splits) + result.surplus_g
    == total_recovered(jobs) + handed_over_g + total_lost(splits) + result.final_loss_g

  // A machine that never held any gas isn't blamed for losing it.
  claim if starts_empty and total_added(jobs) == 0 { result.final_loss_g == 0 }

  filled_g = split_jobs(if starts_empty { full_charge_g } else { 0 }, jobs)
    .sum(split => Int(split.first_fill_g))
  held_g = if starts_empty and filled_g == 0 { 0 } else { max(full_charge_g, filled_g) }
  left_g = held_g - gas_out(jobs) - handed_over_g
  FinalLoss { final_loss_g: max(left_g, 0), surplus_g: max(-left_g, 0) }
}

pub const year = 24h * 365

// Gas that a machine is known to have lost, dated by the job that replaced it or by its retirement.
// A final loss can be more than any one job moves.
pub data Leak { at: Moment, grams: Size }

// Returns one for each job, even if it's of no grams.
pub fn find_leaks(first_charge_g: Grams, jobs: [Entry]) -> List<Leak> {
  claim result.size == jobs.size and every at in 0..jobs.size {
    result[at] == Leak { at: jobs[at].done_at, grams: split_jobs(first_charge_g, jobs)[at].lost_g }
  }

  splits = split_jobs(first_charge_g, jobs)
  List.filled_by(jobs.size, at => Leak { at: jobs[at].done_at, grams: splits[at].lost_g })
}

// What claims mean by a year. This doesn't use `year`, or a slip there would change them too. A
// time that's ahead of `now` counts.
pub spec fn is_under_a_year_old(at: Moment, now: Moment) -> Bool {
  now.micros() - at.micros() < 365 * day_micros
}

pub spec fn is_in_year(at: Moment, end: Moment) -> Bool {
  at.micros() <= end.micros() and is_under_a_year_old(at, end)
}

pub spec fn lost_in_year(leaks: [Leak], end: Moment) -> Int {
  leaks.sum(leak => if is_in_year(leak.at, end) { leak.grams } else { 0 })
}

// The loss over the year that ends at `end`. A leak that's exactly a year old has dropped out.
pub fn yearly_loss(leaks: [Leak], end: Moment) -> Int {
  claim result == lost_in_year(leaks, end)

  leaks.sum(leak => if 0s <= end - leak.at < year { Int(leak.grams) } else { 0 })
}

// For finding the loss over many different years, without adding up every leak for each.
pub type RunningLoss { pub readonly leaks: List<Leak>, totals: List<Int> }
  claim every at in 0..@leaks.size {
    every later in at..@leaks.size { @leaks[at].at <= @leaks[later].at }
  }

  claim @totals.size == @leaks.size + 1
    and every count in 0..@totals.size { @totals[count] == @leaks[..count].sum(leak => leak.grams) }

pub fn RunningLoss.new(leaks: [Leak]) -> RunningLoss {
  claim every end: Moment { lost_in_year(result.leaks, end) == lost_in_year(leaks, end) }

  in_order = leaks.sorted_by(leak => leak.at)
  var totals: List<Int> = [0]
  for at, leak in in_order { totals.push(totals[at] + leak.grams) }
  RunningLoss { leaks: in_order, totals }
}

pub fn RunningLoss.in_year(self, end: Moment) -> Int {
  claim result == lost_in_year(@leaks, end)

  first = @leaks.partition_point(leak => end - leak.at >= year)
  past_last = @leaks.partition_point(leak => leak.at <= end)
  @totals[past_last] - @totals[first]
}
