// When a machine's loss calls for a repair case.
import ./fields { Grams }
import ./ledger { Entry }
import ./loss { Leak, RunningLoss, is_in_year, is_under_a_year_old, lost_in_year }
import ./retirements { Retired }

pub type Percent = Int where 0 <= it <= 100

// The most that a machine may lose in a year.
pub fn limit_in_grams(full_charge_g: Grams, percent: Percent) -> Grams {
  claim every lost_g: Int {
    (lost_g > result) == (lost_g * 100 > full_charge_g * percent)
  }

  full_charge_g * percent / 100
}

// A limit that has since been replaced.
pub data PastLimit { until: Moment, limit_g: Grams }

// A machine's jobs, what they show that it has lost, and what it may lose. The oldest of
// `past_limits` is first. If it's retired, its final loss is the last of `leaks`.
pub data Standing {
  jobs: List<Entry>,
  leaks: List<Leak>,
  limit_g: Grams,
  past_limits: List<PastLimit>,
  retirement: Retired? = none,
}

// There's nothing left of it to repair. A converted machine's pipework stays.
pub fn Standing.is_scrapped(self) -> Bool {
  claim result == (@retirement is not none and @retirement?.sent.value.replaced_by_id is none)

  @retirement is some(retired) and retired.sent.value.replaced_by_id is none
}

// A year in which a machine lost too much.
pub data Breach { passed_at: Moment, lost_g: Int, limit_g: Grams }

// Today's limit applies from `now` at the latest, even if it was set by a clock that's ahead.
fn Standing.limit_at(self, end: Moment, now: Moment) -> Grams {
  claim if end >= now or every past in @past_limits { past.until <= end } { result == @limit_g }
  claim every at in 0..@past_limits.size {
    if end < now
        and end < @past_limits[at].until
        and every earlier in 0..at { @past_limits[earlier].until <= end } {
      result == @past_limits[at].limit_g
    }
  }

  if end >= now { return @limit_g }
  @past_limits.first_where(past => end < past.until)?.limit_g else @limit_g
}

spec fn is_over(standing: Standing, end: Moment, now: Moment) -> Bool {
  lost_in_year(standing.leaks, end) > standing.limit_at(end, now)
}

spec fn is_bad_news(before: Standing, after: Standing, end: Moment, now: Moment) -> Bool {
  is_over(after, end, now)
    and (not is_over(before, end, now)
      or lost_in_year(after.leaks, end) > lost_in_year(before.leaks, end))
}

// Compares a machine's standing before and after a change to its records. A year is a breach if
// the change took it over the limit that applied at its end, or further over. So a repaired
// machine, whose old leak stays in its total for a year, only gets another case if it loses more.
//
// A job that's recorded late may have passed the limit together with a leak that has since dropped
// out, or passed a limit that has since been raised. So besides the year that ends now, this looks
// at those that ended with one of the last year's leaks or new limits, from `since` on.
pub fn find_breach(before: Standing, after: Standing, since: Moment, now: Moment) -> Breach? {
  claim if result is some(breach) {
    describes_year(breach, before, after, now, now) or any end: Moment {
      is_worth_a_look(after, end, since, now) and describes_year(breach, before, after, end, now)
    }
  }

  // No case is dated in the future, a year or more ago, or before its cause took effect.
  claim if result is some(breach) {
    is_in_year(breach.passed_at, now)
      and (since <= breach.passed_at or (now < since and breach.passed_at == now))
  }

  claim if is_bad_news(before, after, now, now) { result is not none }
  claim every end: Moment {
    if is_worth_a_look(after, end, since, now) and is_bad_news(before, after, end, now) {
      result is not none
    }
  }

  // Nobody is sent to a machine that has never been over its limit.
  claim if result is some(breach) {
    after.leaks.sum(leak => leak.grams) > breach.limit_g
      and breach.limit_g == after.limit_at(breach.passed_at, now)
  }

  (known, lost) = (RunningLoss(before.leaks), RunningLoss(after.leaks))
  for end in after.times_to_look(since, now) + [now] {
    (known_g, lost_g, limit_g) = (known.in_year(end), lost.in_year(end), after.limit_at(end, now))
    is_news = known_g <= before.limit_at(end, now) or lost_g > known_g

    // A job is dated after `now` if it was recorded by a clock that's ahead of this one. It has
    // been done all the same, and to skip it would lose its case.
    if lost_g > limit_g and is_news { return Breach { passed_at: min(end, now), lost_g, limit_g } }
  }

  none
}

spec fn describes_year(
  breach: Breach,
  before: Standing,
  after: Standing,
  end: Moment,
  now: Moment,
) -> Bool {
  is_bad_news(before, after, end, now)
    and breach.passed_at == min(end, now)
    and breach.lost_g == lost_in_year(after.leaks, end)
    and breach.limit_g == after.limit_at(end, now)
}

spec fn is_worth_a_look(standing: Standing, end: Moment, since: Moment, now: Moment) -> Bool {
  end >= since
    and is_under_a_year_old(end, now)
    and (standing.leaks.any(leak => leak.grams > 0 and leak.at == end)
      or standing.past_limits.any(past => past.until == end))
}

// The earliest is first.
fn Standing.times_to_look(self, since: Moment, now: Moment) -> List<Moment> {
  claim every end: Moment { result.has(end) == is_worth_a_look(self, end, since, now) }

  times = @leaks.filter(leak => leak.grams > 0).map(leak => leak.at)
    + @past_limits.map(past => past.until)
  times.filter(end => end >= since and now - end < loss.year).sorted()
}

// The breach that still needs a case when a false alarm is closed, if there's one.
pub fn find_unrepaired(standing: Standing, repaired_at: Moment?, now: Moment) -> Breach? {
  claim result
    == (find_still_over(standing, repaired_at, now) else find_missed(standing, repaired_at, now))

  // No year that's over the limit is forgotten, just because its first leaks have since dropped
  // out.
  claim every leak in standing.leaks {
    if needs_case(standing, leak, repaired_at, now) { result is not none }
  }

  // Nobody is sent back to a machine that's repaired, or to one that today's limit would excuse.
  claim if result is some(breach) {
    is_unrepaired(standing, repaired_at)
      and breach.lost_g > standing.limit_g
      and is_in_year(breach.passed_at, now)
  }

  find_still_over(standing, repaired_at, now) else find_missed(standing, repaired_at, now)
}

// A repaired machine keeps its old leak in its total for a year, so it has to have lost more since.
fn find_still_over(standing: Standing, repaired_at: Moment?, now: Moment) -> Breach? {
  // A leaking machine isn't left without a case, and nobody is sent back to one that's repaired.
  claim if is_over(standing, now, now) and is_unrepaired(standing, repaired_at) {
    result is some(breach) and breach.lost_g == lost_in_year(standing.leaks, now)
  }

  claim if result is some(breach) {
    is_unrepaired(standing, repaired_at)
      and breach.passed_at == now
      and breach.limit_g == standing.limit_g
      and breach.lost_g > breach.limit_g
      and (breach.lost_g == lost_in_year(standing.leaks, now) or any end: Moment {
        is_worth_a_look(standing, end, now, now)
          and breach.lost_g == lost_in_year(standing.leaks, end)
      })
  }

  // As in `find_breach`, a job counts even if it's dated by a clock that's ahead of this one.
  claim every end: Moment {
    if is_worth_a_look(standing, end, now, now)
        and is_over(standing, end, now)
        and is_unrepaired(standing, repaired_at) {
      result is not none
    }
  }

  if repaired_at is some(at) and not standing.leaks.any(leak => leak.grams > 0 and leak.at > at) {
    return none
  }

  lost = RunningLoss(standing.leaks)
  for end in [now] + standing.times_to_look(since: now, now) {
    lost_g = lost.in_year(end)
    if lost_g > standing.limit_g {
      return Breach { passed_at: now, lost_g, limit_g: standing.limit_g }
    }
  }

  none
}

spec fn is_unrepaired(standing: Standing, repaired_at: Moment?) -> Bool {
  at = repaired_at else return true
  any leak in standing.leaks { leak.grams > 0 and leak.at.micros() > at.micros() }
}

// A late job may have passed the limit together with a leak that has since dropped out.
fn find_missed(standing: Standing, repaired_at: Moment?, now: Moment) -> Breach? {
  claim every leak in standing.leaks {
    if needs_case(standing, leak, repaired_at, now) {
      result is some(breach) and breach.passed_at <= leak.at
    }
  }

  claim if result is some(breach) {
    any leak in standing.leaks {
      needs_case(standing, leak, repaired_at, now)
        and breach.passed_at == leak.at
        and breach.lost_g == lost_in_year(standing.leaks, leak.at)
        and breach.limit_g == standing.limit_at(leak.at, now)
    }
  }

  lost = RunningLoss(standing.leaks)
  missed = standing.leaks.filter(leak => {
    is_since_repair(leak, repaired_at)
      and now - leak.at < loss.year
      and lost.in_year(leak.at) > max(standing.limit_at(leak.at, now), standing.limit_g)
  })

  passed_at = try missed.min_by(leak => leak.at)?.at
  Breach { passed_at, lost_g: lost.in_year(passed_at), limit_g: standing.limit_at(passed_at, now) }
}

// Whether any gas was lost, and that was after the last repair if there has been one.
fn is_since_repair(leak: Leak, repaired_at: Moment?) -> Bool {
  leak.grams > 0 and not (repaired_at is some(at) and leak.at <= at)
}

// Whether a loss is recent and unrepaired, and its year was over both its own limit and today's.
spec fn needs_case(standing: Standing, leak: Leak, repaired_at: Moment?, now: Moment) -> Bool {
  leak.grams > 0
    and is_under_a_year_old(leak.at, now)
    and (if repaired_at is some(at) { leak.at.micros() > at.micros() } else { true })
    and is_over(standing, leak.at, now)
    and lost_in_year(standing.leaks, leak.at) > standing.limit_g
}

// Whether a machine has lost nothing since its last repair, and a change has added to none of its
// losses. Any breach is then just its old leak, against another limit.
pub fn stays_repaired(before: Standing, after: Standing, repaired_at: Moment?) -> Bool {
  claim result == is_only_repaired_loss(before, after, repaired_at)

  if repaired_at is none or after.leaks.size != before.leaks.size { return false }
  for at, leak in after.leaks {
    known = before.leaks[at]
    if is_since_repair(leak, repaired_at) or leak.at != known.at or leak.grams > known.grams {
      return false
    }
  }

  true
}

pub spec fn is_only_repaired_loss(before: Standing, after: Standing, repaired_at: Moment?) -> Bool {
  not is_unrepaired(after, repaired_at)
    and after.leaks.size == before.leaks.size
    and every at in 0..after.leaks.size {
      after.leaks[at].at == before.leaks[at].at and after.leaks[at].grams <= before.leaks[at].grams
    }
}

// Time alone never takes a machine over its limit, so it's enough to look when something changes.
// If a change finds no breach, the machine is under its limit from then on, or was over already.
pub proof fn never_passes_unnoticed(
  before: Standing,
  after: Standing,
  since: Moment,
  now: Moment,
  later: Moment,
) {
  require now <= later, every leak in after.leaks { leak.at <= now }
  claim if is_over(after, later, now) { is_over(after, now, now) }
  claim if not is_over(before, now, now) and is_over(after, later, now) {
    find_breach(before, after, since, now) is not none
  }
}

// Putting paperwork right raises no alarm, unless it shows more loss in some year.
pub proof fn no_case_without_more_loss(
  before: Standing,
  after: Standing,
  since: Moment,
  now: Moment,
) {
  require after.limit_g == before.limit_g, after.past_limits == before.past_limits
  require every end: Moment {
    lost_in_year(after.leaks, end) <= lost_in_year(before.leaks, end)
  }

  claim find_breach(before, after, since, now) is none
}

// A repair never hides more loss. Nor does it keep a case from a job, a void or a job's correction,
// since those leave the limits alone.
pub proof fn repair_hides_no_loss(
  before: Standing,
  after: Standing,
  repaired_at: Moment?,
  since: Moment,
  now: Moment,
) {
  require stays_repaired(before, after, repaired_at)
  claim every end: Moment {
    lost_in_year(after.leaks, end) <= lost_in_year(before.leaks, end)
  }

  claim if after.limit_g == before.limit_g and after.past_limits == before.past_limits {
    find_breach(before, after, since, now) is none
  }
}
