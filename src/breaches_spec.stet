// The terms in which the claims state the rules for opening a case. They're written apart from the
// code that they check, however alike the two look, so that one slip can't change both.
part of breaches

// ## A change's breach

spec fn is_over(standing: Standing, end: Moment, now: Moment) -> Bool {
  lost_in_year(standing.leaks, end) > standing.limit_at(end, now)
}

// Whether a change took the year up to `end` over its limit, or further over.
spec fn is_bad_news(before: Standing, after: Standing, end: Moment, now: Moment) -> Bool {
  is_over(after, end, now)
    and (not is_over(before, end, now)
      or lost_in_year(after.leaks, end) > lost_in_year(before.leaks, end))
}

spec fn describes_year(
  breach: Breach,
  before: Standing,
  after: Standing,
  end: Moment,
  now: Moment,
) -> Bool {
  is_bad_news(before, after, end, now)
    and breach.passed_at == min(end, now)
    and breach.lost_g == lost_in_year(after.leaks, end)
    and breach.limit_g == after.limit_at(end, now)
}

spec fn is_worth_a_look(standing: Standing, end: Moment, since: Moment, now: Moment) -> Bool {
  end >= since
    and is_under_a_year_old(end, now)
    and (standing.leaks.any(leak => leak.grams > 0 and leak.at == end)
      or standing.past_limits.any(past => past.until == end))
}

// ## Sparing a repair

// Whether a machine was never repaired, or has lost gas since its last repair.
spec fn is_unrepaired(standing: Standing, repaired_at: Moment?) -> Bool {
  at = repaired_at else return true
  any leak in standing.leaks { leak.grams > 0 and leak.at.micros() > at.micros() }
}

pub spec fn is_only_repaired_loss(before: Standing, after: Standing, repaired_at: Moment?) -> Bool {
  not is_unrepaired(after, repaired_at)
    and after.leaks.size == before.leaks.size
    and every at in 0..after.leaks.size {
      after.leaks[at].at == before.leaks[at].at and after.leaks[at].grams <= before.leaks[at].grams
    }
}

// ## The second look

// Whether a loss is recent and unrepaired, and its year was over both its own limit and today's.
spec fn needs_case(standing: Standing, leak: Leak, repaired_at: Moment?, now: Moment) -> Bool {
  leak.grams > 0
    and is_under_a_year_old(leak.at, now)
    and (if repaired_at is some(at) { leak.at.micros() > at.micros() } else { true })
    and is_over(standing, leak.at, now)
    and lost_in_year(standing.leaks, leak.at) > standing.limit_g
}

// ## What follows from the rules

// Time alone never takes a machine over its limit, so it's enough to look when something changes.
// If a change finds no breach, the machine is under its limit from then on, or was over already.
pub proof fn never_passes_unnoticed(
  before: Standing,
  after: Standing,
  since: Moment,
  now: Moment,
  later: Moment,
) {
  require now <= later, every leak in after.leaks { leak.at <= now }
  claim if is_over(after, later, now) { is_over(after, now, now) }
  claim if not is_over(before, now, now) and is_over(after, later, now) {
    find_breach(before, after, since, now) is not none
  }
}

// Putting paperwork right raises no alarm, unless it shows more loss in some year.
pub proof fn no_case_without_more_loss(
  before: Standing,
  after: Standing,
  since: Moment,
  now: Moment,
) {
  require after.limit_g == before.limit_g, after.past_limits == before.past_limits
  require every end: Moment {
    lost_in_year(after.leaks, end) <= lost_in_year(before.leaks, end)
  }

  claim find_breach(before, after, since, now) is none
}

// A repair never hides more loss. Nor does it keep a case from a job, a void or a job's correction,
// since those leave the limits alone.
pub proof fn repair_hides_no_loss(
  before: Standing,
  after: Standing,
  repaired_at: Moment?,
  since: Moment,
  now: Moment,
) {
  require stays_repaired(before, after, repaired_at)
  claim every end: Moment {
    lost_in_year(after.leaks, end) <= lost_in_year(before.leaks, end)
  }

  claim if after.limit_g == before.limit_g and after.past_limits == before.past_limits {
    find_breach(before, after, since, now) is none
  }
}
