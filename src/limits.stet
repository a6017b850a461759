// When a machine's loss calls for a repair case.
import ./fields { Grams }
import ./loss { Leak, lost_in_year }

pub type Percent = Int where 0 <= it <= 100

// The most that a machine may lose in a year.
pub fn limit_in_grams(full_charge_g: Grams, percent: Percent) -> Grams {
  claim every lost_g: Int {
    (lost_g > result) == (lost_g * 100 > full_charge_g * percent)
  }

  full_charge_g * percent / 100
}

// What a machine has lost, and what it may lose.
pub data Standing { leaks: List<Leak>, limit_g: Grams }

// A year in which a machine lost too much.
pub data Breach { passed_at: Moment, lost_g: Int, limit_g: Grams }

spec fn is_over(standing: Standing, end: Moment) -> Bool {
  lost_in_year(standing.leaks, end) > standing.limit_g
}

spec fn is_bad_news(before: Standing, after: Standing, end: Moment) -> Bool {
  is_over(after, end)
    and (not is_over(before, end)
      or lost_in_year(after.leaks, end) > lost_in_year(before.leaks, end))
}

// Compares a machine's standing before and after a change to its records. A year is a breach if
// the change took it over the limit, or further over. So a repaired machine, whose old leak stays
// in its total for a year, only gets another case if it loses more.
//
// A job that's recorded late may have passed the limit together with a leak that has since dropped
// out. So besides the year that ends now, this looks at those that ended with one of the last
// year's leaks, from `since` on.
pub fn find_breach(before: Standing, after: Standing, since: Moment, now: Moment) -> Breach? {
  claim if result is some(breach) {
    describes_year(breach, before, after, now, now) or any leak in after.leaks {
      is_worth_a_look(leak, since, now) and describes_year(breach, before, after, leak.at, now)
    }
  }

  // No case is dated in the future, a year or more ago, or before its cause took effect.
  claim if result is some(breach) {
    0 <= now.micros() - breach.passed_at.micros() < 365 * 86_400_000_000
      and (since <= breach.passed_at or (now < since and breach.passed_at == now))
  }

  claim if is_bad_news(before, after, now) { result is not none }
  claim every leak in after.leaks {
    if is_worth_a_look(leak, since, now) and is_bad_news(before, after, leak.at) {
      result is not none
    }
  }

  // Nobody is sent to a machine that has never been over its limit.
  claim if result is not none { after.leaks.sum(leak => leak.grams) > after.limit_g }

  for leak in after.leaks {
    if leak.grams == 0 or leak.at < since or now - leak.at >= loss.year { continue }
    breach = breach_in_year(before, after, leak.at) else continue

    // A job is dated after `now` if it was recorded by a clock that's ahead of this one. It has
    // been done all the same, and to skip it would lose its case.
    return Breach { ..breach, passed_at: min(leak.at, now) }
  }

  breach_in_year(before, after, now)
}

spec fn describes_year(
  breach: Breach,
  before: Standing,
  after: Standing,
  end: Moment,
  now: Moment,
) -> Bool {
  is_bad_news(before, after, end)
    and breach.passed_at == min(end, now)
    and breach.lost_g == lost_in_year(after.leaks, end)
    and breach.limit_g == after.limit_g
}

spec fn is_worth_a_look(leak: Leak, since: Moment, now: Moment) -> Bool {
  leak.grams > 0 and leak.at >= since and now.micros() - leak.at.micros() < 365 * 86_400_000_000
}

fn breach_in_year(before: Standing, after: Standing, end: Moment) -> Breach? {
  lost_g = loss.yearly_loss(after.leaks, end)
  if lost_g <= after.limit_g { return none }

  known_g = loss.yearly_loss(before.leaks, end)
  if known_g > before.limit_g and lost_g <= known_g { return none }
  Breach { passed_at: end, lost_g, limit_g: after.limit_g }
}

// Time alone never takes a machine over its limit, so it's enough to look when something changes.
// If a change finds no breach, the machine is under its limit from then on, or was over already.
pub proof fn never_passes_unnoticed(
  before: Standing,
  after: Standing,
  since: Moment,
  now: Moment,
  later: Moment,
) {
  require now <= later, every leak in after.leaks { leak.at <= now }
  claim if is_over(after, later) { is_over(after, now) }
  claim if not is_over(before, now) and is_over(after, later) {
    find_breach(before, after, since, now) is not none
  }
}
