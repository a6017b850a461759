// When a machine's loss calls for a repair case.
import ./fields { Grams }
import ./loss { Leak, lost_in_year }

pub type Percent = Int where 0 <= it <= 100

// The most that a machine may lose in a year.
pub fn limit_in_grams(full_charge_g: Grams, percent: Percent) -> Grams {
  claim every lost_g: Int {
    (lost_g > result) == (lost_g * 100 > full_charge_g * percent)
  }

  full_charge_g * percent / 100
}

// What a machine has lost, and what it may lose.
pub data Standing { leaks: List<Leak>, limit_g: Grams }

// A year in which a machine lost too much.
pub data Breach { passed_at: Moment, lost_g: Int, limit_g: Grams }

spec fn is_over(standing: Standing, end: Moment) -> Bool {
  lost_in_year(standing.leaks, end) > standing.limit_g
}

spec fn is_bad_news(before: Standing, after: Standing, end: Moment) -> Bool {
  is_over(after, end)
    and (not is_over(before, end)
      or lost_in_year(after.leaks, end) > lost_in_year(before.leaks, end))
}

// Compares a machine's standing before and after a change to its records. A year is a breach if
// the change took it over the limit, or further over. So a repaired machine, whose old leak stays
// in its total for a year, only gets another case if it loses more.
//
// A job that's recorded late may have passed the limit together with a leak that has since dropped
// out. So besides the year that ends now, this looks at those that ended with one of the last
// year's leaks, from `since` on.
pub fn find_breach(before: Standing, after: Standing, since: Moment, now: Moment) -> Breach? {
  claim if result is some(breach) {
    is_bad_news(before, after, breach.passed_at)
      and breach.lost_g == lost_in_year(after.leaks, breach.passed_at)
      and breach.limit_g == after.limit_g
  }

  claim if is_bad_news(before, after, now) { result is not none }
  claim every leak in after.leaks {
    if is_worth_a_look(leak, since, now) and is_bad_news(before, after, leak.at) {
      result is not none
    }
  }

  // Nobody is sent to a machine that has never been over its limit.
  claim if result is not none { after.leaks.sum(leak => leak.grams) > after.limit_g }

  for leak in after.leaks {
    if leak.grams == 0 or leak.at < since or now - leak.at >= loss.year { continue }
    if breach_in_year(before, after, leak.at) is some(breach) { return breach }
  }

  breach_in_year(before, after, now)
}

spec fn is_worth_a_look(leak: Leak, since: Moment, now: Moment) -> Bool {
  leak.grams > 0 and leak.at >= since and now.micros() - leak.at.micros() < 365 * 86_400_000_000
}

fn breach_in_year(before: Standing, after: Standing, end: Moment) -> Breach? {
  lost_g = loss.yearly_loss(after.leaks, end)
  if lost_g <= after.limit_g { return none }

  known_g = loss.yearly_loss(before.leaks, end)
  if known_g > before.limit_g and lost_g <= known_g { return none }
  Breach { passed_at: end, lost_g, limit_g: after.limit_g }
}
