// When a machine's loss calls for a repair case. There are three rules, which cases.stet applies.
//
// 1. A change's breach. Time alone can't take a machine over its limit, so each change to its loss
//    or its limit asks `find_breach` whether that took it over, or further over.
// 2. Sparing a repair. A repaired leak stays in the total for a year, so a lower limit can make a
//    breach of it again. A breach by rule 1 opens no case if the machine `stays_repaired`.
// 3. The second look. While a false alarm is open or a machine is scrapped, a breach opens nothing,
//    and rule 1 won't find it twice. So when that ends, `find_unrepaired` judges it afresh.
//
// The terms that the claims use, and what follows from the rules, are in breaches_spec.stet.
part breaches_spec

import ./fields { Grams }
import ./limits { Standing }
import ./loss { Leak, RunningLoss, is_in_year, is_under_a_year_old, lost_in_year }

// A year in which a machine lost too much.
pub data Breach { passed_at: Moment, lost_g: Int, limit_g: Grams }

// ## A change's breach

// Compares a machine's standing before and after a change to its records. A year is a breach if
// the change took it over the limit that applied at its end, or further over. So a repaired
// machine, whose old leak stays in its total for a year, only gets another case if it loses more.
//
// A job that's recorded late may have passed the limit together with a leak that has since dropped
// out, or passed a limit that has since been raised. So besides the year that ends now, this looks
// at those that ended with one of the last year's leaks or new limits, from `since` on.
pub fn find_breach(before: Standing, after: Standing, since: Moment, now: Moment) -> Breach? {
  claim if result is some(breach) {
    describes_year(breach, before, after, now, now) or any end: Moment {
      is_worth_a_look(after, end, since, now) and describes_year(breach, before, after, end, now)
    }
  }

  // No case is dated in the future, a year or more ago, or before its cause took effect.
  claim if result is some(breach) {
    is_in_year(breach.passed_at, now)
      and (since <= breach.passed_at or (now < since and breach.passed_at == now))
  }

  claim if is_bad_news(before, after, now, now) { result is not none }
  claim every end: Moment {
    if is_worth_a_look(after, end, since, now) and is_bad_news(before, after, end, now) {
      result is not none
    }
  }

  // Nobody is sent to a machine that has never been over its limit.
  claim if result is some(breach) {
    after.leaks.sum(leak => leak.grams) > breach.limit_g
      and breach.limit_g == after.limit_at(breach.passed_at, now)
  }

  (known, lost) = (RunningLoss(before.leaks), RunningLoss(after.leaks))
  for end in times_to_look(after, since, now) + [now] {
    (known_g, lost_g, limit_g) = (known.in_year(end), lost.in_year(end), after.limit_at(end, now))
    is_news = known_g <= before.limit_at(end, now) or lost_g > known_g

    // A job is dated after `now` if it was recorded by a clock that's ahead of this one. It has
    // been done all the same, and to skip it would lose its case.
    if lost_g > limit_g and is_news { return Breach { passed_at: min(end, now), lost_g, limit_g } }
  }

  none
}

// When the machine may have passed its limit: at a leak, or at a new limit. The earliest is first.
fn times_to_look(standing: Standing, since: Moment, now: Moment) -> List<Moment> {
  claim every end: Moment {
    result.has(end) == is_worth_a_look(standing, end, since, now)
  }

  times = standing.leaks.filter(leak => leak.grams > 0).map(leak => leak.at)
    + standing.past_limits.map(past => past.until)
  times.filter(end => end >= since and now - end < loss.year).sorted()
}

// ## Sparing a repair

// Whether a machine has lost nothing since its last repair, and a change has added to none of its
// losses. Any breach is then just its old leak, against another limit.
pub fn stays_repaired(before: Standing, after: Standing, repaired_at: Moment?) -> Bool {
  claim result == is_only_repaired_loss(before, after, repaired_at)

  is_still_repaired(after, repaired_at) and adds_to_no_leak(before.leaks, after.leaks)
}

// Leaks are paired by position, since several can have one date. Each job has one, even of 0 g, in
// the jobs' order, and any final loss is last. So a new limit or a correction leaves each where it
// was, and a change that adds or removes one isn't spared.
fn adds_to_no_leak(before: [Leak], after: [Leak]) -> Bool {
  if after.size != before.size { return false }
  for at, leak in after {
    if leak.at != before[at].at or leak.grams > before[at].grams { return false }
  }

  true
}

// Whether a machine has been repaired, and has lost no gas since.
fn is_still_repaired(standing: Standing, repaired_at: Moment?) -> Bool {
  claim result == not is_unrepaired(standing, repaired_at)

  repaired_at is not none and not standing.leaks.any(leak => is_since_repair(leak, repaired_at))
}

// Whether any gas was lost, and that was after the last repair if there has been one.
fn is_since_repair(leak: Leak, repaired_at: Moment?) -> Bool {
  leak.grams > 0 and not (repaired_at is some(at) and leak.at <= at)
}

// ## The second look

// The breach that still needs a case when a false alarm is closed or a machine is reinstated, if
// there's one. That's today's if the machine is over now, and otherwise the earliest that was
// missed.
pub fn find_unrepaired(standing: Standing, repaired_at: Moment?, now: Moment) -> Breach? {
  claim result
    == (find_still_over(standing, repaired_at, now) else find_missed(standing, repaired_at, now))

  // No year that's over the limit is forgotten, just because its first leaks have since dropped
  // out.
  claim every leak in standing.leaks {
    if needs_case(standing, leak, repaired_at, now) { result is not none }
  }

  // Nobody is sent back to a machine that's repaired, or to one that today's limit would excuse.
  claim if result is some(breach) {
    is_unrepaired(standing, repaired_at)
      and breach.lost_g > standing.limit_g
      and is_in_year(breach.passed_at, now)
  }

  find_still_over(standing, repaired_at, now) else find_missed(standing, repaired_at, now)
}

// A repaired machine keeps its old leak in its total for a year, so it has to have lost more since.
fn find_still_over(standing: Standing, repaired_at: Moment?, now: Moment) -> Breach? {
  // A leaking machine isn't left without a case, and nobody is sent back to one that's repaired.
  claim if is_over(standing, now, now) and is_unrepaired(standing, repaired_at) {
    result is some(breach) and breach.lost_g == lost_in_year(standing.leaks, now)
  }

  claim if result is some(breach) {
    is_unrepaired(standing, repaired_at)
      and breach.passed_at == now
      and breach.limit_g == standing.limit_g
      and breach.lost_g > breach.limit_g
      and (breach.lost_g == lost_in_year(standing.leaks, now) or any end: Moment {
        is_worth_a_look(standing, end, now, now)
          and breach.lost_g == lost_in_year(standing.leaks, end)
      })
  }

  // As in `find_breach`, a job counts even if it's dated by a clock that's ahead of this one.
  claim every end: Moment {
    if is_worth_a_look(standing, end, now, now)
        and is_over(standing, end, now)
        and is_unrepaired(standing, repaired_at) {
      result is not none
    }
  }

  if is_still_repaired(standing, repaired_at) { return none }

  lost = RunningLoss(standing.leaks)
  for end in [now] + times_to_look(standing, since: now, now) {
    lost_g = lost.in_year(end)
    if lost_g > standing.limit_g {
      return Breach { passed_at: now, lost_g, limit_g: standing.limit_g }
    }
  }

  none
}

// A late job may have passed the limit together with a leak that has since dropped out.
fn find_missed(standing: Standing, repaired_at: Moment?, now: Moment) -> Breach? {
  claim every leak in standing.leaks {
    if needs_case(standing, leak, repaired_at, now) {
      result is some(breach) and breach.passed_at <= leak.at
    }
  }

  claim if result is some(breach) {
    any leak in standing.leaks {
      needs_case(standing, leak, repaired_at, now)
        and breach.passed_at == leak.at
        and breach.lost_g == lost_in_year(standing.leaks, leak.at)
        and breach.limit_g == standing.limit_at(leak.at, now)
    }
  }

  lost = RunningLoss(standing.leaks)
  missed = standing.leaks.filter(leak => {
    is_since_repair(leak, repaired_at)
      and now - leak.at < loss.year
      and lost.in_year(leak.at) > max(standing.limit_at(leak.at, now), standing.limit_g)
  })

  passed_at = try missed.min_by(leak => leak.at)?.at
  Breach { passed_at, lost_g: lost.in_year(passed_at), limit_g: standing.limit_at(passed_at, now) }
}
