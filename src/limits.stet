// What a machine may lose, beside what it has lost. breaches.stet says when that calls for a case.
import ./fields { Grams }
import ./ledger { Entry }
import ./loss { Leak }
import ./retirements { RetirementInForce }

pub type Percent = Int where 0 <= it <= 100

// The most that a machine may lose in a year.
pub fn limit_in_grams(full_charge_g: Grams, percent: Percent) -> Grams {
  claim every lost_g: Int {
    (lost_g > result) == (lost_g * 100 > full_charge_g * percent)
  }

  full_charge_g * percent / 100
}

// A limit that has since been replaced.
pub data PastLimit { until: Moment, limit_g: Grams }

// A machine's jobs, what they show that it has lost, and what it may lose. The oldest of
// `past_limits` is first. If it's retired, its final loss is the last of `leaks`.
pub data Standing {
  jobs: List<Entry>,
  leaks: List<Leak>,
  limit_g: Grams,
  past_limits: List<PastLimit>,
  retirement: RetirementInForce? = none,
}

// There's nothing left of it to repair. A converted machine's pipework stays.
pub fn Standing.is_scrapped(self) -> Bool {
  claim result == (@retirement is not none and @retirement?.replaced_by_id is none)

  @retirement is some(retired) and retired.replaced_by_id is none
}

// Today's limit applies from `now` at the latest, even if it was set by a clock that's ahead.
pub fn Standing.limit_at(self, end: Moment, now: Moment) -> Grams {
  claim if end >= now or every past in @past_limits { past.until <= end } { result == @limit_g }
  claim every at in 0..@past_limits.size {
    if end < now
        and end < @past_limits[at].until
        and every earlier in 0..at { @past_limits[earlier].until <= end } {
      result == @past_limits[at].limit_g
    }
  }

  if end >= now { return @limit_g }
  @past_limits.first_where(past => end < past.until)?.limit_g else @limit_g
}

expect limit_in_grams(10_000, 10) == 1_000 and limit_in_grams(999, 10) == 99
