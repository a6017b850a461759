import ./limits { PastLimit }

fn on_day(number: Int) -> Moment { Moment.epoch() + 24h * number }

// Each leak is a day and its grams, and each past limit is the day that it ended and its grams.
fn standing(leaks: [(Int, Grams)], limit_g: Grams = 100, past: [(Int, Grams)] = []) -> Standing {
  Standing {
    jobs: [],
    leaks: leaks.map(((day, grams)) => Leak { at: on_day(day), grams }),
    limit_g,
    past_limits: past.map(((day, grams)) => PastLimit { until: on_day(day), limit_g: grams }),
  }
}

test "reaching the limit isn't passing it" {
  expect find_breach(standing([]), standing([(9, 100)]), on_day(9), on_day(9)) is none
  expect find_breach(standing([]), standing([(9, 101)]), on_day(9), on_day(9))
    == Breach { passed_at: on_day(9), lost_g: 101, limit_g: 100 }
}

test "a machine that's already over the limit is only news if it loses more" {
  before = standing([(1, 150)])
  expect find_breach(before, standing([(1, 150), (9, 0)]), on_day(9), on_day(9)) is none
  expect find_breach(before, standing([(1, 150), (9, 1)]), on_day(9), on_day(9))?.lost_g == 151
}

test "a late job can show that a later one passed the limit" {
  (before, after) = (standing([(0, 50), (360, 30)]), standing([(0, 50), (350, 30), (360, 30)]))
  expect find_breach(before, after, on_day(350), on_day(370))?.passed_at == on_day(360)
}

test "old records don't open a case for a breach that's over a year old" {
  expect find_breach(standing([]), standing([(0, 500)]), on_day(0), on_day(365)) is none
}

test "a lower limit only applies from when it's set" {
  leaks: List<(Int, Grams)> = [(0, 40), (300, 40)]
  expect find_breach(standing(leaks), standing(leaks, 50), on_day(364), on_day(364))?.lost_g == 80
  expect find_breach(standing(leaks), standing(leaks, 50), on_day(365), on_day(365)) is none
}

test "a year that ended before the change took effect isn't a breach" {
  leaks: List<(Int, Grams)> = [(0, 60)]
  expect find_breach(standing(leaks), standing(leaks, 50), on_day(9), on_day(9))?.passed_at
    == on_day(9)
}

test "a breach is dated by the first job that passed the limit" {
  after = standing([(1, 100), (2, 1), (3, 1)])
  expect find_breach(standing([]), after, on_day(0), on_day(9))
    == Breach { passed_at: on_day(2), lost_g: 101, limit_g: 100 }
}

test "a job from a clock that's ahead gets its case, which isn't dated in the future" {
  leaks: List<(Int, Grams)> = [(10, 60)]
  expect find_breach(standing(leaks), standing(leaks, 50), on_day(9), on_day(9))
    == Breach { passed_at: on_day(9), lost_g: 60, limit_g: 50 }
}

test "a late job can show that a machine was over a limit when that was set" {
  past: List<(Int, Grams)> = [(5, 100), (7, 50)]
  (before, after) = (standing([], 100, past), standing([(1, 60)], 100, past))
  expect find_breach(before, after, on_day(1), on_day(9))
    == Breach { passed_at: on_day(5), lost_g: 60, limit_g: 50 }
}

test "a limit that was set by a clock that's ahead already applies" {
  past: List<(Int, Grams)> = [(10, 100)]
  expect find_breach(standing([], 50, past), standing([(8, 60)], 50, past), on_day(8), on_day(9))
    == Breach { passed_at: on_day(9), lost_g: 60, limit_g: 50 }
}

test "only a loss that's dated after a repair is unrepaired" {
  expect find_unrepaired(standing([(1, 150), (5, 1), (7, 0)]), on_day(5), on_day(9)) is none
  expect find_unrepaired(standing([(1, 150), (6, 1)]), on_day(5), on_day(9))
    == Breach { passed_at: on_day(9), lost_g: 151, limit_g: 100 }
}

test "a false alarm's machine isn't judged by a loss that's a year old, or by an old limit alone" {
  expect find_unrepaired(standing([(0, 150)]), none, on_day(364))?.lost_g == 150
  expect find_unrepaired(standing([(0, 150)]), none, on_day(365)) is none
  expect find_unrepaired(standing([(1, 60)], 100, [(5, 50)]), none, on_day(9)) is none
}

test "a leak from a clock that's ahead isn't lost with a false alarm" {
  expect find_unrepaired(standing([(10, 150)]), none, on_day(9))
    == Breach { passed_at: on_day(9), lost_g: 150, limit_g: 100 }
}

test "a false alarm's missed case is for the earliest loss whose year was over, in any order" {
  leaks: List<(Int, Grams)> = [(300, 5), (0, 80), (200, 30), (200, 1), (100, 20)]
  expect find_unrepaired(standing(leaks), none, on_day(400))
    == Breach { passed_at: on_day(200), lost_g: 131, limit_g: 100 }
  expect find_unrepaired(standing(leaks), on_day(200), on_day(400))?.passed_at == on_day(300)
  expect find_unrepaired(standing(leaks), on_day(300), on_day(400)) is none
  expect find_unrepaired(standing(leaks), none, on_day(664))?.passed_at == on_day(300)
  expect find_unrepaired(standing(leaks), none, on_day(665)) is none
}

test "a missed year has to be over both the limit of its time and today's" {
  leaks: List<(Int, Grams)> = [(0, 80), (300, 80)]
  expect find_unrepaired(standing(leaks, 160, [(350, 100)]), none, on_day(400)) is none
  expect find_unrepaired(standing(leaks, 100, [(350, 160)]), none, on_day(400)) is none
  expect find_unrepaired(standing(leaks, 100, [(350, 159)]), none, on_day(400))
    == Breach { passed_at: on_day(300), lost_g: 160, limit_g: 159 }
  expect find_unrepaired(standing(leaks, 159, [(350, 50)]), none, on_day(400))?.limit_g == 50
}
