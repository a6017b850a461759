import random

// Gas that goes into the machine is positive, and gas that comes out is negative. There's one job
// a day.
fn jobs_of(flows: [Int]) -> List<Entry> {
  List.filled_by(flows.size, day => Entry {
    id: 1,
    kind: if flows[day] < 0 { :recover } else { :add },
    cylinder_id: 1,
    machine_id: 1,
    before_g: 50_000,
    after_g: 50_000 - flows[day],
    done_at: Moment.epoch() + 24h * day,
    recorded_by: 1,
    recorded_at: Moment.epoch(),
  })
}

fn losses(first_charge_g: Grams, flows: [Int]) -> List<Int> {
  split_jobs(first_charge_g, jobs_of(flows)).map(split => Int(split.lost_g))
}

test "gas that's put back isn't a leak, but any more is" {
  expect losses(0, [-3_000, 3_000]) == [0, 0]
  expect losses(0, [-3_000, 5_000]) == [0, 2_000]
  expect losses(0, [-1_000, -2_000, 2_500, 501]) == [0, 0, 0, 1]
}

test "a recovery excuses gas only once, and never an earlier top-up" {
  expect losses(0, [-500, 500, 500]) == [0, 0, 500]
  expect losses(0, [500, -500]) == [500, 0]
}

test "a first fill takes any amount on its first day, and up to the full charge on the next few" {
  expect losses(5_000, [5_200, 100]) == [0, 100]
  expect losses(5_000, [0, 5_200]) == [0, 0]
  expect losses(5_000, [2_000, 2_000, 1_000, 100]) == [0, 0, 0, 100]
  expect losses(5_000, [2_000, -2_000, 5_000, 100]) == [0, 0, 0, 100]
}

test "a machine that's emptied doesn't get a second first fill" {
  expect losses(5_000, [5_000, -4_000, 5_000]) == [0, 0, 1_000]
}

// The final loss and the surplus of a machine whose full charge is 5 kg.
fn at_the_end(flows: [Int], starts_empty: Bool = false, handed_over_g: Grams = 0) -> (Int, Int) {
  found = final_loss(5_000, starts_empty, jobs_of(flows), handed_over_g)
  (found.final_loss_g, found.surplus_g)
}

test "a final loss is the charge that's neither out nor handed over" {
  expect at_the_end([]) == (5_000, 0)
  expect at_the_end([400, -3_000], handed_over_g: 500) == (1_500, 0)
  expect at_the_end([-3_000, 1_000]) == (3_000, 0)
  expect at_the_end([-3_000], handed_over_g: 2_000) == (0, 0)
  expect at_the_end([400, -3_000], handed_over_g: 2_001) == (0, 1)
}

test "a machine that starts empty has no charge until its first fill, which may add to it" {
  expect at_the_end([], starts_empty: true) == (0, 0)
  expect at_the_end([0, -700, 200], starts_empty: true) == (0, 500)
  expect at_the_end([1], starts_empty: true) == (5_000, 0)
  expect at_the_end([5_200, 100], starts_empty: true) == (5_200, 0)
}

type Step = leak(u8) | take_out(u8) | put_back(u8) | fill_up

// This follows the real gas, which the service never sees.
test "once a machine is full again or retired, its loss is what really leaked" (
  starts_empty: Bool,
  steps: List<Step>,
) {
  full_g = 600
  var flows: List<Int> = if starts_empty { [full_g] } else { [] }
  var inside_g = full_g, leaked_g = 0
  for step in steps {
    change_g = match step {
      :leak(grams) | :take_out(grams) => -min(Int(grams), inside_g)
      :put_back(grams) => min(Int(grams), full_g - inside_g)
      :fill_up => full_g - inside_g
    }

    inside_g += change_g
    if step is :leak(_) { leaked_g -= change_g } else { flows.push(change_g) }

    reported_g = losses(if starts_empty { 600 } else { 0 }, flows).sum()
    expect reported_g <= leaked_g
    if inside_g == full_g { expect reported_g == leaked_g }

    // If it were retired now, and its gas handed over, every leak would show.
    end = final_loss(600, starts_empty, jobs_of(flows), inside_g)
    expect reported_g + end.final_loss_g == leaked_g and end.surplus_g == 0
  }
}

// So a repaired machine can't get another case from it, even if its first fill's beginning moves.
test "a top-up that's corrected downward adds to no job's loss" {
  var rng = random.new(each(0..2_000))
  flows = List.filled_by(8, _ => [-300, 0, 1, 200, 400, 700][rng.below(6)])
  var jobs = jobs_of(flows), at = Moment.epoch()
  for edit job in jobs {
    at += 12h * [0, 1, 2, 58][rng.below(4)]
    job.done_at = at
  }

  for first_charge_g in [0, 600] {
    known = split_jobs(first_charge_g, jobs)
    for place, flow in flows {
      if flow <= 0 { continue }
      var corrected = copy jobs
      corrected[place] = Entry { ..jobs[place], after_g: 50_000 - [0, flow / 2][rng.below(2)] }
      for n, split in split_jobs(first_charge_g, corrected) {
        expect split.lost_g <= known[n].lost_g
      }
    }
  }
}

test "a leak counts from the moment of its job, for 365 days" {
  at = Moment.epoch()
  leaks = [Leak { at, grams: 7 }]
  expect [at - 1ms, at, at + year - 1ms, at + year].map(end => yearly_loss(leaks, end))
    == [0, 7, 7, 0]
}
