// The whole server against a plain model of its rules. The proofs can't see what a statement reads
// or writes, so this is what checks the SQL. The model shares no code with the server.
import json
import random
import server/scenarios { move_clock }
import ./scenes {
  read_each, close, close_false_alarm, conflict, correct_job, created, job, new_building,
  new_cylinder, new_machine, plan_recovery, put_limit, reinstate, supervisor, void, weigh,
  with_server,
}

with scenarios

// ## Kinds of run
// Each run takes 80 random steps, and compares the server with the model after each.

// Large recoveries excuse most top-ups, which leaves few cases, and retired machines take few jobs.
// So only some runs have each. In one that `corrects_jobs`, a third of the steps try to correct a
// recent job, and the rest are drawn from its mix.
table Run                 | count: Size | mix: Mix     | largest_recovery_g: Int | corrects_jobs: Bool {
  plain                   | 8           | :in_service  | 2_000                   | false
  large_recoveries        | 4           | :in_service  | 10_000                  | false
  large_and_retiring      | 3           | :retiring    | 10_000                  | false
  retiring                | 5           | :retiring    | 2_000                   | false
  retiring_and_correcting | 4           | :retiring    | 2_000                   | true
  correcting              | 4           | :in_service  | 2_000                   | true
  about_cases             | 8           | :about_cases | 2_000                   | false
}

// The first two mixes close few cases, and soon leave their machines far over the limit. The third
// closes many, and its jobs are very late. An entry's lateness is drawn from `days_late`.
table Mix     | days_late: [Int] {
  in_service  | mostly_prompt
  retiring    | mostly_prompt
  about_cases | very_late
}

const mostly_prompt: [Int] = [0, 0, 0, 1, 1, 2, 30, 200, 364, 365]
const very_late: [Int] = [0, 200, 300, 364, 400, 400]

// Each kind of step's chances of being drawn, in each mix.
table Step        | in_service: Size | retiring: Size | about_cases: Size {
  job             | 6                | 6              | 3
  check           | 1                | 1              | 0
  void            | 2                | 2              | 2
  correct_machine | 1                | 1              | 1
  set_limit       | 1                | 1              | 1
  close_case      | 2                | 2              | 4
  plan            | 2                | 2              | 0
  cancel_plan     | 1                | 1              | 0
  retire          | 0                | 2              | 1
  reinstate       | 0                | 2              | 2
}

fn Mix.chances(self, step: Step) -> Size {
  match self {
    :in_service => step.in_service
    :retiring => step.retiring
    :about_cases => step.about_cases
  }
}

fn Mix.draw(self, edit rng: random.Rng) -> Step {
  steps = Step.all.flat_map(step => List.filled(@chances(step), step))
  steps[rng.below(steps.size)]
}

// ## The model
// Its times are whole days. Jobs are done and machines are retired as of the start of a day, and
// all else later in it.
// Anything's id is its position plus one.

data Unit {
  building: Int,
  name: Text,
  starts_empty: Bool,
  charge_g: Int = 10_000,
  repaired_on: Int? = none,
  end: End? = none,
}

data End { day: Int, handed_over_g: Int, is_conversion: Bool }

data Record {
  day: Int,
  cylinder: Int,
  machine: Int?,
  before_g: Int,
  after_g: Int,
  is_add: Bool,
  turn: Int,  // Its order within its day.
  is_void: Bool = false,
}

data Plan { id: Int, day: Int, cylinder: Int, machine: Int, grams: Int }

data Case {
  machine: Int,
  day: Int,
  lost_g: Int,
  limit_g: Int,
  is_open: Bool = true,
  is_false_alarm: Bool = false,
}

data Model {
  run: Run,
  units: List<Unit>,
  today: Int = 0,
  percents: List<(Int, Int)> = [],  // Each new limit's day and percentage.
  records: List<Record> = [],
  open_plans: List<Plan> = [],
  cases: List<Case> = [],
}

const opening_g = 20_000
const full_cylinder_g = 28_000  // its tare and its fill limit

fn Model.in_order(self) -> List<Record> {
  @records.filter(each => not each.is_void).sorted_by(each => (each.day, each.turn))
}

fn Model.machines(self) -> List<Int> { List.filled_by(@units.size, at => at + 1) }

// The loss of each job that has one, as its day and its grams, and the first fill's total.
fn Model.top_ups(self, machine: Int) -> (List<(Int, Int)>, Int) {
  unit = @units[machine - 1]
  var losses = List<(Int, Int)>(), out_g = 0, filled_g = 0
  var began: Int? = none
  for record in @in_order().filter(each => each.machine == machine) {
    out_g += record.after_g - record.before_g
    if out_g >= 0 { continue }

    new_g = -replace(edit out_g, 0)
    first_day = began else record.day
    began = first_day
    fill_g = if not unit.starts_empty or record.day >= first_day + 30 {
      0
    } else if record.day == first_day {
      new_g
    } else {
      (unit.charge_g - filled_g).clamp(0, new_g)
    }

    filled_g += fill_g
    if new_g > fill_g { losses.push((record.day, new_g - fill_g)) }
  }

  (losses, filled_g)
}

// A retired machine's final loss, or if it's negative, its surplus.
fn Model.left_g(self, machine: Int, end: End) -> Int {
  (unit, filled_g) = (@units[machine - 1], @top_ups(machine).1)
  var left_g = max(unit.charge_g, filled_g)
  if unit.starts_empty and filled_g == 0 { left_g = 0 }
  left_g - @out_g(machine, @today) - end.handed_over_g
}

fn Model.losses(self, machine: Int) -> List<(Int, Int)> {
  var losses = @top_ups(machine).0
  if @units[machine - 1].end is some(end) and @left_g(machine, end) > 0 {
    losses.push((end.day, @left_g(machine, end)))
  }

  losses
}

fn Model.lost_g(self, machine: Int, until: Int) -> Int {
  @losses(machine).sum(((day, grams)) => if until - 365 < day <= until { grams } else { 0 })
}

// The recovered gas that hasn't gone back, by the end of the day `until`.
fn Model.out_g(self, machine: Int, until: Int) -> Int {
  var out_g = 0
  for record in @in_order().filter(each => each.machine == machine and each.day <= until) {
    out_g = max(out_g + record.after_g - record.before_g, 0)
  }

  out_g
}

// The limit at the end of that day.
fn Model.limit_g(self, machine: Int, day: Int) -> Int {
  percent = @percents.last_where(each => each.0 <= day)?.1 else 10
  @units[machine - 1].charge_g * percent / 100
}

fn Model.has_case(self, machine: Int) -> Bool {
  @cases.any(case => case.is_open and case.machine == machine)
}

fn Model.can_get_case(self, machine: Int) -> Bool {
  not @has_case(machine) and (@units[machine - 1].end?.is_conversion else true)
}

// Whether it has been repaired, has no loss since, and has no loss that's larger than it was.
fn Model.is_at_rest(self, was: Model, machine: Int) -> Bool {
  repaired_on = @units[machine - 1].repaired_on else return false
  var known = was.losses(machine)
  for (day, grams) in @losses(machine) {
    at = known.find_where(each => each.0 == day and each.1 >= grams) else return false
    if day > repaired_on { return false }
    _ = known.remove(at)
  }

  true
}

// Opens the cases that the change from `was` calls for. It took effect on the day `since`.
// `is_setting` is for a new limit, or a correction to a machine.
fn Model.open_cases(edit self, was: Model, since: Int, is_setting: Bool = false) {
  for machine in was.machines() {
    if is_setting and @is_at_rest(was, machine) { continue }

    // Each is a day, and the day whose limit applies.
    times =
      @losses(machine).map(loss => (loss.0, loss.0 - 1)) + @percents.map(each => (each.0, each.0))
    recent = times.filter(time => time.0 >= since and time.0 > @today - 365).sorted()
    for (day, limit_day) in recent + [(@today, @today)] {
      (lost_g, known_g, limit_g) =
        (@lost_g(machine, day), was.lost_g(machine, day), @limit_g(machine, limit_day))
      is_news = known_g <= was.limit_g(machine, limit_day) or lost_g > known_g
      if lost_g > limit_g and is_news and @can_get_case(machine) {
        @cases.push(Case { machine, day, lost_g, limit_g })
      }
    }
  }
}

fn Model.weight_g(self, cylinder: Int) -> Int {
  @in_order().last_where(each => each.cylinder == cylinder)?.after_g else opening_g
}

fn Model.room_g(self, cylinder: Int) -> Int {
  held_g = @open_plans.filter(plan => plan.cylinder == cylinder).sum(plan => plan.grams)
  full_cylinder_g - @weight_g(cylinder) - held_g
}

// The grams that vanished, and that appeared, after the day `since`.
fn Model.gaps(self, cylinder: Int, since: Int) -> (Int, Int) {
  var left_g = opening_g, vanished_g = 0, appeared_g = 0
  for record in @in_order().filter(each => each.cylinder == cylinder) {
    if record.day > since {
      vanished_g += max(left_g - record.before_g, 0)
      appeared_g += max(record.before_g - left_g, 0)
    }

    left_g = record.after_g
  }

  (vanished_g, appeared_g)
}

// ## Steps, each taken on both the server and the model
// They choose among few values, so that ties and exact limits are common.

fn Model.time_of(self, day: Int) -> Moment { Clock.now().round_down(24h) + 24h * (day - @today) }

fn pick(edit rng: random.Rng, choices: [Int]) -> Int { choices[rng.below(choices.size)] }

fn Model.step(edit self, edit rng: random.Rng) {
  days = if rng.below(15) == 0 { pick(edit rng, [29, 180]) } else { 1 }
  move_clock(24h * days)
  @today += days

  was = copy self
  (cylinder, machine) = (pick(edit rng, [1, 2]), pick(edit rng, @machines()))
  var since = @today
  if @run.corrects_jobs and not @records.is_empty() and rng.below(3) == 0 {
    return @open_cases(was, since: @correct_job(edit rng))
  }

  kind = @run.mix.draw(edit rng)
  match kind {
    :job => since = @record(edit rng, cylinder, machine)
    :check => since = @record(edit rng, cylinder, none)
    :void => if not @records.is_empty() { since = @void(rng.below(@records.size)) }
    :correct_machine => {
      @correct_machine(
        machine,
        pick(edit rng, [2_000, 5_000, 10_000]),
        starts_empty: rng.below(2) == 0,
      )
      since = Int.min_value()
    }
    :set_limit => @set_limit(pick(edit rng, [5, 10, 50]))
    :close_case => @close(machine, is_false_alarm: rng.below(2) == 0)
    :plan => {
      room_g = max(@room_g(cylinder), 1)
      @plan(cylinder, machine, pick(edit rng, [1_000, 2_000, room_g, room_g + 1]))
    }
    :cancel_plan => if @open_plans.pop() is some(plan) {
      expect supervisor().post("/plans/{plan.id}/cancel", "").status() == 200
    }
    :retire => since = @retire(edit rng, machine)
    :reinstate => @reinstate(machine)
  }

  @open_cases(was, since, is_setting: kind is :correct_machine | :set_limit)
}

// Records a job, or a check if there's no machine, and returns its day.
fn Model.record(edit self, edit rng: random.Rng, cylinder: Int, machine: Int?) -> Int {
  var day = @today - pick(edit rng, @run.mix.days_late)

  // A replacement's place only matters among records that have the same time.
  if @run.corrects_jobs and @records.last() is some(last) and rng.below(3) > 0 { day = last.day }
  (at, before_g) = ("{@time_of(day)}", pick(edit rng, [19_000, 20_000, 24_000]))
  var after_g = before_g
  if machine is some(id) {
    after_g += pick(edit rng, [-2_000, -1_000, -500, -500, -1, 0, 500, @run.largest_recovery_g])
    kind = if after_g < before_g { "add" } else { "recover" }
    reply = job(supervisor(), kind, cylinder, id, before_g, after_g, at)
    if @units[id - 1].end is some(end) and day > end.day {
      expect conflict(reply) == "retired"
      return day
    }

    is_too_much =
      after_g > before_g and @out_g(id, day) + after_g - before_g > @units[id - 1].charge_g
    expect reply.status() == 201 and reply.contains("over_full_charge") == is_too_much
    if kind == "recover" {
      @open_plans.retain(plan => plan.cylinder != cylinder or plan.machine != id or plan.day >= day)
    }
  } else {
    _ = created(weigh(supervisor(), cylinder, before_g, at))
  }

  is_add = after_g < before_g
  @records.push(Record { day, cylinder, machine, before_g, after_g, is_add, turn: @records.size })
  day
}

// Tries to correct the weights of one of the latest records, and returns its day.
fn Model.correct_job(edit self, edit rng: random.Rng) -> Int {
  at = @records.size - 1 - rng.below(min(@records.size, 8))
  (mistake, before_g) = (@records[at], pick(edit rng, [19_000, 20_000, 24_000]))
  moved_g = pick(edit rng, [-1, 0, 499, 500, 1_000, 2_000, @run.largest_recovery_g])
  after_g = if mistake.is_add { before_g - moved_g } else { before_g + moved_g }
  reply = correct_job(at + 1, before_g, after_g)
  if mistake.machine is none {
    expect conflict(reply) == "not_a_job"
  } else if mistake.is_void {
    expect conflict(reply) == "already_void"
  } else if moved_g < 0 {
    expect reply.status() == 400
  } else {
    @records.push(Record { ..mistake, before_g, after_g })
    @records[at].is_void = true
    expect created(reply) == @records.size and reply.int_at("corrects_id") == at + 1
  }

  mistake.day
}

// Returns the record's day.
fn Model.void(edit self, at: Int) -> Int {
  edit record = @records[at]
  expect void(at + 1).status() == if record.is_void { 409 } else { 204 }
  record.is_void = true
  record.day
}

fn Model.correct_machine(edit self, machine: Int, charge_g: Int, starts_empty: Bool) {
  body = json.object().put("full_charge_g", charge_g).put("starts_empty", starts_empty).finish()
  expect supervisor().patch("/machines/{machine}", body).status() == 200
  @units[machine - 1] = Unit { ..@units[machine - 1], charge_g, starts_empty }
}

// Until there's a job, the department is still setting up, and its limit goes back to the start.
fn Model.set_limit(edit self, percent: Int) {
  expect put_limit(percent).status() == 200
  has_jobs = @records.any(each => each.machine is not none)
  @percents.push((if has_jobs { @today } else { Int.min_value() }, percent))
}

fn Model.close(edit self, machine: Int, is_false_alarm: Bool) {
  edit case = @cases.first_where(each => each.is_open and each.machine == machine) else return
  id = supervisor().get("/machines/{machine}").int_at("open_case_id")
  reply = if is_false_alarm { close_false_alarm(id) } else { close(id) }
  expect reply.status() == 200
  case.is_open = false
  case.is_false_alarm = is_false_alarm
  if not is_false_alarm {
    @units[machine - 1].repaired_on = @today
    return
  }

  @look_again(machine)
}

fn Model.look_again(edit self, machine: Int) {
  if not @can_get_case(machine) { return }
  (lost_g, limit_g) = (@lost_g(machine, @today), @limit_g(machine, @today))
  repaired_on = @units[machine - 1].repaired_on else Int.min_value()
  if lost_g > limit_g and @losses(machine).any(loss => loss.0 > repaired_on) {
    return @cases.push(Case { machine, day: @today, lost_g, limit_g })
  }

  for (day, _) in @losses(machine).sorted() {
    (year_g, then_g) = (@lost_g(machine, day), @limit_g(machine, day - 1))
    if day > @today - 365 and day > repaired_on and year_g > then_g and year_g > limit_g {
      return @cases.push(Case { machine, day, lost_g: year_g, limit_g: then_g })
    }
  }
}

fn Model.plan(edit self, cylinder: Int, machine: Int, grams: Int) {
  reply = plan_recovery(supervisor(), cylinder, machine, grams)
  if @units[machine - 1].end is not none {
    expect conflict(reply) == "retired"
  } else if grams > @room_g(cylinder) {
    expect conflict(reply) == "over_fill_limit"
  } else if @open_plans.any(plan => plan.cylinder == cylinder and plan.machine == machine) {
    expect conflict(reply) == "already_planned"
  } else {
    @open_plans.push(Plan { id: created(reply), day: @today, cylinder, machine, grams })
  }
}

// Returns the day as of which it's retired.
fn Model.retire(edit self, edit rng: random.Rng, machine: Int) -> Int {
  unit = @units[machine - 1]
  end = End {
    day: @today - pick(edit rng, [0, 0, 0, 1, 30, 364]),
    handed_over_g: pick(edit rng, [0, 1_000, unit.charge_g - 500, unit.charge_g, 12_000]),
    is_conversion: rng.below(2) == 0,
  }

  var body = json.object()
    .put("reason", "Old.")
    .put("retired_at", "{@time_of(end.day)}")
    .put("handed_over_g", end.handed_over_g)
  if end.is_conversion {
    body = body.object("convert_to", json.object().put("gas", "R-410A").put("full_charge_g", 5_000))
  }

  reply = supervisor().post("/machines/{machine}/retire", body.finish())
  if unit.end is not none {
    expect conflict(reply) == "retired"
  } else if @in_order().any(each => each.machine == machine and each.day > end.day) {
    expect conflict(reply) == "later_jobs"
  } else {
    expect reply.status() == 200
    @units[machine - 1].end = end
    @open_plans.retain(plan => plan.machine != machine)
    if end.is_conversion {
      @units.push(Unit {
        building: unit.building,
        name: unit.name,
        starts_empty: true,
        charge_g: 5_000,
      })
    }
  }

  end.day
}

fn Model.reinstate(edit self, machine: Int) {
  (unit, reply) = (@units[machine - 1], reinstate(machine))
  if unit.end is none {
    expect conflict(reply) == "not_retired"
  } else if @units.any(other => other.end is none and other.name == unit.name) {
    expect conflict(reply) == "name_taken"
  } else {
    expect reply.status() == 200
    @units[machine - 1].end = none
    @look_again(machine)
  }
}

// ## Comparing them

fn Model.check_cases(self) {
  listed = supervisor().get("/cases")
  expect listed.int_at("items.size") == @cases.size
  for at, case in @cases {
    expect listed.int_at("items.{at}.machine_id") == case.machine
    passed_at = json.decode<Moment>(listed.json_at("items.{at}.passed_at"))
    expect passed_at.round_down(24h) == @time_of(case.day)
    expect listed.int_at("items.{at}.lost_g") == case.lost_g
    expect listed.int_at("items.{at}.limit_g") == case.limit_g
    expect listed.json_at("items.{at}").contains("closed_at") != case.is_open
    expect listed.json_at("items.{at}").contains(`"false_alarm":true`) == case.is_false_alarm
  }
}

fn Model.is_listed(self, machine: Int) -> Bool {
  if @lost_g(machine, @today) > 0 or @has_case(machine) { return true }
  unit = @units[machine - 1]
  end = unit.end else return @out_g(machine, @today) > unit.charge_g
  @left_g(machine, end) < 0 and end.day > @today - 365
}

fn Model.check_retirements(self) {
  listed = supervisor().get("/machines?status=retired")
  var at = 0
  for machine in @machines() {
    end = @units[machine - 1].end else continue
    expect listed.int_at("items.{at}.id") == machine
    expect listed.int_at("items.{at}.retirement.final_loss_g") == max(@left_g(machine, end), 0)
    expect listed.int_at("items.{at}.retirement.surplus_g") == max(-@left_g(machine, end), 0)
    at += 1
  }

  expect listed.int_at("items.size") == at
}

fn Model.check_losses(self) {
  (report, all) = (supervisor().get("/reports/losses"), @machines())
  expect report.int_at("lost_g") == all.sum(machine => @lost_g(machine, @today))
  for at in 0..2 {
    building = report.int_at("buildings.{at}.id")
    inside = all.filter(machine => @units[machine - 1].building == building)
    expect report.int_at("buildings.{at}.lost_g") == inside.sum(machine => @lost_g(machine, @today))
    expect report.int_at("buildings.{at}.open_cases") == inside.count(machine => @has_case(machine))

    listed = read_each(
      report,
      "buildings.{at}.machines",
      item => (report.int_at("{item}.id"), report.int_at("{item}.out_g")),
    )
    expect listed.sorted() == inside
      .filter(machine => @is_listed(machine))
      .map(machine => (machine, @out_g(machine, @today)))
  }
}

fn Model.check_cylinders(self) {
  (listed, report) = (supervisor().get("/cylinders"), supervisor().get("/reports/vanished"))
  last_year = [1, 2].map(cylinder => @gaps(cylinder, since: @today - 365))
  expect report.int_at("vanished_g") == last_year.sum(gaps => gaps.0)
  expect report.int_at("appeared_g") == last_year.sum(gaps => gaps.1)
  for cylinder in [1, 2] {
    expect listed.int_at("items.{cylinder - 1}.room_g") == @room_g(cylinder)
    history = supervisor().get("/cylinders/{cylinder}/history")
    expect history.int_at("balance.closing_g") == @weight_g(cylinder)
    expect (history.int_at("balance.vanished_g"), history.int_at("balance.appeared_g"))
      == @gaps(cylinder, since: Int.min_value())
  }
}

test "the server agrees with a plain model after each of 80 steps" {
  runs = Run.all.flat_map(run => List.filled(run.count, run))
  seed = each(0..runs.size)
  var rng = random.new(seed)
  set_time_limit(5m)
  with_server(() => {
    (library, gym) = (new_building("Library"), new_building("Gym"))
    var model = Model {
      run: runs[seed],
      units: [
        Unit { building: library, name: "A", starts_empty: false },
        Unit { building: gym, name: "B", starts_empty: false },
        Unit { building: gym, name: "C", starts_empty: true },
      ],
    }

    for unit in model.units {
      _ = new_machine(unit.building, unit.name, starts_empty: unit.starts_empty)
    }

    for serial in ["C-1", "C-2"] { _ = new_cylinder(serial, opening_g) }

    for _ in 0..80 {
      model.step(edit rng)
      model.check_cases()
      model.check_losses()
      model.check_cylinders()
      if model.run.mix.chances(:retire) > 0 { model.check_retirements() }
    }
  })
}
