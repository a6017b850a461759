// What supervisors see. Each report is worked out from one snapshot of the database, by the same
// functions as a single machine's loss or a single cylinder's history.
import format { Flat }
import json { Json }
import server/db { Tx }
import server/http { Staff }
import server/verbs { Verbs }
import ./buildings { Building }
import ./cylinders { Cylinder }
import ./entries
import ./fields { Grams }
import ./ledger { Entry, Gap }
import ./loss
import ./machines { MachineView }

pub fn add_routes(edit router: http.Router<Text>) {
  // Writing out twenty years of gaps takes most of the usual 250 ms.
  router.with(http.Options { cpu: 2s }, group => {
    group.query("GET /reports/losses", report_losses)
    group.query("GET /reports/vanished", report_vanished)
  })
}

// ## Losses by building

data BuildingLoss is Json {
  building: Flat<Building>,
  lost_g: Int,
  open_cases: Int,
  machines: List<MachineView>,
}

data LossReport is Json { since: Moment, until: Moment, lost_g: Int, buildings: List<BuildingLoss> }

// Lists every building, and in it each machine that has a loss, an open case or more gas out than
// it should have held. The worst are first.
fn report_losses(_: Staff<Text>, edit tx: Tx) -> LossReport {
  // Every machine's loss is for the year up to now, which is the year that the report names.
  claim fields.now.calls.size <= 1
  claim before machines.view(_, _, end) { fields.now returned end }
  claim before building_loss(_, _, end) { fields.now returned end }
  claim if succeeds { last fields.now returned end and result.until == end }

  now = fields.now()
  losses = buildings.all(edit tx).map(building => {
    views =
      machines.in_building(edit tx, building).map(machine => machines.view(edit tx, machine, now))
    building_loss(building, views, now)
  })

  loss_report(losses, now)
}

fn loss_report(take losses: List<BuildingLoss>, now: Moment) -> LossReport {
  claim result.lost_g == (old losses).sum(each => each.lost_g)
  claim is_permutation(result.buildings, old losses)
  claim every at in 1..result.buildings.size {
    result.buildings[at - 1].lost_g >= result.buildings[at].lost_g
  }

  losses.sort_by(each => -each.lost_g)
  LossReport {
    since: now - loss.year,
    until: now,
    lost_g: losses.sum(each => each.lost_g),
    buildings: losses,
  }
}

spec fn needs_listing(view: MachineView, now: Moment) -> Bool {
  if view.lost_g > 0 or view.open_case_id is not none { return true }
  retired = view.retirement else return view.out_g > view.machine.value.full_charge_g
  retired.surplus_g > 0 and loss.is_under_a_year_old(retired.retired_at, now)
}

// A retired machine's gas stays out for good, so its surplus is what counts, and only for a year.
fn has_too_much_out(view: MachineView, now: Moment) -> Bool {
  retired = view.retirement else return view.out_g > view.machine.value.full_charge_g
  retired.surplus_g > 0 and now - retired.retired_at < loss.year
}

fn building_loss(building: Building, take views: List<MachineView>, now: Moment) -> BuildingLoss {
  // The totals are those of all its machines, and the ones that are listed account for all the
  // loss.
  claim result.lost_g == (old views).sum(view => view.lost_g)
  claim result.lost_g == result.machines.sum(view => view.lost_g)
  claim result.open_cases == (old views).count(view => view.open_case_id is not none)
  claim is_permutation(result.machines, (old views).filter(view => needs_listing(view, now)))
  claim every at in 1..result.machines.size {
    result.machines[at - 1].lost_g >= result.machines[at].lost_g
  }

  views.retain(
    view => view.lost_g > 0 or view.open_case_id is not none or has_too_much_out(view, now)
  )
  views.sort_by(view => -view.lost_g)
  BuildingLoss {
    building: Flat(building),
    lost_g: views.sum(view => view.lost_g),
    open_cases: views.count(view => view.open_case_id is not none),
    machines: views,
  }
}

// ## Weight that vanished

// A cylinder on a scale. Its opening weight has no entry, and nobody's name.
data Weighing is Json { weight_g: Grams, at: Moment, entry_id: Int? = none, by: Int? = none }

data Discrepancy is Json { gap: Flat<Gap>, left: Weighing, found: Weighing }

data CylinderGaps is Json {
  id: Int,
  serial: Text,
  gas: Text,
  vanished_g: Int,
  appeared_g: Int,
  gaps: List<Discrepancy>,
}

data VanishedReport is Json {
  since: Moment,
  vanished_g: Int,
  appeared_g: Int,
  cylinders: List<CylinderGaps>,
}

data Period is http.Query { since: Moment? = none }

// Lists the gaps that were found in the last year, or since the time that's given. The cylinder
// that lost the most is first.
fn report_vanished(_: Staff<Text>, edit tx: Tx, period: Period) -> VanishedReport {
  since = period.since else (fields.now() - loss.year)
  found = cylinders.all(edit tx)
    .map(cylinder => cylinder_gaps(cylinder, entries.of_cylinder(edit tx, cylinder), since))
  vanished_report(found, since)
}

fn vanished_report(take found: List<CylinderGaps>, since: Moment) -> VanishedReport {
  proved require every each in found { adds_up(each) }
  claim result.vanished_g == (old found).sum(each => each.vanished_g)
  claim result.appeared_g == (old found).sum(each => each.appeared_g)
  claim is_permutation(result.cylinders, (old found).filter(each => not each.gaps.is_empty()))
  claim every at in 1..result.cylinders.size {
    result.cylinders[at - 1].vanished_g >= result.cylinders[at].vanished_g
  }

  found.retain(each => not each.gaps.is_empty())
  found.sort_by(each => -each.vanished_g)
  VanishedReport {
    since,
    vanished_g: found.sum(each => each.vanished_g),
    appeared_g: found.sum(each => each.appeared_g),
    cylinders: found,
  }
}

spec fn total_vanished(gaps: [Discrepancy]) -> Int { gaps.sum(each => each.gap.value.vanished_g) }
spec fn total_appeared(gaps: [Discrepancy]) -> Int { gaps.sum(each => each.gap.value.appeared_g) }

spec fn adds_up(cylinder: CylinderGaps) -> Bool {
  cylinder.vanished_g == total_vanished(cylinder.gaps)
    and cylinder.appeared_g == total_appeared(cylinder.gaps)
}

// How much lighter the entry at `at` found the cylinder than it was left, or 0 if that was before
// `since`.
spec fn drop_g(opening_g: Int, history: [Entry], since: Moment, at: Int) -> Int {
  entry = history.get(at) else return 0
  if entry.done_at < since { return 0 }
  (if at == 0 { opening_g } else { history[at - 1].after_g }) - entry.before_g
}

// Whether every gram up to the first `count` entries is counted, with no gain offsetting a loss.
spec fn has_every_gram(
  gaps: [Discrepancy],
  opening_g: Int,
  history: [Entry],
  since: Moment,
  count: Int,
) -> Bool {
  total_vanished(gaps)
      == range_list(0, count).sum(at => max(drop_g(opening_g, history, since, at), 0))
    and total_appeared(gaps)
      == range_list(0, count).sum(at => max(-drop_g(opening_g, history, since, at), 0))
}

spec fn agrees_with_weighings(each: Discrepancy, since: Moment) -> Bool {
  each.found.at >= since
    and each.left.weight_g != each.found.weight_g
    and each.gap.value.vanished_g == max(each.left.weight_g - each.found.weight_g, 0)
    and each.gap.value.appeared_g == max(each.found.weight_g - each.left.weight_g, 0)
}

fn cylinder_gaps(cylinder: Cylinder, history: [Entry], since: Moment) -> CylinderGaps {
  claim adds_up(result)
  claim has_every_gram(result.gaps, cylinder.opening_g, history, since, history.size)
  claim every each in result.gaps { agrees_with_weighings(each, since) }

  statement = ledger.statement(cylinder.opening_g, history)
  var gaps = List<Discrepancy>()
  var left = Weighing { weight_g: cylinder.opening_g, at: cylinder.opened_at }
  for at, entry in history {
    invariant has_every_gram(gaps, cylinder.opening_g, history, since, at)
    invariant every each in gaps { agrees_with_weighings(each, since) }
    invariant left.weight_g == if at == 0 { cylinder.opening_g } else { history[at - 1].after_g }

    gap = statement.gaps[at]
    found = Weighing {
      weight_g: entry.before_g,
      at: entry.done_at,
      entry_id: entry.id,
      by: entry.recorded_by,
    }

    if entry.done_at >= since and (gap.vanished_g > 0 or gap.appeared_g > 0) {
      gaps.push(Discrepancy { gap: Flat(gap), left, found })
    }

    left = Weighing { ..found, weight_g: entry.after_g }
  }

  CylinderGaps {
    id: cylinder.id.value,
    serial: cylinder.serial,
    gas: cylinder.gas,
    vanished_g: gaps.sum(each => Int(each.gap.value.vanished_g)),
    appeared_g: gaps.sum(each => Int(each.gap.value.appeared_g)),
    gaps,
  }
}
