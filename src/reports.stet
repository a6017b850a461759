// What supervisors see. Each report is worked out from one snapshot of the database, by the same
// functions as a single machine's loss or a single cylinder's history.
import format { Flat }
import json { Json }
import server/db { Tx }
import server/http { Staff }
import server/verbs { Verbs }
import ./buildings { Building }
import ./cylinders { Cylinder }
import ./entries
import ./fields { Grams }
import ./ledger { Entry, Gap }
import ./loss
import ./machines { MachineView }

pub fn add_routes(edit router: http.Router<Text>) {
  // Writing out twenty years of gaps takes most of the usual 250 ms.
  router.with(http.Options { cpu: 2s }, group => {
    group.query("GET /reports/losses", report_losses)
    group.query("GET /reports/vanished", report_vanished)
  })
}

// ## Losses by building

data BuildingLoss is Json {
  building: Flat<Building>,
  lost_g: Int,
  open_cases: Int,
  machines: List<MachineView>,
}

data LossReport is Json { since: Moment, until: Moment, lost_g: Int, buildings: List<BuildingLoss> }

// Lists every building, and in it each machine that has a loss or an open case. The worst are
// first.
fn report_losses(_: Staff<Text>, edit tx: Tx) -> LossReport {
  now = fields.now()
  var losses = buildings.all(edit tx).map(building => building_loss(edit tx, building, now))
  losses.sort_by(each => -each.lost_g)
  LossReport {
    since: now - loss.year,
    until: now,
    lost_g: losses.sum(each => each.lost_g),
    buildings: losses,
  }
}

fn building_loss(edit tx: Tx, building: Building, now: Moment) -> BuildingLoss {
  var views =
    machines.in_building(edit tx, building).map(machine => machines.view(edit tx, machine, now))
  views.retain(view => view.lost_g > 0 or view.open_case_id is not none)
  views.sort_by(view => -view.lost_g)
  BuildingLoss {
    building: Flat(building),
    lost_g: views.sum(view => view.lost_g),
    open_cases: views.count(view => view.open_case_id is not none),
    machines: views,
  }
}

// ## Weight that vanished

// A cylinder on a scale. Its opening weight has no entry, and nobody's name.
data Weighing is Json { weight_g: Grams, at: Moment, entry_id: Int? = none, by: Int? = none }

data Discrepancy is Json { gap: Flat<Gap>, left: Weighing, found: Weighing }

data CylinderGaps is Json {
  id: Int,
  serial: Text,
  gas: Text,
  vanished_g: Int,
  appeared_g: Int,
  gaps: List<Discrepancy>,
}

data VanishedReport is Json {
  since: Moment,
  vanished_g: Int,
  appeared_g: Int,
  cylinders: List<CylinderGaps>,
}

data Period is http.Query { since: Moment? = none }

// Lists the gaps that were found in the last year, or since the time that's given. The cylinder
// that lost the most is first.
fn report_vanished(_: Staff<Text>, edit tx: Tx, period: Period) -> VanishedReport {
  since = period.since else (fields.now() - loss.year)
  var found = cylinders.all(edit tx)
    .map(cylinder => cylinder_gaps(cylinder, entries.of_cylinder(edit tx, cylinder), since))
  found.retain(each => not each.gaps.is_empty())
  found.sort_by(each => -each.vanished_g)
  VanishedReport {
    since,
    vanished_g: found.sum(each => each.vanished_g),
    appeared_g: found.sum(each => each.appeared_g),
    cylinders: found,
  }
}

fn cylinder_gaps(cylinder: Cylinder, history: [Entry], since: Moment) -> CylinderGaps {
  statement = ledger.statement(cylinder.opening_g, history)
  var gaps = List<Discrepancy>()
  var left = Weighing { weight_g: cylinder.opening_g, at: cylinder.opened_at }
  for at, entry in history {
    gap = statement.gaps[at]
    found = Weighing {
      weight_g: entry.before_g,
      at: entry.done_at,
      entry_id: entry.id,
      by: entry.recorded_by,
    }

    if entry.done_at >= since and (gap.vanished_g > 0 or gap.appeared_g > 0) {
      gaps.push(Discrepancy { gap: Flat(gap), left, found })
    }

    left = Weighing { ..found, weight_g: entry.after_g }
  }

  CylinderGaps {
    id: cylinder.id.value,
    serial: cylinder.serial,
    gas: cylinder.gas,
    vanished_g: gaps.sum(each => Int(each.gap.value.vanished_g)),
    appeared_g: gaps.sum(each => Int(each.gap.value.appeared_g)),
    gaps,
  }
}
