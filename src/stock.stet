// Weighings of a cylinder that aren't jobs. A refill or a reclaim explains a change of weight, so
// only a supervisor may record one.
import json { Json }
import server/db { Tx }
import server/http { Created, SignedIn, Staff }
import server/verbs { Verbs }
import ./cylinders
import ./entries { NewEntry }
import ./fields { Grams }
import ./ledger { Entry, Kind }

pub fn add_routes(edit router: http.Router<Text>) {
  router.change("POST /cylinders/:id/checks", record_check)
  router.change("POST /cylinders/:id/refills", record_refill)
  router.change("POST /cylinders/:id/reclaims", record_reclaim)
}

data NewCheck is Json { weight_g: Grams, done_at: Moment? = none }

fn record_check(caller: SignedIn<Text>, edit tx: Tx, id: Int, new: NewCheck) -> Created<Entry> {
  weights = Weights { before_g: new.weight_g, after_g: new.weight_g, done_at: new.done_at }
  record(edit tx, caller, id, :check, weights)
}

data Weights is Json { before_g: Grams, after_g: Grams, done_at: Moment? = none }

fn record_refill(supervisor: Staff<Text>, edit tx: Tx, id: Int, new: Weights) -> Created<Entry> {
  record(edit tx, http.caller_of_staff(supervisor), id, :refill, new)
}

fn record_reclaim(supervisor: Staff<Text>, edit tx: Tx, id: Int, new: Weights) -> Created<Entry> {
  record(edit tx, http.caller_of_staff(supervisor), id, :reclaim, new)
}

fn record(
  edit tx: Tx,
  by: SignedIn<Text>,
  cylinder_id: Int,
  kind: Kind,
  weights: Weights,
) -> Created<Entry> {
  // It's no machine's job, so no case needs a review.
  claim before entries.record(_, _, _, entry) { entry.machine is none }

  cylinder = cylinders.find(edit tx, cylinder_id)
  Weights { before_g, after_g, done_at } = weights
  Created(entries.record(edit tx, by, cylinder, NewEntry { kind, before_g, after_g, done_at }))
}
