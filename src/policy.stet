// The department's limit on a machine's yearly loss, as a percentage of its full charge.
import json { Json }
import sql { Row }
import server/db { Tx }
import server/http { SignedIn, Staff }
import server/row
import server/verbs { Verbs }
import ./access
import ./cases
import ./fields
import ./limits { Percent, Standing }
import ./machines

pub fn add_routes(edit router: http.Router<Text>) {
  router.query("GET /limit", show_limit)
  router.change("PUT /limit", set_limit)
}

pub fn limit_percent(edit tx: Tx) -> Percent {
  row.required(tx.one<Percent>("select limit_percent from {access.policy()}"))
}

pub data PastPercent is Row { percent: Percent, until: Moment }

// The limits that have been replaced, oldest first.
pub fn past_percents(edit tx: Tx) -> List<PastPercent> {
  tx.all<PastPercent>("select percent, until from {access.past_limits()} order by id")
}

data Limit is Json { percent: Percent }

fn show_limit(_: SignedIn<Text>, edit tx: Tx) -> Limit { Limit { percent: limit_percent(edit tx) } }

// A machine that's over the new limit, and wasn't over the old one, gets its case at once, unless
// it has lost nothing since a repair.
fn set_limit(supervisor: Staff<Text>, edit tx: Tx, new: Limit) -> Limit {
  // Every machine's case is reviewed, by its standing under the old limit and under the new one.
  claim before machines.standing(_, machine) {
    not save called and last machines.all returned all and all.has(machine)
  }

  claim before save(_, _, percent, at) { percent == new.percent and fields.now returned at }
  claim if succeeds { save returned _ }
  claim before cases.review(_, machine_id, before, after, since) {
    last machines.standing(_, machine) returned before
      and machine_id == machine.id.value
      and after.leaks == before.leaks
      and after.past_limits == before.past_limits
      and after.retirement == before.retirement
      and after.limit_g == machine.full_charge_g * new.percent / 100
      and fields.now returned since
  }

  claim if succeeds {
    last machines.all returned all
      and every machine in all { cases.review(machine_id: machine.id.value) returned _ }
  }

  now = fields.now()
  for machine in machines.all(edit tx) {
    before = machines.standing(edit tx, machine)
    after = Standing {
      ..before,
      limit_g: limits.limit_in_grams(machine.full_charge_g, new.percent),
    }

    cases.review(edit tx, machine.id.value, before, after, since: now)
  }

  save(edit tx, supervisor, new.percent, now)
  new
}

// The old limit is kept for jobs that are recorded late. But until there's a job, the department is
// still setting up, and the past jobs that it goes on to enter are judged by the limit it chose.
fn save(edit tx: Tx, supervisor: Staff<Text>, percent: Percent, now: Moment) {
  any_job = tx.one<Int>(
    "select id from {access.entries_ever_made(supervisor)} where machine_id is not null limit 1"
  )
  if any_job is not none {
    old_percent = limit_percent(edit tx)
    tx.execute(
      "insert into {access.past_limits_for(supervisor)} (percent, until) values ({old_percent}, {now})"
    )
  }

  tx.must_change("update {access.policy_for(supervisor)} set limit_percent = {percent}")
}
