// The department's limit on a machine's yearly loss, as a percentage of its full charge.
import json { Json }
import server/db { Tx }
import server/http { SignedIn }
import server/row
import server/verbs { Verbs }
import ./access
import ./limits { Percent }

pub fn add_routes(edit router: http.Router<Text>) { router.query("GET /limit", show_limit) }

pub fn limit_percent(edit tx: Tx) -> Percent {
  row.required(tx.one<Percent>("select limit_percent from {access.policy()}"))
}

data Limit is Json { percent: Percent }

fn show_limit(_: SignedIn<Text>, edit tx: Tx) -> Limit { Limit { percent: limit_percent(edit tx) } }
