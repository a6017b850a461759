// A supervisor voids an entry that was a mistake. It stays on record, and stops counting.
import error
import json { Json }
import sql { Row }
import server/db { Page, Tx }
import server/http { Staff }
import server/verbs { Verbs }
import ./access
import ./cases
import ./fields { Note, Paging }
import ./ledger { Entry }
import ./machines

pub fn add_routes(edit router: http.Router<Text>) {
  router.read("GET /entries/voided", list_voided)
  router.change("POST /entries/:id/void", void_entry)
}

data NewVoid is Json { reason: Note }

fn void_entry(supervisor: Staff<Text>, edit tx: Tx, id: Int, new: NewVoid) {
  // If it's a job, its machine's case is reviewed, by its standing before the void and after it.
  claim before machines.standing(_, machine) {
    last find(id: id) returned entry
      and entry.machine_id is some(machine_id)
      and machines.find(id: machine_id) returned machine
  }

  claim before save(_, _, entry_id, _) {
    entry_id == id
      and last find(id: id) returned entry
      and (entry.machine_id is none or machines.standing.calls.size == 1)
  }

  claim before cases.review(_, machine_id, before, after, since) {
    cases.are_both_standings(before, after)
      and last find(id: id) returned entry
      and entry.machine_id == machine_id
      and since == entry.done_at
  }

  claim if succeeds {
    last find(id: id) returned entry
      and (entry.machine_id is none or after save returned _ { cases.review returned _ })
  }

  claim if succeeds { save returned _ }

  entry = find(edit tx, supervisor, id)
  machine_id = entry.machine_id else return save(edit tx, supervisor, id, new.reason)

  // Without a recovery, the gas that went back in turns out to be a loss.
  machine = machines.find(edit tx, machine_id)
  before = machines.standing(edit tx, machine)
  save(edit tx, supervisor, id, new.reason)
  after = machines.standing(edit tx, machine)
  cases.review(edit tx, machine_id, before, after, since: entry.done_at)
}

pub fn find(edit tx: Tx, supervisor: Staff<Text>, id: Int) -> Entry {
  error.found(tx.find<Entry>(access.entries_ever_made(supervisor), id))
}

pub fn save(edit tx: Tx, supervisor: Staff<Text>, entry_id: Int, reason: Note) {
  added = tx.execute_and_count("""
    insert into {access.voids_for(supervisor)} (entry_id, reason, voided_by, voided_at)
    values ({entry_id}, {reason}, {access.supervisor_id(supervisor)}, {fields.now()})
    on conflict (entry_id) do nothing
    """)
  if added == 0 {
    fail error.conflict("that entry is already void", code: "already_void")
  }
}

data Voided is Json, Row { entry: Entry, reason: Text, voided_by: Int, voided_at: Moment }

fn list_voided(supervisor: Staff<Text>, paging: Paging) -> Page<Voided> {
  rows: sql.Rows<Voided> = """
    select entry.*, reason, voided_by, voided_at
    from {access.entries_ever_made(supervisor)}
    join {access.voids(supervisor)} on entry_id = entry.id
    """
  db.page<Voided>(rows, "id", paging.page())
}
