// Who is calling, and which rows they may reach. A statement takes each table from one of these
// functions, and one that only supervisors may write asks for a supervisor.

import json { Json }
import keys
import sql { Row }
import server/auth
import server/http { MaybeStaff, SignedIn, Staff }
import server/row_ids { Id }
import server/tables

// ## Callers
// The library's Staff are supervisors.

// In order of rank, since the library knows a role by its number.
pub type Role = technician | supervisor
pub Role is Json
pub Role is Row

// The first migration adds this account, which is a supervisor.
pub const admin_id = 1

data TokenOwner is Row { id: Int, role: Role }

// The admin's token is a setting. Every other is stored, as its hash.
pub fn sign_in(request: http.SignInRequest, admin_token: keys.Key) -> auth.SignIn<Text> {
  proof = auth.verify_key("ADMIN_TOKEN", request.bearer(), admin_token) catch e {
    return auth.key_unavailable(e)
  }

  if proof is not none {
    return auth.by_proof_lookup(proof, _ => :found("{admin_id}", Int(Role.supervisor)))
  }

  auth.by_hash(request.bearer(), hash => {
    owner = Accounts.whole().find_by_token<TokenOwner>("token_hash", hash) else return :unknown
    :found("{owner.id}", Int(owner.role))
  })
}

pub fn account_id(caller: SignedIn<Text>) -> Int {
  caller.id.to_int() else panic("sign_in only returns the ids of accounts")
}

pub fn supervisor_id(supervisor: Staff<Text>) -> Int {
  account_id(http.caller_of_staff(supervisor))
}

// ## Tables

pub type Accounts {}

Accounts is tables.OfMember {
  name = "account"
  member_column = "id"
}

pub Accounts is row_ids.Table {
  Key = Int
  fn column() -> row_ids.Column { Accounts.whole().ids_in("id") }
}

pub fn accounts_for(supervisor: Staff<Text>) -> sql.Writable<Accounts, sql.Everyone> {
  Accounts.whole().for_staff(supervisor)
}

pub type Buildings {}
Buildings is tables.Shared { name = "building" }

pub Buildings is row_ids.Table {
  Key = Int
  fn column() -> row_ids.Column { Buildings.whole().ids_in("id") }
}

pub fn buildings() -> sql.Rows<Buildings> { Buildings.rows().read_only() }

pub fn buildings_for(_: Staff<Text>) -> sql.Writable<Buildings, sql.Everyone> { Buildings.rows() }

pub type Machines {}
Machines is tables.Shared { name = "machine" }

pub Machines is row_ids.Table {
  Key = Int
  fn column() -> row_ids.Column { Machines.whole().ids_in("id") }
}

pub fn machines() -> sql.Rows<Machines> { Machines.rows().read_only() }

// Anyone's job can mark one as mixed.
pub fn machines_to_mark() -> sql.Writable<Machines, sql.Everyone> { Machines.rows() }

pub fn machines_for(_: Staff<Text>) -> sql.Writable<Machines, sql.Everyone> { Machines.rows() }

pub type Retirements {}
Retirements is tables.Shared { name = "retirement" }

pub fn retirements() -> sql.Rows<Retirements> { Retirements.rows().read_only() }

pub fn retirements_for(_: Staff<Text>) -> sql.Writable<Retirements, sql.Everyone> {
  Retirements.rows()
}

pub type Reinstatements {}
Reinstatements is tables.Shared { name = "reinstatement" }

pub fn reinstatements() -> sql.Rows<Reinstatements> { Reinstatements.rows().read_only() }

pub fn reinstatements_for(_: Staff<Text>) -> sql.Writable<Reinstatements, sql.Everyone> {
  Reinstatements.rows()
}

pub type Cylinders {}

Cylinders is tables.Shared {
  name = "cylinder"
  fixed = ["opening_g", "opened_at"]
}

pub Cylinders is row_ids.Table {
  Key = Int
  fn column() -> row_ids.Column { Cylinders.whole().ids_in("id") }
}

pub fn cylinders() -> sql.Rows<Cylinders> { Cylinders.rows().read_only() }

// Anyone's job can mark one as mixed.
pub fn cylinders_to_mark() -> sql.Writable<Cylinders, sql.Everyone> { Cylinders.rows() }

pub fn cylinders_for(_: Staff<Text>) -> sql.Writable<Cylinders, sql.Everyone> { Cylinders.rows() }

pub type Entries {}
Entries is tables.Shared { name = "entry" }

pub type Voids {}
Voids is tables.Shared { name = "entry_void" }

pub fn voids(_: Staff<Text>) -> sql.Rows<Voids> { Voids.rows().read_only() }

pub fn voids_for(_: Staff<Text>) -> sql.Writable<Voids, sql.Everyone> { Voids.rows() }

// The entries that count, which leaves out those that were voided.
pub fn entries() -> sql.Rows<Entries> {
  Entries.rows()
    .read_only()
    .where("not exists (select 1 from {Voids.rows()} where entry_void.entry_id = entry.id)")
}

pub fn entries_ever_made(_: Staff<Text>) -> sql.Rows<Entries> { Entries.rows().read_only() }

pub fn entries_to_add() -> sql.Writable<Entries, sql.Everyone> { Entries.rows() }

pub type Cases {}
Cases is tables.Shared { name = "repair_case" }

pub Cases is row_ids.Table {
  Key = Int
  fn column() -> row_ids.Column { Cases.whole().ids_in("id") }
}

pub fn cases() -> sql.Rows<Cases> { Cases.rows().read_only() }

pub fn cases_to_open() -> sql.Writable<Cases, sql.Everyone> { Cases.rows() }

pub fn cases_for(_: Staff<Text>) -> sql.Writable<Cases, sql.Everyone> { Cases.rows() }

pub type Policy {}
Policy is tables.Shared { name = "policy" }

pub fn policy() -> sql.Rows<Policy> { Policy.rows().read_only() }

pub fn policy_for(_: Staff<Text>) -> sql.Writable<Policy, sql.Everyone> { Policy.rows() }

pub type PastLimits {}
PastLimits is tables.Shared { name = "past_limit" }

pub fn past_limits() -> sql.Rows<PastLimits> { PastLimits.rows().read_only() }

pub fn past_limits_for(_: Staff<Text>) -> sql.Writable<PastLimits, sql.Everyone> {
  PastLimits.rows()
}

pub type Plans {}

Plans is tables.Shared {
  name = "plan"
  fixed = ["planned_by", "expected_g"]
}

pub fn plans() -> sql.Rows<Plans> { Plans.rows().read_only() }

pub fn own_plans(caller: SignedIn<Text>) -> sql.Writable<Plans, sql.Everyone> {
  Plans.rows().where("planned_by = {account_id(caller)}")
}

pub fn plans_to_cancel(user: MaybeStaff<Text>) -> sql.Writable<Plans, sql.Everyone> {
  if user.staff is none { own_plans(user.caller) } else { Plans.rows() }
}

pub fn plans_for(_: Staff<Text>) -> sql.Writable<Plans, sql.Everyone> { Plans.rows() }

// Anyone may do a recovery that someone else planned.
pub fn plans_to_finish() -> sql.Writable<Plans, sql.Everyone> { Plans.rows() }
