// Who is calling, and which rows they may reach. A statement takes each table from one of these
// functions. There's one pantry, so its records are shared, and the only question is which of them
// need the coordinator.

import json { Json }
import keys
import sql { Row }
import server/auth
import server/http { Staff }
import server/row_ids
import server/tables

// ## Callers
// A volunteer is a SignedIn caller, and a coordinator is Staff.

// In order of rank, since the library knows a role by its number.
pub type Role = volunteer | coordinator
pub Role is Json
pub Role is Row

// The first migration adds this account, which is a coordinator.
pub const admin_id = 1

data TokenOwner is Row { id: Int, role: Role }

// The admin's token is a setting. Every other is stored, as its hash.
pub fn sign_in(request: http.SignInRequest, admin_token: keys.Key) -> auth.SignIn<Text> {
  proof = auth.verify_key("ADMIN_TOKEN", request.bearer(), admin_token) catch e {
    return auth.key_unavailable(e)
  }

  if proof is not none {
    return auth.by_proof_lookup(proof, _ => :found("{admin_id}", Int(Role.coordinator)))
  }

  auth.by_hash(request.bearer(), hash => {
    owner = Accounts.whole().find_by_token<TokenOwner>("token_hash", hash) else return :unknown
    :found("{owner.id}", Int(owner.role))
  })
}

// ## Tables

pub type Accounts {}

Accounts is tables.OfMember {
  name = "account"
  member_column = "id"
}

pub fn accounts_for_staff(staff: Staff<Text>) -> sql.Writable<Accounts, sql.Everyone> {
  Accounts.whole().for_staff(staff)
}

pub type Foods {}
Foods is tables.Shared { name = "food" }

pub Foods is row_ids.Table {
  Key = Int
  fn column() -> row_ids.Column { Foods.whole().ids_in("id") }
}

pub fn foods() -> sql.Writable<Foods, sql.Everyone> { Foods.rows() }

pub type Lots {}
Lots is tables.Shared { name = "lot" }

pub fn lots() -> sql.Writable<Lots, sql.Everyone> { Lots.rows() }

pub type Losses {}
Losses is tables.Shared { name = "loss" }

pub fn losses() -> sql.Writable<Losses, sql.Everyone> { Losses.rows() }

pub type Openings {}
Openings is tables.Shared { name = "opening" }

pub fn openings() -> sql.Rows<Openings> { Openings.rows().read_only() }

pub fn openings_for_staff(_: Staff<Text>) -> sql.Writable<Openings, sql.Everyone> {
  Openings.rows()
}

pub type Visits {}
Visits is tables.Shared { name = "visit" }

pub fn visits() -> sql.Writable<Visits, sql.Everyone> { Visits.rows() }

pub type Takings {}
Takings is tables.Shared { name = "taking" }

pub fn takings() -> sql.Writable<Takings, sql.Everyone> { Takings.rows() }

pub type Pledges {}
Pledges is tables.Shared { name = "pledge" }

pub fn pledges() -> sql.Rows<Pledges> { Pledges.rows().read_only() }

pub fn pledges_for_staff(_: Staff<Text>) -> sql.Writable<Pledges, sql.Everyone> { Pledges.rows() }

pub type Splits {}
Splits is tables.Shared { name = "split" }

pub fn splits() -> sql.Rows<Splits> { Splits.rows().read_only() }

pub fn splits_for_staff(_: Staff<Text>) -> sql.Writable<Splits, sql.Everyone> { Splits.rows() }
