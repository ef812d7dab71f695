// Who is calling, and which rows they may reach. A statement takes each table from one of these
// functions, and each asks for the kind of caller that may use it.

import error
import json { Json }
import keys
import sql { Row }
import server/auth
import server/http { MaybeStaff, SignedIn, Staff }
import server/row_ids { Id }
import server/tables
import server/verbs

// ## Callers

// The library knows a role by its number, and takes the last for its `Staff`. The roles aren't
// otherwise ranked: a reviewer can't edit, and the admin can neither edit nor approve.
pub type Role = installer | engineer | reviewer | admin
pub Role is Json
pub Role is Row

// The first migration adds this account.
const admin_id = 1

data TokenOwner is Row { id: Int, role: Role }

// The admin's token is a setting. Every other is stored, as its hash.
pub fn sign_in(request: http.SignInRequest, admin_token: keys.Key) -> auth.SignIn<Text> {
  proof = auth.verify_key("ADMIN_TOKEN", request.bearer(), admin_token) catch e {
    return auth.key_unavailable(e)
  }

  if proof is not none {
    return auth.by_proof_lookup(proof, _ => :found("{admin_id}", Int(Role.admin)))
  }

  auth.by_hash(request.bearer(), hash => {
    owner = Accounts.whole().find_by_token<TokenOwner>("token_hash", hash) else return :unknown
    :found("{owner.id}", Int(owner.role))
  })
}

pub check Engineer { pub id: Int }

pub Engineer is verbs.Caller<Text> {
  checks = ["engineer"]
  fn admit(take by: SignedIn<Text>, _: (), edit _: verbs.NoDatabase) -> Engineer {
    Engineer { id: account_with_role(by, [:engineer]) }
  }
}

pub check Reviewer { pub id: Int }

pub Reviewer is verbs.Caller<Text> {
  checks = ["reviewer"]
  fn admit(take by: SignedIn<Text>, _: (), edit _: verbs.NoDatabase) -> Reviewer {
    Reviewer { id: account_with_role(by, [:reviewer]) }
  }
}

// Someone who may see work that isn't approved yet.
pub check Planner { pub id: Int }

pub Planner is verbs.Caller<Text> {
  checks = ["engineer_or_reviewer"]
  fn admit(take by: SignedIn<Text>, _: (), edit _: verbs.NoDatabase) -> Planner {
    Planner { id: account_with_role(by, [:engineer, :reviewer]) }
  }
}

fn account_with_role(caller: SignedIn<Text>, allowed: [Role]) -> Int {
  if not allowed.any(role => Int(role) == caller.role) { fail error.forbidden() }
  caller.id.to_int() else panic("sign_in gives an account's number")
}

// ## Tables

pub type Accounts {}
Accounts is tables.Shared { name = "account" }

pub fn accounts(_: Staff<Text>) -> sql.Writable<Accounts, sql.Everyone> { Accounts.rows() }

// The first admin is left out, so that changing ADMIN_TOKEN always ends that account's last token.
pub fn token_holders(admin: Staff<Text>) -> sql.Writable<Accounts, sql.Everyone> {
  accounts(admin).where("id <> {admin_id}")
}

pub data Colleague is Row { id: Int, name: Text }

pub fn colleagues(_: Planner) -> sql.Rows<Colleague> { "select id, name from {Accounts.rows()}" }

pub type Buildings {}
Buildings is tables.Shared { name = "building" }

pub Buildings is row_ids.Table {
  Key = Int
  fn column() -> row_ids.Column { Buildings.whole().ids_in("id") }
}

pub data Building is Json, Row { id: Id<Buildings>, name: Text }

// These rows leave out the draft, which an installer mustn't see.
pub fn buildings(_: SignedIn<Text>) -> sql.Rows<Building> {
  "select id, name from {Buildings.rows()}"
}

pub fn drafts(_: Planner) -> sql.Rows<Buildings> { Buildings.rows().read_only() }
pub fn drafts_to_edit(_: Engineer) -> sql.Writable<Buildings, sql.Everyone> { Buildings.rows() }

pub type Revisions {}
Revisions is tables.Shared { name = "revision" }

pub fn revisions(_: Planner) -> sql.Rows<Revisions> { Revisions.rows().read_only() }

pub fn revisions_to_submit(_: Engineer) -> sql.Writable<Revisions, sql.Everyone> {
  Revisions.rows()
}

pub fn revisions_to_review(_: Reviewer) -> sql.Writable<Revisions, sql.Everyone> {
  Revisions.rows()
}

// These are the only plans that an installer can reach.
pub fn approved_revisions() -> sql.Rows<Revisions> {
  Revisions.rows().where("status = 'approved'").read_only()
}
