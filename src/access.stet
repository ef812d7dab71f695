// Who is calling, and which rows they may reach. A statement takes each table from one of these
// functions, and each asks for the kind of caller that may use it.

import error
import json { Json }
import keys
import sql { Row }
import server/auth
import server/db { Tx }
import server/http { SignedIn, Staff }
import server/row
import server/row_ids { Id }
import server/tables
import server/verbs

// ## Callers

// The library knows a role by its number, and takes the last for its `Staff`. The roles aren't
// otherwise ranked: a reviewer can't edit, and the admin can neither edit nor approve.
pub type Role = installer | engineer | reviewer | admin
pub Role is Json
pub Role is Row

// The first migration adds this account.
const admin_id = 1

// An account, and the token that it signed in with. The first admin's has no hash.
pub type Bearer { account: Int, token_hash: [u8; 32]? }

fn Bearer.account_id(self) -> Text { "{@account}" }

data TokenOwner is Row { id: Int, role: Role }

// The admin's token is a setting. Every other is stored, as its hash.
pub fn sign_in(request: http.SignInRequest, admin_token: keys.Key) -> auth.SignIn<Bearer> {
  proof = auth.verify_key("ADMIN_TOKEN", request.bearer(), admin_token) catch e {
    return auth.key_unavailable(e)
  }

  if proof is not none {
    first_admin = Bearer { account: admin_id, token_hash: none }
    return auth.by_proof_lookup_with_id(
      proof,
      _ => :found(first_admin, Int(Role.admin)),
      Bearer.account_id,
    )
  }

  auth.by_hash_with_id(request.bearer(), hash => {
    owner = Accounts.whole().find_by_token<TokenOwner>("token_hash", hash) else return :unknown
    :found(Bearer { account: owner.id, token_hash: hash }, Int(owner.role))
  }, Bearer.account_id)
}

// A token can end between signing in and saving, so each caller who may write is admitted through
// this. Revoking or replacing the token then has to wait for the commit. The lock isn't a shared
// one, because overlapping requests could hold that for good.
//
// The library also admits a caller before it refuses too large a body, in a read-only transaction.
// That can't take a lock, and needs none, since it can't save.
fn hold_token(edit tx: Tx, bearer: Bearer) {
  holders = Accounts.rows()
    .where("id = {bearer.account} and token_hash is not distinct from {bearer.token_hash}")
  holder = if is_read_only(edit tx) {
    tx.one<Int>("select id from {holders}")
  } else {
    tx.one<Int>("select id from {holders} for no key update")
  }

  if holder is none { fail error.new(401, "The token was revoked or replaced.") }
}

fn is_read_only(edit tx: Tx) -> Bool {
  row.required(tx.one<Bool>("select current_setting('transaction_read_only') = 'on'"))
}

pub check Admin {}

pub Admin is verbs.Caller<Bearer> {
  checks = ["admin"]
  fn admit(take by: Staff<Bearer>, _: (), edit tx: Tx) -> Admin {
    hold_token(edit tx, by.id)
    Admin {}
  }
}

pub check Engineer { pub id: Int }

pub Engineer is verbs.Caller<Bearer> {
  checks = ["engineer"]
  fn admit(take by: SignedIn<Bearer>, _: (), edit tx: Tx) -> Engineer {
    check_role(by, [:engineer])
    hold_token(edit tx, by.id)
    Engineer { id: by.id.account }
  }
}

pub check Reviewer { pub id: Int }

pub Reviewer is verbs.Caller<Bearer> {
  checks = ["reviewer"]
  fn admit(take by: SignedIn<Bearer>, _: (), edit tx: Tx) -> Reviewer {
    check_role(by, [:reviewer])
    hold_token(edit tx, by.id)
    Reviewer { id: by.id.account }
  }
}

pub check Installer { pub id: Int }

pub Installer is verbs.Caller<Bearer> {
  checks = ["installer"]
  fn admit(take by: SignedIn<Bearer>, _: (), edit tx: Tx) -> Installer {
    check_role(by, [:installer])
    hold_token(edit tx, by.id)
    Installer { id: by.id.account }
  }
}

// Someone who may see work that isn't approved yet.
pub check Planner {}

pub Planner is verbs.Caller<Bearer> {
  checks = ["engineer_or_reviewer"]
  fn admit(take by: SignedIn<Bearer>, _: (), edit _: verbs.NoDatabase) -> Planner {
    check_role(by, [:engineer, :reviewer])
    Planner {}
  }
}

fn check_role(caller: SignedIn<Bearer>, allowed: [Role]) {
  if not allowed.any(role => Int(role) == caller.role) { fail error.forbidden() }
}

// ## Tables

pub type Accounts {}
Accounts is tables.Shared { name = "account" }

pub fn accounts(_: Staff<Bearer>) -> sql.Rows<Accounts> { Accounts.rows().read_only() }
pub fn accounts_to_add(_: Admin) -> sql.Writable<Accounts, sql.Everyone> { Accounts.rows() }

// The first admin is left out, so that changing ADMIN_TOKEN always ends that account's last token.
pub fn token_holders(_: Admin) -> sql.Writable<Accounts, sql.Everyone> {
  Accounts.rows().where("id <> {admin_id}")
}

pub data Colleague is Row { id: Int, name: Text }

pub fn colleagues(_: Planner) -> sql.Rows<Colleague> { "select id, name from {Accounts.rows()}" }

pub fn installers(_: SignedIn<Bearer>) -> sql.Rows<Colleague> {
  "select id, name from {Accounts.rows()} where role = 'installer'"
}

pub type Buildings {}
Buildings is tables.Shared { name = "building" }

pub Buildings is row_ids.Table {
  Key = Int
  fn column() -> row_ids.Column { Buildings.whole().ids_in("id") }
}

pub data Building is Json, Row { id: Id<Buildings>, name: Text }

// These rows leave out the draft, which an installer mustn't see.
pub fn buildings(_: SignedIn<Bearer>) -> sql.Rows<Building> {
  "select id, name from {Buildings.rows()}"
}

pub fn drafts(_: Planner) -> sql.Rows<Buildings> { Buildings.rows().read_only() }
pub fn drafts_to_edit(_: Engineer) -> sql.Writable<Buildings, sql.Everyone> { Buildings.rows() }

pub type Revisions {}
Revisions is tables.Shared { name = "revision" }

pub fn revisions(_: Planner) -> sql.Rows<Revisions> { Revisions.rows().read_only() }
pub fn revisions_to_copy(_: Engineer) -> sql.Rows<Revisions> { Revisions.rows().read_only() }

pub fn revisions_to_submit(_: Engineer) -> sql.Writable<Revisions, sql.Everyone> {
  Revisions.rows()
}

pub fn revisions_to_review(_: Reviewer) -> sql.Writable<Revisions, sql.Everyone> {
  Revisions.rows()
}

// These are the only plans that an installer can reach.
pub fn approved_revisions() -> sql.Rows<Revisions> {
  Revisions.rows().where("status = 'approved'").read_only()
}

// Rows that can only be read can't be locked. package.stet keeps these to the work's lock.
pub fn approved_revisions_to_lock() -> sql.Writable<Revisions, sql.Everyone> {
  Revisions.rows().where("status = 'approved'")
}

pub type Installations {}
Installations is tables.Shared { name = "installation" }

pub fn installations() -> sql.Rows<Installations> { Installations.rows().read_only() }

pub fn installations_to_add(_: Installer) -> sql.Writable<Installations, sql.Everyone> {
  Installations.rows()
}

pub type InstalledCars {}
InstalledCars is tables.Shared { name = "installed_car" }

pub fn installed_cars() -> sql.Rows<InstalledCars> { InstalledCars.rows().read_only() }

pub fn installed_cars_to_add(_: Installer) -> sql.Writable<InstalledCars, sql.Everyone> {
  InstalledCars.rows()
}

pub type Tallies {}
Tallies is tables.Shared { name = "tally" }

pub fn tallies() -> sql.Rows<Tallies> { Tallies.rows().read_only() }

// The server also counts as it starts, when there's no caller.
pub fn tallies_to_save() -> sql.Writable<Tallies, sql.Everyone> { Tallies.rows() }
