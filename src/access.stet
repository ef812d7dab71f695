// Who is calling, and which rows they may reach. A statement takes each table from one of these
// functions, and each asks for the kind of caller that may use it.

import json { Json }
import keys
import sql { Row }
import server/auth
import server/http { MaybeStaff, SignedIn, Staff }
import server/tables

// ## Callers

// The library knows a role by its number, and takes the last for its `Staff`. The roles aren't
// otherwise ranked: a reviewer can't edit, and the admin can neither edit nor approve.
pub type Role = installer | engineer | reviewer | admin
pub Role is Json
pub Role is Row

// The first migration adds this account.
const admin_id = 1

data TokenOwner is Row { id: Int, role: Role }

// The admin's token is a setting. Every other is stored, as its hash.
pub fn sign_in(request: http.SignInRequest, admin_token: keys.Key) -> auth.SignIn<Text> {
  proof = auth.verify_key("ADMIN_TOKEN", request.bearer(), admin_token) catch e {
    return auth.key_unavailable(e)
  }

  if proof is not none {
    return auth.by_proof_lookup(proof, _ => :found("{admin_id}", Int(Role.admin)))
  }

  auth.by_hash(request.bearer(), hash => {
    owner = Accounts.whole().find_by_token<TokenOwner>("token_hash", hash) else return :unknown
    :found("{owner.id}", Int(owner.role))
  })
}

// ## Tables

pub type Accounts {}

Accounts is tables.OfMember {
  name = "account"
  member_column = "id"
}

pub fn accounts(admin: Staff<Text>) -> sql.Writable<Accounts, sql.Everyone> {
  Accounts.whole().for_staff(admin)
}

// The first admin is left out, so that changing ADMIN_TOKEN always ends that account's last token.
pub fn token_holders(admin: Staff<Text>) -> sql.Writable<Accounts, sql.Everyone> {
  accounts(admin).where("id <> {admin_id}")
}
