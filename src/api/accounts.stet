// The admin manages the team's accounts, and hands out their tokens.
import json { Json }
import sql { Row }
import server/auth
import server/db { Page, Tx }
import server/http { Created, Staff }
import server/row
import server/verbs { Verbs }
import /src/access { Admin, Bearer, Role }
import /src/inputs { ListQuery, NoBody, NoQuery }
import /src/model/names { Name }

pub fn add_routes(edit router: http.Router<Bearer>) {
  router.read("GET /accounts", list_accounts)
  router.change("POST /accounts", add_account)

  // A token is never stored, so a retry can't be sent the same one. It gets a new one.
  router.change("POST /accounts/:id/token", replace_token, key: :ignored)
  router.change("DELETE /accounts/:id/token", revoke_token)
}

data NewAccount is Json { name: Name, role: Role }
data Added is Json, Row { id: Int }
data Account is Json, Row { id: Int, name: Text, role: Role }

fn list_accounts(admin: Staff<Bearer>, query: ListQuery, _: NoBody) -> Page<Account> {
  db.page<Account>(access.accounts(admin), "id", query.paging().page())
}

fn add_account(admin: Admin, edit tx: Tx, _: NoQuery, new: NewAccount) -> Created<Added> {
  Created(row.required(tx.execute_one<Added>("""
    insert into {access.accounts_to_add(admin)} (name, role) values ({new.name}, {new.role})
    returning id
    """)))
}

// The account's last token stops working.
fn replace_token(admin: Admin, edit tx: Tx, _: NoQuery, _: NoBody, id: Int) -> http.Response {
  token = auth.new_token()
  tx.must_change(
    "update {access.token_holders(admin)} set token_hash = {token.hash} where id = {id}"
  )
  http.json_with_token(201, "token", token)
}

// The account itself stays, as the record of who did its work.
fn revoke_token(admin: Admin, edit tx: Tx, _: NoQuery, _: NoBody, id: Int) {
  tx.must_change("update {access.token_holders(admin)} set token_hash = null where id = {id}")
}
