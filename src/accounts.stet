// The admin adds accounts, and hands out and revokes their tokens.
import error
import json { Json }
import sql { Row }
import server/auth
import server/db { Page, Tx }
import server/http { Created }
import server/row
import server/row_ids { Id }
import server/verbs { Verbs }
import ./access { Accounts, Admin, Role }
import ./customers
import ./inputs { NewName, Paging }

pub fn add_routes(edit router: http.Router<Text>) {
  router.read("GET /accounts", list_accounts)
  router.change("POST /accounts", add_account)

  // A token is never stored, so a retry can't be sent the same one. It gets a new one.
  router.change("POST /accounts/:id/token", replace_token, key: :ignored)
  router.change("DELETE /accounts/:id/token", revoke_token)
}

data Account { id: Id<Accounts>, name: Text, role: Role, customer_id: Int? }
Account is Json { writes_null = true }
Account is Row

fn list_accounts(admin: Admin, paging: Paging) -> Page<Account> {
  db.page<Account>(access.editable_accounts(admin), "id", paging.page())
}

data NewAccount is Json { name: NewName, role: Role, customer_id: Int? = none }

fn add_account(admin: Admin, edit tx: Tx, new: NewAccount) -> Created<Account> {
  error.check(
    (new.role is :customer) == (new.customer_id is not none),
    "a customer's account needs a customer_id, and no other account may have one",
  )

  if new.customer_id is some(id) { customers.check_customer(edit tx, admin.employee, id) }

  Created(row.required(tx.execute_one<Account>("""
    insert into {access.editable_accounts(admin)} (name, role, customer_id)
    values ({new.name.text}, {new.role}, {new.customer_id}) returning *
    """)))
}

// The account's last token stops working.
fn replace_token(admin: Admin, edit tx: Tx, id: Int) -> http.Response {
  check_token_can_change(id)
  token = auth.new_token()
  tx.must_change(
    "update {access.editable_accounts(admin)} set token_hash = {token.hash} where id = {id}"
  )
  http.json_with_token(201, "token", token)
}

fn revoke_token(admin: Admin, edit tx: Tx, id: Int) {
  check_token_can_change(id)
  tx.must_change("update {access.editable_accounts(admin)} set token_hash = null where id = {id}")
}

fn check_token_can_change(id: Int) {
  if id == access.admin_id {
    fail error.conflict(
      "this account's token is ADMIN_TOKEN, so change that and restart the server",
      code: "token_is_a_setting",
    )
  }
}
