// The secretary adds accounts, and hands out their tokens.
import error
import json { Json }
import sql { Row }
import server/auth
import server/db { Page, Tx }
import server/http { Created }
import server/owned
import server/row
import server/verbs { Verbs }
import ./access { AccountId, Role, Secretary }
import ./names { Name }

pub fn add_routes(edit router: http.Router<Text>) {
  router.read("GET /accounts", list_accounts)
  router.change("POST /accounts", add_account)

  // A token is never stored, so a retry can't be sent the same one. It gets a new one.
  router.change("POST /accounts/:id/token", replace_token, key: :ignored)
}

data NewAccount is Json { name: Name, role: Role }
data Account is Json, Row { id: AccountId, name: Name, role: Role }

fn list_accounts(secretary: Secretary, paging: owned.Wanted<100>) -> Page<Account> {
  db.page<Account>(secretary.accounts(), "id", paging.page())
}

fn add_account(secretary: Secretary, edit tx: Tx, new: NewAccount) -> Created<Account> {
  Created(row.required(tx.execute_one<Account>("""
    insert into {secretary.accounts()} (name, role) values ({new.name}, {new.role})
    returning id, name, role
    """)))
}

// The account's last token stops working.
fn replace_token(secretary: Secretary, edit tx: Tx, id: AccountId) -> http.Response {
  if id == access.admin_id {
    fail error.conflict(
      "To replace the admin's token, change ADMIN_TOKEN and restart.",
      code: "token_is_a_setting",
    )
  }

  token = auth.new_token()
  tx.must_change("update {secretary.accounts()} set token_hash = {token.hash} where id = {id}")
  http.json_with_token(201, "token", token)
}
