// Planners add accounts, and hand out their tokens.
import json { Json }
import sql { Row }
import server/auth
import server/db { Page, Tx }
import server/http { Created }
import server/row
import server/verbs { Verbs }
import ./access { Planner, Role }
import ./fields { Name, Paging }
import ./queries { Taken, names_in }
import ./refusal
import ./writes

pub fn add_routes(edit router: http.Router<access.Caller>) {
  router.read("GET /accounts", list_accounts)
  writes.add(edit router, "POST /accounts", add_account)

  // A token is never stored, so a retry can't be sent the same one. It gets a new one.
  writes.add(edit router, "POST /accounts/:id/token", replace_token, key: :ignored)
}

pub const query_names = Taken { path: "/accounts", names: names_in<Paging> }

data Account is Json, Row { id: Int, name: Name, role: Role }

fn list_accounts(planner: Planner, paging: Paging) -> Page<Account> {
  db.page<Account>(access.accounts(planner), "id", paging.page())
}

data NewAccount is Json { name: Name, role: Role }
data Added is Json, Row { id: Int }

fn add_account(planner: Planner, edit tx: Tx, new: NewAccount) -> Created<Added> {
  Created(row.required(tx.execute_one<Added>("""
    insert into {access.accounts(planner)} (name, role) values ({new.name}, {new.role})
    returning *
    """)))
}

// The account's last token stops working. `must_change` fails with 404 if no row matches.
fn replace_token(planner: Planner, edit tx: Tx, id: Int) -> http.Response {
  if id == access.admin_id { fail refusal.admin_token() }

  token = auth.new_token()
  tx.must_change("update {access.accounts(planner)} set token_hash = {token.hash} where id = {id}")
  http.json_with_token(201, "token", token)
}
