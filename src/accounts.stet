// Supervisors add accounts, and hand out their tokens.
import error
import json { Json }
import sql { Row }
import server/auth
import server/db { Page, Tx }
import server/http { Created }
import server/owned
import server/row
import server/verbs { Verbs }
import ./access { Agent, Login, Role, Supervisor }
import ./words

pub fn add_routes(edit router: http.Router<Login>) {
  router.read("GET /accounts", list_accounts)
  router.change("POST /accounts", add_account)

  // A token is never stored, so a retry can't be sent the same one. It gets a new one.
  router.change("POST /accounts/:id/token", replace_token, key: :ignored)
}

data Account is Json, Row { id: Int, name: Text, role: Role, company: Text? }

fn list_accounts(agent: Agent, paging: owned.Wanted<100>) -> Page<Account> {
  db.page<Account>(access.accounts_to_look_up(agent), "id", paging.page())
}

type ShortText = Text where 1 <= it.char_count() <= 100
type Name = ShortText where not words.is_blank(it), "can't be blank"

// Customers of one company may copy each other in on a message.
data NewAccount is Json { name: Name, role: Role, company: Name? = none }
data Added is Json, Row { id: Int }

fn add_account(supervisor: Supervisor, edit tx: Tx, new: NewAccount) -> Created<Added> {
  Created(row.required(tx.execute_one<Added>("""
    insert into {access.accounts_to_manage(supervisor)} (name, role, company)
    values ({new.name}, {new.role}, {new.company}) returning id
    """)))
}

// The account's last token stops working.
fn replace_token(supervisor: Supervisor, edit tx: Tx, id: Int) -> http.Response {
  if id == access.admin_id {
    fail error.conflict("the admin's token is the setting ADMIN_TOKEN", code: "admin_token")
  }

  token = auth.new_token()
  accounts = access.accounts_to_manage(supervisor)
  tx.must_change("update {accounts} set token_hash = {token.hash} where id = {id}")
  http.json_with_token(201, "token", token)
}
