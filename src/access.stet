// Who is calling, and which rows they may reach. A statement takes each table from one of these
// functions, so a handler can't forget the rule.

import json { Json }
import keys
import sql { Row }
import server/auth
import server/http { Staff }
import server/tables
import server/verbs

// ## Callers

// In order of rank, since the library knows a role by its number. Agents and supervisors are staff.
pub type Role = customer | agent | supervisor
pub Role is Json
pub Role is Row

const supervisor_rank = 2  // A type can only take a number that's written out.
expect supervisor_rank == Int(Role.supervisor)

pub type Supervisor = verbs.HasRole<Text, supervisor_rank>

// The first migration adds this account, which is a supervisor.
const admin_id: Str = "1"

data TokenOwner is Row { id: Int, role: Role }

// The admin's token is a setting. Every other is stored, as its hash.
pub fn sign_in(request: http.SignInRequest, admin_token: keys.Key) -> auth.SignIn<Text> {
  proof = auth.verify_key("ADMIN_TOKEN", request.bearer(), admin_token) catch e {
    return auth.key_unavailable(e)
  }

  if proof is not none {
    return auth.by_proof_lookup(proof, _ => :found(copy admin_id, Int(Role.supervisor)))
  }

  auth.by_hash(request.bearer(), hash => {
    owner = Accounts.whole().find_by_token<TokenOwner>("token_hash", hash) else return :unknown
    :found("{owner.id}", Int(owner.role))
  })
}

// ## Accounts

pub type Accounts {}

Accounts is tables.Shared {
  name = "account"
  fixed = ["role"]
}

pub fn accounts_to_manage(_: Supervisor) -> sql.Writable<Accounts, sql.Everyone> { Accounts.rows() }

pub fn accounts_to_look_up(_: Staff<Text>) -> sql.Rows<Accounts> { Accounts.rows().read_only() }
