// Who is calling, and which rows they may reach. A statement takes each table from one of these
// functions, so a handler can't forget the rule.

import error
import json { Json }
import keys
import sql { Row }
import server/auth
import server/db { Tx }
import server/http { MaybeStaff, SignedIn, Staff }
import server/row
import server/tables
import server/verbs
import ./threads
import ./words

// ## Callers

// In order of rank, since the library knows a role by its number. Agents and supervisors are staff.
pub type Role = customer | agent | supervisor
pub Role is Json
pub Role is Row

// Whose token a request came with. The admin's is a setting, and every other is stored as its hash.
pub type Login { pub readonly id: Int, token_hash: [u8; 32]? }

// The first migration adds this account, which is a supervisor.
pub const admin_id = 1

data TokenOwner is Row { id: Int, role: Role }

pub fn sign_in(request: http.SignInRequest, admin_token: keys.Key) -> auth.SignIn<Login> {
  proof = auth.verify_key("ADMIN_TOKEN", request.bearer(), admin_token) catch e {
    return auth.key_unavailable(e)
  }

  if proof is not none {
    admin = Login { id: admin_id, token_hash: none }
    return auth.by_proof_lookup_with_id(proof, _ => :found(admin, Int(Role.supervisor)), account_id)
  }

  auth.by_hash_with_id(request.bearer(), hash => {
    owner = Accounts.whole().find_by_token<TokenOwner>("token_hash", hash) else return :unknown
    :found(Login { id: owner.id, token_hash: hash }, Int(owner.role))
  }, account_id)
}

fn account_id(login: Login) -> Text { "{login.id}" }

// Returns none for staff.
pub fn customer_id(user: MaybeStaff<Login>) -> Int? {
  claim result == if user.staff is none { some(user.caller.id.id) } else { none }
  claim (result is none) == (user.staff is not none)

  if user.staff is none { user.caller.id.id } else { none }
}

// A token can be replaced after its request has signed in. So each kind of caller who may write
// checks it again, in the transaction that does the writing.
fn check_token(edit tx: Tx, login: Login) {
  current = tx.one<Int>("""
    select id from {Accounts.rows()}
    where id = {login.id} and token_hash is not distinct from {login.token_hash}
    """)

  if current is none { fail error.new(401, "sign in to do this") }
}

pub check Customer { pub readonly id: Int }

pub Customer is verbs.Caller<Login> {
  checks = ["customer"]

  fn admit(take by: SignedIn<Login>, _given: (), edit tx: Tx) -> Customer {
    if by.role != Int(Role.customer) { fail error.forbidden() }
    check_token(edit tx, by.id)
    Customer { id: by.id.id }
  }
}

// An agent, or a supervisor who is doing an agent's work.
pub check Agent { pub readonly id: Int }

pub Agent is verbs.Caller<Login> {
  checks = ["agent"]
  role = Int(Role.agent)

  fn admit(take by: Staff<Login>, _given: (), edit tx: Tx) -> Agent {
    check_token(edit tx, by.id)
    Agent { id: by.id.id }
  }
}

pub check Supervisor {}

pub Supervisor is verbs.Caller<Login> {
  checks = ["supervisor"]
  role = Int(Role.supervisor)

  fn admit(take by: Staff<Login>, _given: (), edit tx: Tx) -> Supervisor {
    check_token(edit tx, by.id)
    Supervisor {}
  }
}

// ## Accounts

pub type Accounts {}

Accounts is tables.Shared {
  name = "account"
  fixed = ["role"]
}

pub fn accounts_to_manage(_: Supervisor) -> sql.Writable<Accounts, sql.Everyone> { Accounts.rows() }

pub fn accounts_to_look_up(_: Agent) -> sql.Rows<Accounts> { Accounts.rows().read_only() }

pub fn own_account(customer: Customer) -> sql.Writable<Accounts, sql.Everyone> {
  Accounts.rows().where("id = {customer.id}")
}

data Colleague is Row { id: Int, company: Text }

// Whether each of `ids` is the customer, or another customer of their company. It doesn't say which
// of the rest exist.
pub fn are_colleagues(edit tx: Tx, customer: Customer, ids: [Int]) -> Bool {
  if ids.is_empty() { return true }
  found = tx.all<Colleague>("""
    select id, company from {Accounts.rows()}
    where id = any({ids}) and role = 'customer'
      and company = (select company from {own_account(customer)})
    """)

  // An older account may have a blank company, which counts as none.
  colleagues = found.filter(other => not words.is_blank(other.company)).map(other => other.id)
  ids.all(id => id == customer.id or colleagues.has(id))
}

// ## Tickets and messages

// A ticket is only a number. All that's shown of it comes from the messages that the caller may
// read.
type Tickets {}
Tickets is tables.Shared { name = "ticket" }

pub fn new_ticket(edit tx: Tx) -> Int {
  row.required(
    tx.execute_one<Int>("insert into {Tickets.rows()} (id) values (default) returning id")
  )
}

pub type Messages {}

Messages is tables.Shared {
  name = "message"
  fixed = ["kind", "author_id", "readers", "body", "sent_at", "excerpt_of", "divided_by"]
}

pub fn visible_messages(user: MaybeStaff<Login>) -> sql.Rows<Messages> {
  customer = customer_id(user) else return Messages.rows().read_only()
  readable_by(customer)
}

// The messages that tell the user that `participant` is in a ticket. These have to agree with
// `threads.readers_shown_to`, or a customer could find the strangers in their ticket by trying ids.
pub fn messages_showing(user: MaybeStaff<Login>, participant: Int) -> sql.Rows<Messages> {
  shared = visible_messages(user).where("readers @> array[{participant}::bigint]")
  customer = customer_id(user) else return shared
  if customer == participant { shared } else { shared.where("kind = 'question'") }
}

// A proof can't see what a statement returns. So each row of `visible_messages` is checked again
// before it's shown, and a slip in the SQL gives a 500 and not a leak.
pub fn check_reader(user: MaybeStaff<Login>, readers: [Int]) {
  claim fails == (customer_id(user) is some(customer) and not readers.has(customer))

  if customer_id(user) is some(customer) and not readers.has(customer) {
    fail error.other("a statement returned a message that its caller may not read")
  }
}

pub fn all_messages(_: Agent) -> sql.Writable<Messages, sql.Everyone> { Messages.rows() }

pub fn waiting_questions(_: Supervisor) -> sql.Rows<Messages> {
  Messages.rows().where("{threads.is_waiting_sql}").read_only()
}

pub fn messages_of(customer: Customer) -> sql.Rows<Messages> { readable_by(customer.id) }

// What a customer reads depends on each message's readers alone, and not on the ticket that it's
// in.
fn readable_by(customer: Int) -> sql.Rows<Messages> {
  Messages.rows().where("readers @> array[{customer}::bigint]").read_only()
}

pub fn own_questions(customer: Customer) -> sql.Writable<Messages, sql.Everyone> {
  Messages.rows().restrict_to("kind = 'question' and author_id = {customer.id}")
}

pub type Departures {}
Departures is tables.Shared { name = "departure" }

pub fn departures_of(messages: sql.Rows<Messages>) -> sql.Writable<Departures, sql.Everyone> {
  Departures.rows()
    .where("exists (select 1 from {messages} where message.id = departure.message_id)")
}

// ## Attachments

pub type Attachments {}
Attachments is tables.Shared { name = "attachment" }

pub fn attachments_of(messages: sql.Rows<Messages>) -> sql.Writable<Attachments, sql.Everyone> {
  Attachments.rows()
    .restrict_to("exists (select 1 from {messages} where message.id = attachment.message_id)")
}
