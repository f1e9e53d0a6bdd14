// Who is calling, and which tables they may reach. A statement can only take a table from one of
// these functions, so a handler can't reach one that its caller has no right to.

import error
import json { Json }
import keys
import sql { Row }
import server/auth
import server/db { Tx }
import server/http { SignedIn, Staff }
import server/tables
import server/verbs { NoDatabase }

// ## Callers

// The library knows a role by its number, and takes the last for its `Staff`. The others aren't
// ranked: each is a different job.
pub type Role = presenter | clerk | researcher | editor | admin
pub Role is Json
pub Role is Row

// The first migration adds this account.
const admin_id: Str = "1"

data TokenOwner is Row { id: Int, role: Role }

// The admin's token is a setting. Every other is stored, as its hash.
pub fn sign_in(request: http.SignInRequest, admin_token: keys.Key) -> auth.SignIn<Text> {
  proof = auth.verify_key("ADMIN_TOKEN", request.bearer(), admin_token) catch e {
    return auth.key_unavailable(e)
  }

  if proof is not none {
    return auth.by_proof_lookup(proof, _ => :found(copy admin_id, Int(Role.admin)))
  }

  auth.by_hash(request.bearer(), hash => {
    owner = Accounts.whole().find_by_token<TokenOwner>("token_hash", hash) else return :unknown
    :found("{owner.id}", Int(owner.role))
  })
}

pub check Researcher {}

pub Researcher is verbs.Caller<Text> {
  checks = ["researcher"]
  fn admit(take by: SignedIn<Text>, _given: (), edit _tx: NoDatabase) -> Researcher {
    if by.role != Int(Role.researcher) { fail error.forbidden("only a researcher may do that") }
    Researcher {}
  }
}

pub check Clerk { pub readonly account_id: Int }

pub Clerk is verbs.Caller<Text> {
  checks = ["clerk"]
  fn admit(take by: SignedIn<Text>, _given: (), edit _tx: NoDatabase) -> Clerk {
    if by.role != Int(Role.clerk) { fail error.forbidden("only a clerk may do that") }
    Clerk { account_id: account_id(by) }
  }
}

pub check Editor { pub readonly account_id: Int }

pub Editor is verbs.Caller<Text> {
  checks = ["editor"]
  fn admit(take by: SignedIn<Text>, _given: (), edit _tx: NoDatabase) -> Editor {
    if by.role != Int(Role.editor) { fail error.forbidden("only an editor may do that") }
    Editor { account_id: account_id(by) }
  }
}

// Anyone who works on the count: a clerk, a researcher or an editor.
pub check OffAir {}

pub OffAir is verbs.Caller<Text> {
  checks = ["not presenter", "not admin"]
  fn admit(take by: SignedIn<Text>, _given: (), edit _tx: NoDatabase) -> OffAir {
    if not [Role.clerk, Role.researcher, Role.editor].any(role => Int(role) == by.role) {
      fail error.forbidden("only a clerk, a researcher or an editor may do that")
    }

    OffAir {}
  }
}

fn account_id(caller: SignedIn<Text>) -> Int {
  caller.id.to_int() else panic("sign_in gives each caller their account's number")
}

// ## Tables

pub type Accounts {}

Accounts is tables.OfMember {
  name = "account"
  member_column = "id"
}

pub fn accounts(admin: Staff<Text>) -> sql.Writable<Accounts, sql.Everyone> {
  Accounts.whole().for_staff(admin)
}

pub type Races {}
Races is tables.Shared { name = "race" }

pub fn races() -> sql.Rows<Races> { Races.rows().read_only() }
pub fn races_to_load(_: Researcher) -> sql.Writable<Races, sql.Everyone> { Races.rows() }

// Every change to a race holds its lock, so they take turns across all copies of the
// server. What a handler reads after it has the lock is still true when it commits.
pub check RaceLock {}

pub fn lock_race(edit tx: Tx, id: Int) -> RaceLock {
  _ = error.found(tx.one<Int>("select id from {Races.rows()} where id = {id} for no key update"))
  RaceLock {}
}

pub type Precincts {}
Precincts is tables.Shared { name = "precinct" }

pub fn precincts() -> sql.Rows<Precincts> { Precincts.rows().read_only() }

pub fn precincts_to_load(_: Researcher, _: RaceLock) -> sql.Writable<Precincts, sql.Everyone> {
  Precincts.rows()
}

pub type PreviousResults {}
PreviousResults is tables.Shared { name = "previous_result" }

// Swing and projections need these, so a presenter's route can't work either out.
pub fn previous_results(_: Editor) -> sql.Rows<PreviousResults> {
  PreviousResults.rows().read_only()
}

pub fn previous_results_to_check(_: Researcher) -> sql.Rows<PreviousResults> {
  PreviousResults.rows().read_only()
}

pub fn previous_results_to_load(
  _: Researcher,
  _: RaceLock,
) -> sql.Writable<PreviousResults, sql.Everyone> {
  PreviousResults.rows()
}

pub type Returns {}
Returns is tables.Shared { name = "current_return" }

pub fn returns() -> sql.Rows<Returns> { Returns.rows().read_only() }

pub fn returns_to_enter(_: Clerk, _: RaceLock) -> sql.Writable<Returns, sql.Everyone> {
  Returns.rows()
}

pub type ReturnLog {}
ReturnLog is tables.Shared { name = "return_log" }

pub fn return_log() -> sql.Rows<ReturnLog> { ReturnLog.rows().read_only() }

pub fn return_log_to_add_to(_: Clerk, _: RaceLock) -> sql.Writable<ReturnLog, sql.Everyone> {
  ReturnLog.rows()
}

pub type Calls {}
Calls is tables.Shared { name = "race_call" }

pub fn standing_calls() -> sql.Rows<Calls> {
  Calls.rows().read_only().where("retracted_at is null")
}

pub fn all_calls(_: Editor) -> sql.Rows<Calls> { Calls.rows().read_only() }
pub fn calls_to_decide(_: Editor, _: RaceLock) -> sql.Writable<Calls, sql.Everyone> { Calls.rows() }
