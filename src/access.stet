// Who is calling, and which tables they may reach. A statement can only take a table from one of
// these functions, so a handler can't reach one that its caller has no right to.

import error
import json { Json }
import keys
import sql { Row }
import server/auth
import server/db { Tx }
import server/http { SignedIn, Staff }
import server/tables
import server/verbs { NoDatabase }
import ./count { Votes }

// ## Callers

// The library knows a role by its number, and takes the last for its `Staff`. The others aren't
// ranked: each is a different job.
pub type Role = presenter | clerk | researcher | editor | admin
pub Role is Json
pub Role is Row

// The first migration adds this account.
const admin_id = 1

// Who signed in, and with which token. The admin's setting has no hash.
pub type Bearer { account_id: Int, token_hash: [u8; 32]? }

data TokenOwner is Row { id: Int, role: Role }

// The admin's token is a setting. Every other is stored, as its hash.
pub fn sign_in(request: http.SignInRequest, admin_token: keys.Key) -> auth.SignIn<Bearer> {
  proof = auth.verify_key("ADMIN_TOKEN", request.bearer(), admin_token) catch e {
    return auth.key_unavailable(e)
  }

  if proof is not none {
    admin = Bearer { account_id: admin_id, token_hash: none }
    return auth.by_proof_lookup_with_id(proof, _ => :found(admin, Int(Role.admin)), account_text)
  }

  auth.by_hash_with_id(request.bearer(), hash => find_bearer(hash), account_text)
}

fn find_bearer(hash: [u8; 32]) -> auth.LookupResult<Bearer> {
  owner = Accounts.whole().find_by_token<TokenOwner>("token_hash", hash) else return :unknown
  :found(Bearer { account_id: owner.id, token_hash: hash }, Int(owner.role))
}

fn account_text(bearer: Bearer) -> Text { "{bearer.account_id}" }

// A token can end while its request is under way. This fails if it has, and otherwise keeps it from
// being replaced until the transaction is over. The lock isn't shared, or a caller could put off
// the end of their token for as long as their writes overlapped.
fn hold_token(caller: SignedIn<Bearer>, edit tx: Tx) {
  hash = caller.id.token_hash else return
  own = Accounts.writable(caller.owner())
  if tx.one<Int>("select id from {own} where token_hash = {hash} for no key update") is none {
    fail error.new(401, "this token has ended")
  }
}

pub check Researcher { pub readonly by: SignedIn<Bearer> }

pub Researcher is verbs.Caller<Bearer> {
  checks = ["researcher"]
  fn admit(take by: SignedIn<Bearer>, _given: (), edit _tx: NoDatabase) -> Researcher {
    if by.role != Int(Role.researcher) { fail error.forbidden("only a researcher may do that") }
    Researcher { by }
  }
}

pub check Clerk { pub readonly account_id: Int, pub readonly by: SignedIn<Bearer> }

pub Clerk is verbs.Caller<Bearer> {
  checks = ["clerk"]
  fn admit(take by: SignedIn<Bearer>, _given: (), edit _tx: NoDatabase) -> Clerk {
    if by.role != Int(Role.clerk) { fail error.forbidden("only a clerk may do that") }
    Clerk { account_id: by.id.account_id, by }
  }
}

pub check Editor { pub readonly account_id: Int, pub readonly by: SignedIn<Bearer> }

pub Editor is verbs.Caller<Bearer> {
  checks = ["editor"]
  fn admit(take by: SignedIn<Bearer>, _given: (), edit _tx: NoDatabase) -> Editor {
    if by.role != Int(Role.editor) { fail error.forbidden("only an editor may do that") }
    Editor { account_id: by.id.account_id, by }
  }
}

// Anyone who works on the count: a clerk, a researcher or an editor.
pub check OffAir {}

pub OffAir is verbs.Caller<Bearer> {
  checks = ["not presenter", "not admin"]
  fn admit(take by: SignedIn<Bearer>, _given: (), edit _tx: NoDatabase) -> OffAir {
    if not [Role.clerk, Role.researcher, Role.editor].any(role => Int(role) == by.role) {
      fail error.forbidden("only a clerk, a researcher or an editor may do that")
    }

    OffAir {}
  }
}

pub fn Researcher.as_off_air(self) -> OffAir { OffAir {} }
pub fn Editor.as_off_air(self) -> OffAir { OffAir {} }

// An editor or a researcher. They work with all of the last election, while a clerk needs only the
// precincts' results.
pub check Analyst {}

pub fn Researcher.as_analyst(self) -> Analyst { Analyst {} }
pub fn Editor.as_analyst(self) -> Analyst { Analyst {} }

// ## Tables

pub type Accounts {}

Accounts is tables.OfMember {
  name = "account"
  member_column = "id"
}

pub fn accounts(admin: Staff<Bearer>) -> sql.Rows<Accounts> {
  Accounts.whole().for_staff(admin).read_only()
}

pub fn accounts_to_change(
  admin: Staff<Bearer>,
  edit tx: Tx,
) -> sql.Writable<Accounts, sql.Everyone> {
  hold_token(http.caller_of_staff(admin), edit tx)
  Accounts.whole().for_staff(admin)
}

pub type Races {}
Races is tables.Shared { name = "race" }

pub fn races() -> sql.Rows<Races> { Races.rows().read_only() }
pub fn races_to_load(_: Researcher) -> sql.Writable<Races, sql.Everyone> { Races.rows() }

// Every change to a race holds its lock, so they take turns across all copies of the
// server. What a handler reads after it has the lock is still true when it commits.
pub check RaceLock {}

pub fn lock_race(caller: SignedIn<Bearer>, edit tx: Tx, id: Int) -> RaceLock {
  // The token is checked once the wait for the lock is over.
  claim if succeeds { hold_token returned _ }
  claim before hold_token(_, _) { Tx.one<Int> returned _ }

  _ = error.found(tx.one<Int>("select id from {Races.rows()} where id = {id} for no key update"))
  hold_token(caller, edit tx)
  RaceLock {}
}

pub type Precincts {}
Precincts is tables.Shared { name = "precinct" }

pub fn precincts() -> sql.Rows<Precincts> { Precincts.rows().read_only() }

pub fn precincts_to_load(_: Researcher, _: RaceLock) -> sql.Writable<Precincts, sql.Everyone> {
  Precincts.rows()
}

pub type PreviousResults {}
PreviousResults is tables.Shared { name = "previous_result" }

// Swing and projections need these, so a presenter's route can't work either out.
pub fn previous_results(_: OffAir) -> sql.Rows<PreviousResults> {
  PreviousResults.rows().read_only()
}

pub fn previous_results_to_load(
  _: Researcher,
  _: RaceLock,
) -> sql.Writable<PreviousResults, sql.Everyone> {
  PreviousResults.rows()
}

pub type CentralCounts {}
CentralCounts is tables.Shared { name = "central_count" }

pub data Ballots { code: Text, ballots: Votes }
pub Ballots is Row

// Any route may read the ballots. This leaves out the previous votes, which only an analyst may
// read.
pub fn central_ballots(race_id: Int) -> sql.Rows<Ballots> {
  "select code, ballots from {CentralCounts.rows()} where race_id = {race_id}"
}

pub fn central_counts(_: Analyst) -> sql.Rows<CentralCounts> { CentralCounts.rows().read_only() }

pub fn central_counts_to_load(
  _: Researcher,
  _: RaceLock,
) -> sql.Writable<CentralCounts, sql.Everyone> {
  CentralCounts.rows()
}

pub type Returns {}
Returns is tables.Shared { name = "current_return" }

pub fn returns() -> sql.Rows<Returns> { Returns.rows().read_only() }

pub fn returns_to_enter(_: Clerk, _: RaceLock) -> sql.Writable<Returns, sql.Everyone> {
  Returns.rows()
}

pub type ReturnLog {}
ReturnLog is tables.Shared { name = "return_log" }

pub fn return_log() -> sql.Rows<ReturnLog> { ReturnLog.rows().read_only() }

pub fn return_log_to_add_to(_: Clerk, _: RaceLock) -> sql.Writable<ReturnLog, sql.Everyone> {
  ReturnLog.rows()
}

pub type CentralReturns {}
CentralReturns is tables.Shared { name = "central_return" }

pub fn central_returns() -> sql.Rows<CentralReturns> { CentralReturns.rows().read_only() }

pub fn central_returns_to_enter(
  _: Clerk,
  _: RaceLock,
) -> sql.Writable<CentralReturns, sql.Everyone> {
  CentralReturns.rows()
}

pub type CentralLog {}
CentralLog is tables.Shared { name = "central_log" }

pub fn central_log() -> sql.Rows<CentralLog> { CentralLog.rows().read_only() }

pub fn central_log_to_add_to(_: Clerk, _: RaceLock) -> sql.Writable<CentralLog, sql.Everyone> {
  CentralLog.rows()
}

pub type Calls {}
Calls is tables.Shared { name = "race_call" }

pub fn standing_calls() -> sql.Rows<Calls> {
  Calls.rows().read_only().where("retracted_at is null")
}

pub fn all_calls(_: Editor) -> sql.Rows<Calls> { Calls.rows().read_only() }
pub fn calls_to_decide(_: Editor, _: RaceLock) -> sql.Writable<Calls, sql.Everyone> { Calls.rows() }
