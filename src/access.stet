// Who is calling, and which tables they may reach. A statement can only take a table from one of
// these functions, so a handler can't reach one that its caller has no right to.

import error
import json { Json }
import keys
import sql { Row }
import server/auth
import server/http { SignedIn, Staff }
import server/tables
import server/verbs { NoDatabase }

// ## Callers

// The library knows a role by its number, and takes the last for its `Staff`. The others aren't
// ranked: each is a different job.
pub type Role = presenter | clerk | researcher | editor | admin
pub Role is Json
pub Role is Row

// The first migration adds this account.
const admin_id: Str = "1"

data TokenOwner is Row { id: Int, role: Role }

// The admin's token is a setting. Every other is stored, as its hash.
pub fn sign_in(request: http.SignInRequest, admin_token: keys.Key) -> auth.SignIn<Text> {
  proof = auth.verify_key("ADMIN_TOKEN", request.bearer(), admin_token) catch e {
    return auth.key_unavailable(e)
  }

  if proof is not none {
    return auth.by_proof_lookup(proof, _ => :found(copy admin_id, Int(Role.admin)))
  }

  auth.by_hash(request.bearer(), hash => {
    owner = Accounts.whole().find_by_token<TokenOwner>("token_hash", hash) else return :unknown
    :found("{owner.id}", Int(owner.role))
  })
}

pub check Researcher {}

pub Researcher is verbs.Caller<Text> {
  checks = ["researcher"]
  fn admit(take by: SignedIn<Text>, _given: (), edit _tx: NoDatabase) -> Researcher {
    if by.role != Int(Role.researcher) { fail error.forbidden("only a researcher may do that") }
    Researcher {}
  }
}

// ## Tables

pub type Accounts {}

Accounts is tables.OfMember {
  name = "account"
  member_column = "id"
}

pub fn accounts(admin: Staff<Text>) -> sql.Writable<Accounts, sql.Everyone> {
  Accounts.whole().for_staff(admin)
}

pub type Races {}
Races is tables.Shared { name = "race" }

pub fn races() -> sql.Rows<Races> { Races.rows().read_only() }
pub fn races_to_load(_: Researcher) -> sql.Writable<Races, sql.Everyone> { Races.rows() }

pub type Precincts {}
Precincts is tables.Shared { name = "precinct" }

pub fn precincts() -> sql.Rows<Precincts> { Precincts.rows().read_only() }

pub fn precincts_to_load(_: Researcher) -> sql.Writable<Precincts, sql.Everyone> {
  Precincts.rows()
}
