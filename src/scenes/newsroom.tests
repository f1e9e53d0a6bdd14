// The people who call the server in a scene, and what they expect of its replies.
import json
import server/scenarios { Reply, TestClient, as_user }
import server/test_db
import ../access { Role }
import ../main { admin_token }
import ./setups { Setup, crowded_postshire, lakeshire, votes }

// Someone with an account, and a client that sends their token.
pub data Person { id: Int, client: TestClient }

pub fn signed_in(name: Str, id: Int, token: Str) -> Person {
  Person { id, client: as_user(name).with_header("authorization", "Bearer {token}") }
}

// The first migration adds the admin's account.
pub fn admin() -> Person { signed_in("admin", 1, admin_token) }

pub fn hire(role: Role) -> Person {
  body = json.object().text("name", role.name).text("role", role.name).finish()
  id = admin().post("/accounts", body).int_at("id")
  signed_in("{role.name} {id}", id, admin().issue_token(id).text_at("token"))
}

pub data Newsroom { researcher: Person, clerk: Person, editor: Person, presenter: Person }

// Hires one of each, and loads the setup as race 1.
pub fn open_newsroom(setup: Setup = lakeshire()) -> Newsroom {
  researcher = hire(:researcher)
  expect researcher.load(setup).int_at("id") == 1
  Newsroom { researcher, clerk: hire(:clerk), editor: hire(:editor), presenter: hire(:presenter) }
}

pub fn Person.get(self, path: Str) -> Reply { @client.get(path) }
pub fn Person.post(self, path: Str, body: Str) -> Reply { @client.post(path, body) }
pub fn Person.put(self, path: Str, body: Str) -> Reply { @client.put(path, body) }
pub fn Person.delete(self, path: Str) -> Reply { @client.delete(path) }

pub fn Person.issue_token(self, account_id: Int) -> Reply {
  @post("/accounts/{account_id}/token", "")
}

// ## Setups

pub fn Person.load(self, setup: Setup) -> Reply { @post("/races", setup.json()) }

pub fn Person.read_setup(self, race: Int = 1) -> Setup {
  json.decode_strict<Setup>(@get("/races/{race}/setup").body)
}

pub fn Person.setup_revision(self, race: Int = 1) -> Int {
  @get("/races/{race}/setup").int_at("revision")
}

// Sends a replacement with whatever revision it has.
pub fn Person.send_setup(self, setup: Setup, race: Int = 1) -> Reply {
  @put("/races/{race}/setup", setup.json())
}

// Sends a replacement with the current revision, as someone would who had just read the setup.
pub fn Person.mend(self, setup: Setup, race: Int = 1) -> Reply {
  @send_setup(setup.at_revision(@setup_revision(race)), race)
}

// ## Returns

// What a return is for. `list` is the name of its list, in a setup and in a path.
pub data Place { race: Int, list: Text, code: Text }

pub fn precinct(code: Str, race: Int = 1) -> Place { Place { race, list: "precincts", code } }
pub fn central(code: Str, race: Int = 1) -> Place { Place { race, list: "central_counts", code } }

pub fn Place.path(self) -> Text { "/races/{@race}/{@list}/{@code}" }

// A return for Amber and Blue. Whatever is none is left out.
pub fn return_form(
  amber: Int,
  blue: Int,
  replaces: Int? = none,
  is_complete: Bool = true,
  confirms: Bool? = none,
) -> Text {
  var form = json.object().put("votes", votes(amber, blue)).put("is_complete", is_complete)
  if replaces is some(revision) { form = form.put("replaces", revision) }
  if confirms is some(given) { form = form.put("confirms_no_votes", given) }
  form.finish()
}

pub fn Person.enter(
  self,
  place: Place,
  amber: Int,
  blue: Int,
  replaces: Int? = none,
  is_complete: Bool = true,
  confirms: Bool? = none,
) -> Reply {
  @put("{place.path()}/return", return_form(amber, blue, replaces, is_complete, confirms))
}

pub fn Person.revisions(self, place: Place) -> Reply { @get("{place.path()}/returns") }

// ## The board and the desk

pub fn Person.board(self, race: Int = 1) -> Reply { @get("/races/{race}/board") }
pub fn Person.desk(self, race: Int = 1) -> Reply { @get("/races/{race}/desk") }

// Amber's votes and Blue's, from a list of parties in a reply.
pub fn figures(reply: Reply, path: Str) -> (Int, Int) {
  (reply.int_at("{path}.0.votes"), reply.int_at("{path}.1.votes"))
}

// The party that the desk proposes on the projection, or none if it proposes nothing.
pub fn likely_party(editor: Person) -> Text? {
  desk = editor.desk()
  if desk.json_at("proposed_call") == "null" { return none }
  expect desk.text_at("proposed_call.basis") == "projection"
  desk.text_at("proposed_call.party")
}

// ## Calls

pub fn approval(party: Str, basis: Str) -> Text {
  json.object().text("party", party).text("basis", basis).finish()
}

pub fn Person.approve(self, party: Str, basis: Str, race: Int = 1) -> Reply {
  @post("/races/{race}/calls", approval(party, basis))
}

pub fn Person.retract(self, call: Int, race: Int = 1) -> Reply {
  @delete("/races/{race}/calls/{call}")
}

// ## Counts that several subjects start from

// In Lakeshire, Blue then leads by 401, and only the 400 rural voters are left.
pub fn count_the_city(clerk: Person) {
  expect clerk.enter(precinct("U1"), 100, 401).status() == 200
  expect clerk.enter(precinct("U2a"), 100, 150).status() == 200
  expect clerk.enter(precinct("U2b"), 100, 150).status() == 200
}

// This adds more to Blue's lead than the other of `with_two_central_counts` could take away.
pub fn count_the_post(clerk: Person) { expect clerk.enter(central("U1"), 0, 200).status() == 200 }

// In Twoshire, Amber then leads by 150, with all of B still to come.
pub fn count_a(clerk: Person) { expect clerk.enter(precinct("A"), 250, 100).status() == 200 }

pub fn expect_b_outstanding(editor: Person) {
  desk = editor.desk()
  expect desk.json_at("lead") == `{"party":"Amber","margin":150,"is_unbeatable":false}`
  expect desk.int_at("max_outstanding") == 1000

  // Blue leads the projection, but not if B has only its usual 70 votes.
  expect figures(desk, "projection.totals") == (350, 700)
  expect desk.json_at("proposed_call") == "null"
}

// A is complete, and 100 of the postal ballots are counted. That leaves room for 1,000 more votes.
pub fn open_crowded_newsroom() -> Newsroom {
  staff = open_newsroom(crowded_postshire())
  expect staff.clerk.enter(central("postal"), 20, 80, is_complete: false).status() == 200
  expect staff.clerk.enter(precinct("A"), 450, 450).status() == 200
  staff
}

// This leaves the crowded race room for 79 more votes.
pub fn nearly_fill(clerk: Person) {
  postal = central("postal")
  expect clerk.enter(precinct("B"), 450, 450, is_complete: false).status() == 200
  expect is_invalid(clerk.enter(postal, 40, 161, replaces: 1, is_complete: false), "votes")
  expect clerk.enter(postal, 20, 101, replaces: 1, is_complete: false).status() == 200
}

// ## Refusals

pub fn is_invalid(reply: Reply, field: Str) -> Bool {
  reply.status() == 422 and reply.text_at("field") == field
}

pub fn is_stale(reply: Reply) -> Bool { reply.status() == 409 and reply.text_at("code") == "stale" }

pub fn contradicts(reply: Reply, field: Str) -> Bool {
  reply.status() == 409
    and reply.text_at("code") == "contradicts_returns"
    and reply.text_at("field") == field
}

pub fn needs_confirming(reply: Reply) -> Bool {
  is_invalid(reply, "votes")
    and reply.text_at("code") == "needs_confirming"
    and reply.text_at("error").contains("confirms_no_votes")
}

// ## What's stored

// The tables that `request` changes, by name.
pub fn tables_changed_by(request: fn()) -> List<Text> {
  before = Set.of(test_db.read_rows())
  request()
  after = Set.of(test_db.read_rows())
  changed = before.difference(after).union(after.difference(before))
  Set.of(changed.map(found => found.table)).keys().sorted()
}

// Each precinct that has a return, with its votes.
pub fn stored_votes() -> List<List<Text?>> {
  test_db.rows("select code, votes from current_return order by code")
}
