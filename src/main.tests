// These tests run the real server beside an empty database, on a simulated network and clock.
import json
import sql
import tasks
import server/access_test { Customer }
import server/db { Schema }
import server/request_search { Seed }
import server/scenarios { Reply, TestClient, anonymous, as_user, kill, served_routes, start, wait }
import server/test_db
import server/two_worlds

with scenarios

pub const admin_token: Str = "the-admin-token-for-tests"

pub fn with_server(scene: fn()) { with_server_on(database.Migrations.steps, [], scene) }

// Starts the server on a database that has had these migrations, and then these inserts.
pub fn with_server_on(migrations: [db.Step], inserts: [Sql], scene: fn()) {
  test_db.run(main, migrations, settings: ["ADMIN_TOKEN={admin_token}"], inserts: inserts, scene)
}

fn with_token(name: Str, token: Str) -> TestClient {
  as_user(name).with_header("authorization", "Bearer {token}")
}

fn admin() -> TestClient { with_token("admin", admin_token) }

fn hire(role: Role) -> TestClient {
  body = json.object().text("name", role.name).text("role", role.name).finish()
  id = admin().post("/accounts", body).int_at("id")
  with_token("{role.name} {id}", admin().post("/accounts/{id}/token", "").text_at("token"))
}

// ## Loading a race

// Amber does well in the country, and Blue in the city, which has most of the voters. U2 has
// been split in two, and Green no longer stands.
const lakeshire: Str = """
  \{"name": "Lakeshire", "parties": ["Amber", "Blue"],
   "precincts": [
     \{"code": "R1", "type": "rural", "registered": 200},
     \{"code": "R2", "type": "rural", "registered": 200},
     \{"code": "U1", "type": "urban", "registered": 1000},
     \{"code": "U2a", "type": "urban", "registered": 500},
     \{"code": "U2b", "type": "urban", "registered": 500}],
   "former_parties": ["Green"],
   "previous_results": [
     \{"code": "R1", "votes": \{"Amber": 75, "Blue": 25}},
     \{"code": "R2", "votes": \{"Amber": 65, "Blue": 35}},
     \{"code": "U1", "votes": \{"Amber": 150, "Blue": 350}},
     \{"code": "U2", "votes": \{"Amber": 200, "Blue": 250, "Green": 50}}],
   "boundary_changes": [\{"from": ["U2"], "to": ["U2a", "U2b"]}]}
  """

// ## Returns

data Newsroom {
  researcher: TestClient,
  clerk: TestClient,
  editor: TestClient,
  presenter: TestClient,
}

// The setup is loaded as race 1.
fn open_newsroom(setup: Str = lakeshire) -> Newsroom {
  researcher = hire(:researcher)
  expect researcher.post("/races", setup).int_at("id") == 1
  Newsroom { researcher, clerk: hire(:clerk), editor: hire(:editor), presenter: hire(:presenter) }
}

fn enter(
  clerk: TestClient,
  code: Str,
  amber: Int,
  blue: Int,
  replaces: Int = 0,
  is_complete: Bool = true,
  confirms: Bool? = none,
) -> Reply {
  clerk.put(
    "/races/1/precincts/{code}/return",
    return_form(amber, blue, replaces, is_complete, confirms),
  )
}

fn return_form(amber: Int, blue: Int, replaces: Int, is_complete: Bool, confirms: Bool?) -> Text {
  var body = json
    .object()
    .object("votes", json.object().put("Amber", amber).put("Blue", blue))
    .put("is_complete", is_complete)
    .put("replaces", replaces)
  if confirms is some(given) { body = body.put("confirms_no_votes", given) }
  body.finish()
}

// ## The desk

// Blue leads by 401, and only the 400 rural voters are left.
fn count_the_city(clerk: TestClient) {
  expect enter(clerk, "U1", 100, 401).status() == 200
  expect enter(clerk, "U2a", 100, 150).status() == 200
  expect enter(clerk, "U2b", 100, 150).status() == 200
}

// ## Calls

fn approve(editor: TestClient, party: Str, basis: Str) -> Reply {
  editor.post("/races/1/calls", json.object().text("party", party).text("basis", basis).finish())
}

// ## Mending a setup

fn setup_revision(researcher: TestClient, id: Int = 1) -> Int {
  researcher.get("/races/{id}/setup").int_at("revision")
}

// Adds a revision to a setup that names none.
fn with_revision(setup: Str, revision: Int) -> Text { "\{\"revision\":{revision},{setup[1..]}" }

// Replaces a setup, as someone would who had just read it.
fn mend(researcher: TestClient, setup: Str, id: Int = 1) -> Reply {
  researcher.put("/races/{id}/setup", with_revision(setup, setup_revision(researcher, id)))
}

// The split precinct is now the second boundary change, so one setup's old precincts with the
// other's new ones would compare the city with the country. Its parties and its past differ too.
fn redrawn_lakeshire() -> Text {
  lakeshire
    .replace(`[{"from"`, `[{"from": ["R1", "R2"], "to": ["R1", "R2"]}, {"from"`)
    .replace(`["Green"]`, `["Gray", "Green"]`)
    .replace(`"Amber": 150`, `"Amber": 100`)
}

// ## Central counts

// Adds two central counts to one of Lakeshire's setups. The first shares its code with a precinct.
fn with_central_counts(setup: Str) -> Text {
  setup.replace(
    `"boundary_changes"`,
    """
      "central_counts": [
        \{"code": "U1", "ballots": 1500, "previous_votes": \{"Amber": 10, "Blue": 30}},
        \{"code": "late", "ballots": 150}],
      "boundary_changes"
      """,
  )
}

fn enter_central(
  clerk: TestClient,
  code: Str,
  amber: Int,
  blue: Int,
  replaces: Int = 0,
  is_complete: Bool = true,
  confirms: Bool? = none,
) -> Reply {
  clerk.put(
    "/races/1/central_counts/{code}/return",
    return_form(amber, blue, replaces, is_complete, confirms),
  )
}

// This adds more to Blue's lead than Lakeshire's other central count could take away.
fn count_the_post(clerk: TestClient) { expect enter_central(clerk, "U1", 0, 200).status() == 200 }

// ## Shutting someone out

test "an editor who's been shut out can't finish putting a call on air" {
  with_server(() => {
    room = open_newsroom()
    count_the_city(room.clerk)
    statuses = tasks.map_index(2, at => {
      if at == 0 {
        return approve(room.editor.with_slow_body(1s), "Blue", "count").status()
      }

      wait(200ms)
      admin().post("/accounts/4/token", "").status()
    })

    expect room.presenter.get("/races/1/board").json_at("call") == "null"
    expect statuses == [401, 201]
  })
}

test "no write that's under way is saved once its token has ended" {
  with_server(() => {
    room = open_newsroom(with_central_counts(lakeshire))
    deputy = hire(:admin)
    count_the_city(room.clerk)
    count_the_post(room.clerk)

    // Each has its sender, and their account's number.
    entry = `{"votes": {"Amber": 70, "Blue": 30}, "is_complete": true}`
    writes: List<(TestClient, Int, Str, Str, Str)> = [
      (room.researcher, 2, "POST", "/races", lakeshire),
      (
        room.researcher,
        2,
        "PUT",
        "/races/1/setup",
        with_revision(with_central_counts(redrawn_lakeshire()), 1),
      ),
      (room.clerk, 3, "PUT", "/races/1/precincts/R1/return", entry),
      (room.clerk, 3, "PUT", "/races/1/central_counts/late/return", entry),
      (room.editor, 4, "POST", "/races/1/calls", `{"party": "Blue", "basis": "count"}`),
      (room.editor, 4, "DELETE", "/races/1/calls/1", `{}`),
      (deputy, 6, "POST", "/accounts", `{"name": "Mo", "role": "admin"}`),
      (deputy, 6, "POST", "/accounts/6/token", `{}`),
    ]

    // A new write has to be listed here.
    expect served_routes().count(((method, _)) => method != "GET") == writes.size

    (client, account, method, path, body) = writes[each(0..writes.size)]
    if method == "DELETE" { _ = approve(room.editor, "Blue", "count") }
    changed = tables_changed_by(() => {
      statuses = tasks.map_index(2, at => {
        if at == 0 {
          return client.with_slow_body(1s).call(method, path, body).status()
        }

        wait(200ms)
        admin().post("/accounts/{account}/token", "").status()
      })

      expect statuses == [401, 201]
    })

    expect changed == ["account"] and admin().get("/accounts").int_at("items.size") == 6

    // Only the token was at fault.
    token = admin().post("/accounts/{account}/token", "").text_at("token")
    expect 200 <= with_token("successor", token).call(method, path, body).status() <= 204
  })
}

// ## Who may see and do what

test "each route is open to its own roles, and no others" {
  with_server(() => {
    off_air: List<Role> = [:clerk, :researcher, :editor]
    routes: List<(Str, Str, List<Role>)> = [
      ("GET", "/accounts", [:admin]),
      ("POST", "/accounts", [:admin]),
      ("POST", "/accounts/99/token", [:admin]),
      ("GET", "/races", copy Role.all),
      ("POST", "/races", [:researcher]),
      ("GET", "/races/1/setup", [:researcher]),
      ("PUT", "/races/1/setup", [:researcher]),
      ("GET", "/races/1/precincts", off_air),
      ("PUT", "/races/1/precincts/R1/return", [:clerk]),
      ("GET", "/races/1/precincts/R1/returns", off_air),
      ("GET", "/races/1/central_counts", off_air),
      ("PUT", "/races/1/central_counts/late/return", [:clerk]),
      ("GET", "/races/1/central_counts/late/returns", off_air),
      ("GET", "/races/1/board", copy Role.all),
      ("GET", "/races/1/desk", [:editor]),
      ("GET", "/races/1/calls", [:editor]),
      ("POST", "/races/1/calls", [:editor]),
      ("DELETE", "/races/1/calls/1", [:editor]),
    ]

    // A new route has to be listed here.
    expect served_routes().count(((_, path)) => path != "/healthz") == routes.size

    _ = open_newsroom()
    for (method, path, _) in routes { expect anonymous().call(method, path, "").status() == 401 }
    for role in Role.all {
      client = hire(role)
      for (method, path, allowed) in routes {
        expect (client.call(method, path, "").status() == 403) == not allowed.has(role)
      }
    }
  })
}

// The tables that `request` changes, by name.
fn tables_changed_by(request: fn()) -> List<Text> {
  before = Set.of(test_db.read_rows())
  request()
  after = Set.of(test_db.read_rows())
  changed = before.difference(after).union(after.difference(before))
  Set.of(changed.map(found => found.table)).keys().sorted()
}

// The access test can't do this for a return, as each one can be saved only once.
test "a write that's ready to work changes its own tables for its own role, and nothing for others" {
  with_server(() => {
    setup = with_central_counts(lakeshire)
    room = open_newsroom(setup)
    count_the_city(room.clerk)
    count_the_post(room.clerk)
    people: List<(Role?, TestClient)> = [
      (:researcher, room.researcher),
      (:clerk, room.clerk),
      (:editor, room.editor),
      (:presenter, room.presenter),
      (:admin, admin()),
      (none, anonymous()),
    ]

    first = `{"votes": {"Amber": 17, "Blue": 30}, "is_complete": true}`
    correction = `{"votes": {"Amber": 70, "Blue": 30}, "is_complete": true, "replaces": 1}`
    mended = setup
      .replace("Lakeshire", "Lakeside")
      .replace("1500", "1499")
      .replace("1000", "999")
      .replace("75", "76")
    returns: List<Text> = ["current_return", "return_log"]
    central: List<Text> = ["central_log", "central_return"]
    ground: List<Text> = ["central_count", "precinct", "previous_result", "race"]
    writes: List<(Role, Str, Str, Str, List<Text>)> = [
      (:clerk, "PUT", "/races/1/precincts/R1/return", first, returns),
      (:clerk, "PUT", "/races/1/precincts/R1/return", correction, returns),
      (:clerk, "PUT", "/races/1/central_counts/late/return", first, central),
      (:clerk, "PUT", "/races/1/central_counts/late/return", correction, central),
      (:editor, "POST", "/races/1/calls", `{"party": "Blue", "basis": "count"}`, ["race_call"]),
      (:editor, "DELETE", "/races/1/calls/1", "", ["race_call"]),
      (:researcher, "PUT", "/races/1/setup", with_revision(mended, 1), ground),
      (:researcher, "POST", "/races", setup, ground),
    ]

    for (owner, method, path, body, tables) in writes {
      // Its own role goes last, to show that the request would have worked for the others.
      for (role, client) in people.sorted_by(((role, _)) => role == owner) {
        changed = tables_changed_by(() => {
          status = client.call(method, path, body).status()
          expect if role == owner {
            200 <= status <= 204
          } else {
            status == if role is none { 401 } else { 403 }
          }
        })

        expect changed == if role == owner { tables } else { [] }
      }
    }
  })
}

test "the board is the same, whatever the desk projects" {
  with_server(() => {
    room = open_newsroom()
    _ = enter(room.clerk, "R1", 70, 30)
    _ = enter(room.clerk, "U1", 160, 340)
    (board, desk) = (room.presenter.get("/races/1/board"), room.editor.get("/races/1/desk"))

    other_past = lakeshire.replace(`"Amber": 200, "Blue": 250`, `"Amber": 450, "Blue": 0`)
    expect mend(room.researcher, other_past).status() == 204
    expect room.editor.get("/races/1/desk").json_at("proposed_call")
      != desk.json_at("proposed_call")
    expect room.presenter.get("/races/1/board").body == board.body

    _ = mend(room.researcher, lakeshire)
    _ = approve(room.editor, "Blue", "projection")
    called = room.presenter.get("/races/1/board")
    call =
      json.object().text("party", "Blue").text("approved_at", called.text_at("call.approved_at"))
    expect called.body == board.body.replace(`"call":null`, "\"call\":{call.finish()}")
  })
}

// These two leave the same count and the same call, but differ in all else that a presenter mustn't
// see. Here the desk stands behind the call.
fn plain_night(room: Newsroom, is_called: Bool) -> Reply {
  if is_called {
    expect approve(room.editor, "Blue", "projection").status() == 201
  }

  _ = enter_central(room.clerk, "late", 7, 3, is_complete: false)
  enter(room.clerk, "R1", 70, 30)
}

// Here the call has another basis or is retracted, and returns are corrected. Then the past, the
// boundaries, the types, the register and the ballots all change, so that the desk proposes
// nothing.
fn eventful_night(room: Newsroom, is_called: Bool) -> Reply {
  // The time of a call is on the board, so it comes first in both nights.
  id = approve(room.editor, "Blue", "count").int_at("id")
  if not is_called {
    expect room.editor.delete("/races/1/calls/{id}").status() == 204
  }

  _ = enter(room.clerk, "R1", 17, 30)
  _ = enter(room.clerk, "R1", 70, 30, replaces: 1, is_complete: false)
  _ = enter_central(room.clerk, "late", 1, 3)
  _ = enter_central(room.clerk, "late", 7, 3, replaces: 1, is_complete: false)
  mended = with_central_counts(lakeshire)
    .replace(`"ballots": 150}`, `"ballots": 160, "previous_votes": {"Amber": 9}}`)
    .replace(`"Amber": 200, "Blue": 250`, `"Amber": 450, "Blue": 0`)
    .replace("Green", "Gray")
    .replace(`[{"from"`, `[{"from": ["R1", "R2"], "to": ["R1", "R2"]}, {"from"`)
    .replace(`"rural", "registered": 200`, `"remote", "registered": 9000`)
  reply = mend(room.researcher, mended)
  _ = enter(room.clerk, "R1", 70, 30, replaces: 2)
  expect room.editor.get("/races/1/desk").json_at("proposed_call") == "null"
  reply
}

// This sends every route, including any that's added later, and compares the refusals too.
test "no reply to a presenter depends on the swing, the projection or what's been taken back" {
  set_time_limit(5m)
  is_called = each(false, true)
  two_worlds.run(with_server, worlds => {
    room = open_newsroom(with_central_counts(lakeshire))
    count_the_city(room.clerk)
    count_the_post(room.clerk)
    _ = worlds.secretly_either(
      owner: room.editor,
      outsiders: [room.presenter],
      () => plain_night(room, is_called),
      () => eventful_night(room, is_called),
    )

    _ = approve(room.presenter, "Blue", "count")
    worlds.also_get(["/races/1/precincts/R1/returns", "/races/1/central_counts/late/returns"])
  })
}

// Everyone works for one broadcaster, so each "customer" is a team with a race of its own.
fn set_up_team(name: Str) -> Customer {
  (researcher, clerk) = (hire(:researcher), hire(:clerk))
  (editor, presenter) = (hire(:editor), hire(:presenter))
  setup = with_central_counts(lakeshire)
    .replace("Lakeshire", name)
    .replace(`["Green"]`, `["Green", "Gray"]`)
    .replace(`[{"from"`, `[{"from": ["R1", "R2"], "to": ["R1", "R2"]}, {"from"`)
  race = "/races/{researcher.post("/races", with_revision(setup, 1)).int_at("id")}"
  _ = researcher.put("{race}/setup", with_revision(setup, 1))
  for (code, blue) in [("U1", 900), ("U2a", 400)] {
    _ = clerk.put(
      "{race}/precincts/{code}/return",
      json
        .object()
        .object("votes", json.object().put("Amber", 10).put("Blue", blue))
        .put("is_complete", true)
        .finish(),
    )
  }

  for partial in [
    `{"votes": {"Amber": 1, "Blue": 2}, "is_complete": false, "confirms_no_votes": false}`,
    `{"votes": {"Amber": 3, "Blue": 4}, "is_complete": false, "replaces": 1}`,
  ] {
    _ = clerk.put("{race}/precincts/R1/return", partial)
    _ = clerk.put("{race}/central_counts/late/return", partial)
  }

  empty = `{"votes": {"Amber": 0, "Blue": 0}, "is_complete": true, "confirms_no_votes": true}`
  _ = clerk.put("{race}/precincts/R2/return", empty)
  _ = clerk.put("{race}/central_counts/U1/return", empty)

  approval = `{"party": "Blue", "basis": "count"}`
  _ = editor.delete("{race}/calls/{editor.post("{race}/calls", approval).int_at("id")}")
  _ = editor.post("{race}/calls", approval)
  _ = clerk.get("{race}/precincts/U1/returns")
  _ = clerk.get("{race}/central_counts/late/returns")
  Customer {
    people: [editor, researcher, clerk, presenter],
    staff: [admin()],
    staff_only: ["/accounts/*"],
    refused: [(presenter, "/races/* except GET /races /races/:id/board")],
    never_changes: [
      ([researcher, clerk, presenter], "select * from race_call"),
      ([editor, researcher, presenter], "select * from current_return"),
      ([editor, researcher, presenter], "select * from return_log"),
      ([editor, researcher, presenter], "select * from central_return"),
      ([editor, researcher, presenter], "select * from central_log"),
      ([editor, clerk, presenter], "select * from race"),
      ([editor, clerk, presenter], "select * from precinct"),
      ([editor, clerk, presenter], "select * from previous_result"),
      ([editor, clerk, presenter], "select * from central_count"),
    ],
  }
}

// This finds each route by itself, including any that's added later.
test "no route lets a presenter past the board, or one role do another's job" {
  set_time_limit(5m)
  access_test.run(with_server, set_up_team, [:shared("/*")], read_rows: test_db.rows)
}

test "no generated request panics or breaks a rule of the database" (seed: Seed) {
  set_time_limit(5m)
  request_search.run(with_server, seed, set_up_team)
}
