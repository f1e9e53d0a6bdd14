// Who may see and do what.
import json
import server/access_test { Customer }
import server/request_search { Seed }
import server/scenarios { Reply, TestClient, anonymous, served_routes }
import server/test_db
import server/two_worlds
import ../access { Role }
import ../main { with_server }
import ./newsroom {
  Newsroom, admin, approval, central, count_the_city, count_the_post, hire, open_newsroom, precinct,
  return_form, tables_changed_by,
}
import ./setups { Setup, city_split, lakeshire, rural_redrawing, votes }

with scenarios

// ## Each route's roles

test "each route is open to its own roles, and no others" {
  with_server(() => {
    off_air: List<Role> = [:clerk, :researcher, :editor]
    routes: List<(Str, Str, List<Role>)> = [
      ("GET", "/accounts", [:admin]),
      ("POST", "/accounts", [:admin]),
      ("POST", "/accounts/99/token", [:admin]),
      ("GET", "/races", copy Role.all),
      ("POST", "/races", [:researcher]),
      ("GET", "/races/1/setup", [:researcher]),
      ("PUT", "/races/1/setup", [:researcher]),
      ("GET", "/races/1/precincts", off_air),
      ("PUT", "/races/1/precincts/R1/return", [:clerk]),
      ("GET", "/races/1/precincts/R1/returns", off_air),
      ("GET", "/races/1/central_counts", off_air),
      ("PUT", "/races/1/central_counts/late/return", [:clerk]),
      ("GET", "/races/1/central_counts/late/returns", off_air),
      ("GET", "/races/1/board", copy Role.all),
      ("GET", "/races/1/desk", [:editor]),
      ("GET", "/races/1/calls", [:editor]),
      ("POST", "/races/1/calls", [:editor]),
      ("DELETE", "/races/1/calls/1", [:editor]),
    ]

    // A new route has to be listed here.
    expect served_routes().count(((_, path)) => path != "/healthz") == routes.size

    _ = open_newsroom()
    for (method, path, _) in routes { expect anonymous().call(method, path, "").status() == 401 }
    for role in Role.all {
      client = hire(role).client
      for (method, path, allowed) in routes {
        expect (client.call(method, path, "").status() == 403) == not allowed.has(role)
      }
    }
  })
}

// The access test can't do this for a return, as each one can be saved only once.
test "a write that's ready to work changes its own tables for its own role, and nothing for others" {
  with_server(() => {
    setup = lakeshire().with_two_central_counts()
    staff = open_newsroom(setup)
    count_the_city(staff.clerk)
    count_the_post(staff.clerk)
    people: List<(Role?, TestClient)> = [
      (:researcher, staff.researcher.client),
      (:clerk, staff.clerk.client),
      (:editor, staff.editor.client),
      (:presenter, staff.presenter.client),
      (:admin, admin().client),
      (none, anonymous()),
    ]

    (first, correction) = (return_form(17, 30), return_form(70, 30, replaces: 1))
    mended = setup.named("Lakeside")
      .with_ballots("U1", 1499)
      .with_voters("U1", 999)
      .with_previous("R1", votes(76, 25))
    precinct_tables: List<Text> = ["current_return", "return_log"]
    central_tables: List<Text> = ["central_log", "central_return"]
    setup_tables: List<Text> = ["central_count", "precinct", "previous_result", "race"]
    writes: List<(Role, Str, Str, Text, List<Text>)> = [
      (:clerk, "PUT", "/races/1/precincts/R1/return", first, precinct_tables),
      (:clerk, "PUT", "/races/1/precincts/R1/return", correction, precinct_tables),
      (:clerk, "PUT", "/races/1/central_counts/late/return", first, central_tables),
      (:clerk, "PUT", "/races/1/central_counts/late/return", correction, central_tables),
      (:editor, "POST", "/races/1/calls", approval("Blue", "count"), ["race_call"]),
      (:editor, "DELETE", "/races/1/calls/1", "", ["race_call"]),
      (:researcher, "PUT", "/races/1/setup", mended.at_revision(1).json(), setup_tables),
      (:researcher, "POST", "/races", setup.json(), setup_tables),
    ]

    for (owner, method, path, body, tables) in writes {
      // Its own role goes last, to show that the request would have worked for the others.
      for (role, client) in people.sorted_by(((role, _)) => role == owner) {
        changed = tables_changed_by(() => {
          status = client.call(method, path, body).status()
          expect if role == owner {
            200 <= status <= 204
          } else {
            status == if role is none { 401 } else { 403 }
          }
        })

        expect changed == if role == owner { tables } else { [] }
      }
    }
  })
}

// ## What presenters mustn't learn

// In the split precinct, Amber now has all the previous votes that Blue had.
fn with_other_past(setup: Setup) -> Setup { setup.with_previous("U2", votes(450, 0, green: 50)) }

test "the board is the same, whatever the desk projects" {
  with_server(() => {
    staff = open_newsroom()
    _ = staff.clerk.enter(precinct("R1"), 70, 30)
    _ = staff.clerk.enter(precinct("U1"), 160, 340)
    (board, desk) = (staff.presenter.board(), staff.editor.desk())

    expect staff.researcher.mend(with_other_past(lakeshire())).status() == 204
    expect staff.editor.desk().json_at("proposed_call") != desk.json_at("proposed_call")
    expect staff.presenter.board().body == board.body

    _ = staff.researcher.mend(lakeshire())
    _ = staff.editor.approve("Blue", "projection")
    called = staff.presenter.board()
    call =
      json.object().text("party", "Blue").text("approved_at", called.text_at("call.approved_at"))
    expect called.body == board.body.replace(`"call":null`, "\"call\":{call.finish()}")
  })
}

// These two leave the same count and the same call, but differ in all else that a presenter mustn't
// see. Here the desk stands behind the call.
fn plain_night(staff: Newsroom, is_called: Bool) -> Reply {
  if is_called {
    expect staff.editor.approve("Blue", "projection").status() == 201
  }

  _ = staff.clerk.enter(central("late"), 7, 3, is_complete: false)
  staff.clerk.enter(precinct("R1"), 70, 30)
}

// Here the call has another basis or is retracted, and returns are corrected. Then the past, the
// boundaries, the types, the register and the ballots all change, so that the desk proposes
// nothing.
fn eventful_night(staff: Newsroom, is_called: Bool) -> Reply {
  // The time of a call is on the board, so it comes first in both nights.
  id = staff.editor.approve("Blue", "count").int_at("id")
  if not is_called { expect staff.editor.retract(id).status() == 204 }

  _ = staff.clerk.enter(precinct("R1"), 17, 30)
  _ = staff.clerk.enter(precinct("R1"), 70, 30, replaces: 1, is_complete: false)
  _ = staff.clerk.enter(central("late"), 1, 3)
  _ = staff.clerk.enter(central("late"), 7, 3, replaces: 1, is_complete: false)
  var mended = with_other_past(lakeshire())
    .with_two_central_counts()
    .with_ballots("late", 160)
    .with_central_previous("late", votes(9, 0))
    .with_party_name("Green", "Gray")
    .with_changes([rural_redrawing(), city_split()])
  for code in ["R1", "R2"] {
    mended = mended.with_type(code, "remote").with_voters(code, 9000)
  }

  reply = staff.researcher.mend(mended)
  _ = staff.clerk.enter(precinct("R1"), 70, 30, replaces: 2)
  expect staff.editor.desk().json_at("proposed_call") == "null"
  reply
}

// This sends every route, including any that's added later, and compares the refusals too.
test "no reply to a presenter depends on the swing, the projection or what's been taken back" {
  set_time_limit(5m)
  is_called = each(false, true)
  two_worlds.run(with_server, worlds => {
    staff = open_newsroom(lakeshire().with_two_central_counts())
    count_the_city(staff.clerk)
    count_the_post(staff.clerk)
    _ = worlds.secretly_either(
      owner: staff.editor.client,
      outsiders: [staff.presenter.client],
      () => plain_night(staff, is_called),
      () => eventful_night(staff, is_called),
    )

    _ = staff.presenter.approve("Blue", "count")
    worlds.also_get(["/races/1/precincts/R1/returns", "/races/1/central_counts/late/returns"])
  })
}

// ## Searches over every route

// Sends each route a request that works, with every field in use, for the searches to copy.
fn play_a_race(staff: Newsroom, name: Str) {
  setup = lakeshire()
    .with_two_central_counts()
    .named(name)
    .with_former_parties(["Green", "Gray"])
    .with_changes([rural_redrawing(), city_split()])
    .at_revision(1)
  race = staff.researcher.load(setup).int_at("id")
  _ = staff.researcher.send_setup(setup, race)

  clerk = staff.clerk
  _ = clerk.enter(precinct("U1", race), 10, 900)
  _ = clerk.enter(precinct("U2a", race), 10, 400)
  partial = [precinct("R1", race), central("late", race)]
  for place in partial {
    _ = clerk.enter(place, 1, 2, is_complete: false, confirms: false)
  }

  for place in partial {
    _ = clerk.enter(place, 3, 4, replaces: 1, is_complete: false)
  }

  for place in [precinct("R2", race), central("U1", race)] {
    _ = clerk.enter(place, 0, 0, confirms: true)
  }

  _ = staff.editor.retract(staff.editor.approve("Blue", "count", race).int_at("id"), race)
  _ = staff.editor.approve("Blue", "count", race)
  _ = clerk.revisions(precinct("U1", race))
  _ = clerk.revisions(central("late", race))
}

// Everyone works for one broadcaster, so each "customer" is a team with a race of its own.
fn set_up_team(name: Str) -> Customer {
  staff = Newsroom {
    researcher: hire(:researcher),
    clerk: hire(:clerk),
    editor: hire(:editor),
    presenter: hire(:presenter),
  }

  play_a_race(staff, name)
  (researcher, clerk) = (staff.researcher.client, staff.clerk.client)
  (editor, presenter) = (staff.editor.client, staff.presenter.client)
  Customer {
    people: [editor, researcher, clerk, presenter],
    staff: [admin().client],
    staff_only: ["/accounts/*"],
    refused: [(presenter, "/races/* except GET /races /races/:id/board")],
    never_changes: [
      ([researcher, clerk, presenter], "select * from race_call"),
      ([editor, researcher, presenter], "select * from current_return"),
      ([editor, researcher, presenter], "select * from return_log"),
      ([editor, researcher, presenter], "select * from central_return"),
      ([editor, researcher, presenter], "select * from central_log"),
      ([editor, clerk, presenter], "select * from race"),
      ([editor, clerk, presenter], "select * from precinct"),
      ([editor, clerk, presenter], "select * from previous_result"),
      ([editor, clerk, presenter], "select * from central_count"),
    ],
  }
}

// This finds each route by itself, including any that's added later.
test "no route lets a presenter past the board, or one role do another's job" {
  set_time_limit(5m)
  access_test.run(with_server, set_up_team, [:shared("/*")], read_rows: test_db.rows)
}

test "no generated request panics or breaks a rule of the database" (seed: Seed) {
  set_time_limit(5m)
  request_search.run(with_server, seed, set_up_team)
}
