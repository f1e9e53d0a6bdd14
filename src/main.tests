// These tests run the real server beside an empty database, on a simulated network and clock.
import json
import keys { FakeKeys }
import server/db { Schema }
import server/scenarios { TestClient, anonymous, as_user }
import server/test_db

with scenarios

const admin_token: Str = "the admin's token for tests"

// The test database accepts any client, so its password is empty.
with Keys, KeyChecks =
  FakeKeys.with_keys([("DATABASE_URL", "".bytes), ("ADMIN_TOKEN", admin_token.bytes)])

fn with_server(scene: fn()) { test_db.run(main, database.Migrations.steps, scene) }

fn with_token(name: Str, token: Str) -> TestClient {
  as_user(name).with_header("authorization", "Bearer {token}")
}

fn admin() -> TestClient { with_token("admin", admin_token) }

fn hire(role: Role) -> TestClient {
  body = json.object().text("name", role.name).text("role", role.name).finish()
  id = admin().post("/accounts", body).int_at("id")
  with_token("{role.name} {id}", admin().post("/accounts/{id}/token", "").text_at("token"))
}

// ## Accounts

test "only the admin hands out tokens, and a new token ends the last one" {
  with_server(() => {
    editor = hire(:editor)
    expect anonymous().post("/accounts/2/token", "").status() == 401
    expect editor.post("/accounts/2/token", "").status() == 403
    expect editor.post("/accounts", `{"name":"Mo","role":"admin"}`).status() == 403
    expect admin().post("/accounts/2/token", "").status() == 201
    expect editor.post("/accounts/2/token", "").status() == 401
  })
}

// ## Loading a race

// Amber does well in the country, and Blue in the city, which has most of the voters.
const lakeshire: Str = """
  \{"name": "Lakeshire", "parties": ["Amber", "Blue"],
   "precincts": [
     \{"code": "R1", "type": "rural", "registered": 200},
     \{"code": "R2", "type": "rural", "registered": 200},
     \{"code": "U1", "type": "urban", "registered": 1000},
     \{"code": "U2a", "type": "urban", "registered": 500},
     \{"code": "U2b", "type": "urban", "registered": 500}]}
  """

test "a researcher loads a race, and reads it back" {
  with_server(() => {
    (researcher, presenter) = (hire(:researcher), hire(:presenter))
    expect presenter.post("/races", lakeshire).status() == 403
    expect researcher.post("/races", lakeshire).int_at("id") == 1
    expect presenter.get("/races").text_at("items.0.name") == "Lakeshire"

    setup = researcher.get("/races/1/setup")
    expect setup.json_at("precincts.2") == `{"code":"U1","type":"urban","registered":1000}`
    expect researcher.get("/races/2/setup").status() == 404
  })
}

test "a setup that contradicts itself is refused, with the field at fault" {
  with_server(() => {
    researcher = hire(:researcher)
    for (right, wrong, status, field) in [
      (`["Amber", "Blue"]`, `["Amber"]`, 422, "parties"),
      (`["Amber", "Blue"]`, `["Amber", "Blue", "Amber"]`, 422, "parties[2]"),
      (`"R2", "type"`, `"R1", "type"`, 422, "precincts[1]"),
      (`"R2", "type"`, `"R/2", "type"`, 400, "precincts[1].code"),
      (`"registered": 1000`, `"registered": -1`, 400, "precincts[2].registered"),
    ] {
      reply = researcher.post("/races", lakeshire.replace(right, wrong))
      expect reply.status() == status and reply.text_at("field") == field
    }

    expect researcher.get("/races").int_at("items.size") == 0
  })
}
