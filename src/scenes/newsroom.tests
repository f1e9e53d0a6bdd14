// The people who call the server in a scene, and what they expect of its replies.
import json
import server/scenarios { Reply, TestClient, as_user }
import ../access { Role }
import ../main { admin_token }
import ./setups { Setup }

// Someone with an account, and a client that sends their token.
pub data Person { id: Int, client: TestClient }

pub fn signed_in(name: Str, id: Int, token: Str) -> Person {
  Person { id, client: as_user(name).with_header("authorization", "Bearer {token}") }
}

// The first migration adds the admin's account.
pub fn admin() -> Person { signed_in("admin", 1, admin_token) }

pub fn hire(role: Role) -> Person {
  body = json.object().text("name", role.name).text("role", role.name).finish()
  id = admin().post("/accounts", body).int_at("id")
  signed_in("{role.name} {id}", id, admin().issue_token(id).text_at("token"))
}

pub fn Person.get(self, path: Str) -> Reply { @client.get(path) }
pub fn Person.post(self, path: Str, body: Str) -> Reply { @client.post(path, body) }
pub fn Person.put(self, path: Str, body: Str) -> Reply { @client.put(path, body) }

pub fn Person.issue_token(self, account_id: Int) -> Reply {
  @post("/accounts/{account_id}/token", "")
}

// ## Setups

pub fn Person.load(self, setup: Setup) -> Reply { @post("/races", setup.json()) }

// ## Refusals

pub fn is_invalid(reply: Reply, field: Str) -> Bool {
  reply.status() == 422 and reply.text_at("field") == field
}
