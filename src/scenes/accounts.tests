// Accounts and their tokens.
import server/scenarios { anonymous }
import ../main { with_server }
import ./newsroom { admin, hire }

with scenarios

test "only the admin hands out tokens, and a new token ends the last one" {
  with_server(() => {
    editor = hire(:editor)
    expect anonymous().post("/accounts/{editor.id}/token", "").status() == 401
    expect editor.issue_token(editor.id).status() == 403
    expect editor.post("/accounts", `{"name":"Mo","role":"admin"}`).status() == 403
    expect admin().issue_token(editor.id).status() == 201
    expect editor.issue_token(editor.id).status() == 401
    expect admin().get("/accounts").json_at("items.1") == `{"id":2,"name":"editor","role":"editor"}`
  })
}
