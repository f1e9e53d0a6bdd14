// Accounts and their tokens.
import tasks
import server/scenarios { anonymous, served_routes, wait }
import ../main { with_server }
import ./newsroom {
  Person, admin, approval, count_the_city, count_the_post, hire, open_newsroom, return_form,
  signed_in, tables_changed_by,
}
import ./setups { lakeshire, redrawn_lakeshire }

with scenarios

test "only the admin hands out tokens, and a new token ends the last one" {
  with_server(() => {
    editor = hire(:editor)
    expect anonymous().post("/accounts/{editor.id}/token", "").status() == 401
    expect editor.issue_token(editor.id).status() == 403
    expect editor.post("/accounts", `{"name":"Mo","role":"admin"}`).status() == 403
    expect admin().issue_token(editor.id).status() == 201
    expect editor.issue_token(editor.id).status() == 401
    expect admin().get("/accounts").json_at("items.1") == `{"id":2,"name":"editor","role":"editor"}`
  })
}

// ## Shutting someone out

// Sends a request slowly, and has the admin replace its sender's token meanwhile. Returns the
// status of each.
fn shut_out_during(sender: Person, method: Str, path: Str, body: Str) -> List<Int> {
  tasks.map_index(2, at => {
    if at == 0 {
      return sender.client.with_slow_body(1s).call(method, path, body).status()
    }

    wait(200ms)
    admin().issue_token(sender.id).status()
  })
}

test "an editor who's been shut out can't finish putting a call on air" {
  with_server(() => {
    staff = open_newsroom()
    count_the_city(staff.clerk)
    statuses = shut_out_during(staff.editor, "POST", "/races/1/calls", approval("Blue", "count"))
    expect staff.presenter.board().json_at("call") == "null"
    expect statuses == [401, 201]
  })
}

test "no write that's under way is saved once its token has ended" {
  with_server(() => {
    staff = open_newsroom(lakeshire().with_two_central_counts())
    deputy = hire(:admin)
    count_the_city(staff.clerk)
    count_the_post(staff.clerk)

    mended = redrawn_lakeshire().with_two_central_counts().at_revision(1)
    writes: List<(Person, Str, Text, Text)> = [
      (staff.researcher, "POST", "/races", lakeshire().json()),
      (staff.researcher, "PUT", "/races/1/setup", mended.json()),
      (staff.clerk, "PUT", "/races/1/precincts/R1/return", return_form(70, 30)),
      (staff.clerk, "PUT", "/races/1/central_counts/late/return", return_form(70, 30)),
      (staff.editor, "POST", "/races/1/calls", approval("Blue", "count")),
      (staff.editor, "DELETE", "/races/1/calls/1", `{}`),
      (deputy, "POST", "/accounts", `{"name": "Mo", "role": "admin"}`),
      (deputy, "POST", "/accounts/{deputy.id}/token", `{}`),
    ]

    // A new write has to be listed here.
    expect served_routes().count(((method, _)) => method != "GET") == writes.size

    (sender, method, path, body) = writes[each(0..writes.size)]
    if method == "DELETE" { _ = staff.editor.approve("Blue", "count") }
    accounts = admin().get("/accounts").body
    changed = tables_changed_by(() => {
      expect shut_out_during(sender, method, path, body) == [401, 201]
    })

    expect changed == ["account"] and admin().get("/accounts").body == accounts

    // Only the token was at fault.
    successor = signed_in("successor", sender.id, admin().issue_token(sender.id).text_at("token"))
    expect 200 <= successor.client.call(method, path, body).status() <= 204
  })
}
