// Approving and retracting calls.
import tasks
import server/scenarios
import ../main { with_server }
import ./newsroom { Person, count_the_city, hire, open_newsroom, precinct }
import ./setups { two_towns }

with scenarios

test "a call is on the board only from its approval until its retraction" {
  with_server(() => {
    staff = open_newsroom()
    count_the_city(staff.clerk)
    expect staff.presenter.board().json_at("call") == "null"

    id = staff.editor.approve("Blue", "count").int_at("id")
    expect staff.presenter.board().text_at("call.party") == "Blue"
    expect staff.editor.retract(id).status() == 204
    expect staff.presenter.board().json_at("call") == "null"

    expect staff.editor.approve("Blue", "projection").status() == 201
    expect staff.editor.retract(id).status() == 404
    expect staff.presenter.board().text_at("call.party") == "Blue"
    expect staff.editor.get("/races/1/calls").int_at("items.1.retracted_by") == staff.editor.id
  })
}

test "an editor can approve only what the desk proposes" {
  with_server(() => {
    staff = open_newsroom()
    _ = staff.clerk.enter(precinct("R1"), 70, 30)
    for party in ["Amber", "Blue"] {
      expect staff.editor.approve(party, "projection").text_at("code") == "not_proposed"
    }

    _ = staff.clerk.enter(precinct("U1"), 160, 340)
    expect staff.editor.approve("Green", "projection").status() == 422
    expect staff.editor.approve("Amber", "projection").text_at("code") == "not_proposed"
    expect staff.editor.approve("Blue", "count").text_at("code") == "not_proposed"
    expect staff.editor.approve("Blue", "projection").status() == 201
  })
}

test "a correction that undermines a call flags it, and leaves it to an editor" {
  with_server(() => {
    staff = open_newsroom()
    count_the_city(staff.clerk)
    _ = staff.editor.approve("Blue", "count")
    expect staff.editor.desk().json_at("call.needs_review") == "false"

    _ = staff.clerk.enter(precinct("U1"), 401, 100, replaces: 1)
    expect staff.editor.desk().json_at("call.needs_review") == "true"
    expect staff.presenter.board().text_at("call.party") == "Blue"
  })
}

// This is one of README.md's limits.
test "a late retry of an approval puts a retracted call back, unless it has the same idempotency key" {
  with_server(() => {
    staff = open_newsroom(two_towns())
    _ = staff.clerk.enter(precinct("A"), 300, 200)
    with_key = Person {
      ..staff.editor,
      client: staff.editor.client.with_header("Idempotency-Key", "k1"),
    }

    id = with_key.approve("Blue", "projection").int_at("id")
    expect staff.editor.retract(id).status() == 204

    retry = with_key.approve("Blue", "projection")
    expect retry.status() == 201 and retry.int_at("id") == id
    expect staff.presenter.board().json_at("call") == "null"

    bare_retry = staff.editor.approve("Blue", "projection")
    expect bare_retry.status() == 201 and bare_retry.int_at("id") != id
    expect staff.presenter.board().text_at("call.party") == "Blue"
  })
}

test "when editors approve at once, the race gets one call" {
  with_server(() => {
    staff = open_newsroom()
    count_the_city(staff.clerk)
    editors = [staff.editor, hire(:editor), hire(:editor)]
    statuses = tasks.map_index(3, at => editors[at].approve("Blue", "count").status())
    expect statuses.sorted() == [201, 409, 409]
  })
}
