// Entering, correcting and listing the returns of precincts and central counts.
import tasks
import server/scenarios
import ../main { with_server }
import ./newsroom {
  central, count_a, expect_b_outstanding, hire, is_invalid, is_stale, needs_confirming,
  open_newsroom, precinct, stored_votes, tables_changed_by,
}
import ./setups { postshire, two_towns, twoshire }

with scenarios

// ## Corrections and retries

test "a correction replaces the return, and the log keeps both" {
  with_server(() => {
    staff = open_newsroom()
    expect staff.clerk.enter(precinct("R1"), 17, 30).int_at("revision") == 1
    expect staff.clerk.enter(precinct("R1"), 71, 30, replaces: 1).int_at("revision") == 2
    expect stored_votes() == [["R1", `{71,30}`]]

    log = staff.editor.revisions(precinct("R1"))
    expect log.json_at("items.0.votes") == `{"Amber":71,"Blue":30}`
    expect log.json_at("items.1.votes") == `{"Amber":17,"Blue":30}`
    expect log.int_at("items.0.entered_by") == staff.clerk.id
  })
}

test "a repeat changes nothing, and a late one can't undo a correction" {
  with_server(() => {
    (clerk, r1) = (open_newsroom().clerk, precinct("R1"))
    expect clerk.enter(r1, 17, 30).int_at("revision") == 1
    expect clerk.enter(r1, 17, 30).int_at("revision") == 1
    expect clerk.enter(r1, 71, 30, replaces: 1).int_at("revision") == 2
    expect is_stale(clerk.enter(r1, 17, 30))
    expect is_stale(clerk.enter(r1, 17, 30, replaces: 3))
    expect stored_votes() == [["R1", `{71,30}`]]
  })
}

test "a return is counted once, even if its reply is lost and it's sent again" {
  with_server(() => {
    staff = open_newsroom()
    _ = simulate(only: [:lost_reply], () => staff.clerk.enter(precinct("R1"), 70, 30))
    expect staff.clerk.enter(precinct("R1"), 70, 30).int_at("revision") == 1
    expect staff.presenter.board().int_at("counted.0.votes") == 70
  })
}

test "when clerks enter one precinct at once, only one of their returns is saved" {
  with_server(() => {
    clerks = [open_newsroom().clerk, hire(:clerk), hire(:clerk)]
    for replaces in 0..2 {
      // Amber's votes say which clerk sent it, and Blue's in which round.
      statuses = tasks.map_index(3, at => {
        clerks[at].enter(precinct("R1"), at, replaces, replaces, confirms: true).status()
      })

      expect statuses.sorted() == [200, 409, 409]
      expect stored_votes() == [["R1", "\{{statuses.find(200) else -1},{replaces}}"]]
    }
  })
}

// ## Refusals

test "a return that can't be right is refused" {
  with_server(() => {
    clerk = open_newsroom().clerk
    expect clerk.enter(precinct("R1"), 101, 100).status() == 422
    expect clerk.enter(precinct("R1"), -1, 100).status() == 400
    expect clerk.enter(precinct("R9"), 1, 1).status() == 404
    for (body, status) in [
      (`{"votes": {"Amber": 1}, "is_complete": true}`, 422),
      (`{"votes": {"Amber": 1, "Blue": 1, "Bleu": 1}, "is_complete": true}`, 422),
      (`{"votes": {"Amber": 1, "Blue": 1, "Blue": 2}, "is_complete": true}`, 400),
      (`{"votes": {"Amber": 1, "Blue": 1}}`, 400),
    ] {
      expect clerk.put("/races/1/precincts/R1/return", body).status() == status
    }

    expect stored_votes().is_empty()
    expect clerk.enter(precinct("R1"), 100, 100).status() == 200
  })
}

test "a refusal speaks of a precinct's voters or a central count's ballots" {
  with_server(() => {
    clerk = open_newsroom(two_towns().with_postal()).clerk
    (a, postal) = (precinct("A"), central("postal"))
    _ = clerk.enter(a, 300, 200)
    _ = clerk.enter(postal, 50, 50)
    for (place, amber, reason) in [
      (a, 1000, "votes: add up to more than the 1000 registered voters"),
      (postal, 300, "votes: add up to more than the 300 ballots"),
      (a, 1, "to correct this precinct, `replaces` must be 1"),
      (postal, 1, "to correct this central count, `replaces` must be 1"),
    ] {
      expect clerk.enter(place, amber, 1).text_at("error") == reason
    }
  })
}

test "a central count's returns have a precinct's rules, with its ballots for the register" {
  with_server(() => {
    (clerk, postal) = (open_newsroom(postshire()).clerk, central("postal"))
    expect clerk.enter(central("A"), 1, 1).status() == 404
    expect clerk.revisions(central("A")).status() == 404
    expect clerk.get("/races/2/central_counts").status() == 404
    expect clerk.enter(precinct("postal"), 1, 1).status() == 404

    expect clerk.enter(postal, 12, 47, is_complete: false).int_at("revision") == 1
    expect is_stale(clerk.enter(postal, 12, 48, is_complete: false))
    expect clerk.enter(postal, 12, 48, replaces: 1, is_complete: false).int_at("revision") == 2
    changed = tables_changed_by(() => {
      expect clerk.enter(postal, 12, 48, is_complete: false).int_at("revision") == 2
      expect is_invalid(clerk.enter(postal, 300, 301, replaces: 2), "votes")
      expect needs_confirming(clerk.enter(postal, 0, 0, replaces: 2))
    })

    expect changed.is_empty()
    expect clerk.enter(postal, 0, 0, replaces: 2, confirms: true).status() == 200
    expect clerk.enter(postal, 300, 300, replaces: 3).int_at("revision") == 4

    log = clerk.revisions(postal)
    expect List.filled_by(4, at => log.int_at("items.{at}.votes.Blue")) == [300, 0, 48, 47]
    first = clerk.get("/races/1/central_counts?limit=1")
    expect first.json_at("items")
      == `[{"code":"postal","ballots":600,"revision":4,"votes":{"Amber":300,"Blue":300},"is_complete":true}]`
    expect clerk.get("/races/1/central_counts?after={first.text_at("next")}").json_at("items")
      == `[{"code":"provisional","ballots":20,"revision":0,"votes":null,"is_complete":false}]`
  })
}

// ## Returns with no votes

test "an unfilled form can't close a precinct" {
  with_server(() => {
    staff = open_newsroom(twoshire())
    count_a(staff.clerk)

    reply = staff.clerk.enter(precinct("B"), 0, 0)
    expect_b_outstanding(staff.editor)
    expect needs_confirming(reply)
    expect staff.clerk.revisions(precinct("B")).int_at("items.size") == 0
  })
}

test "an empty correction is checked for being stale first, and is confirmed only once" {
  with_server(() => {
    (staff, b) = (open_newsroom(twoshire()), precinct("B"))
    count_a(staff.clerk)
    expect staff.clerk.enter(b, 0, 0, is_complete: false).int_at("revision") == 1
    expect needs_confirming(staff.clerk.enter(b, 0, 0, replaces: 1))

    expect is_stale(staff.clerk.enter(b, 0, 0))
    expect is_stale(staff.clerk.enter(b, 0, 0, replaces: 0, confirms: true))
    expect_b_outstanding(staff.editor)

    expect staff.clerk.enter(b, 0, 0, replaces: 1, confirms: true).int_at("revision") == 2
    desk = staff.editor.desk()
    expect desk.int_at("max_outstanding") == 0
    expect desk.json_at("lead") == `{"party":"Amber","margin":150,"is_unbeatable":true}`

    again = staff.clerk.enter(b, 0, 0)
    expect again.status() == 200 and again.int_at("revision") == 2
  })
}

test "a return needs confirming exactly if it's complete and empty, and the precinct has voters" {
  (registered, amber, blue) = each((0, 0, 0), (1, 0, 0), (1000, 0, 0), (1000, 1, 0), (1000, 0, 1))
  (is_complete, replaces) = (each(false, true), each(0, 1))
  confirms: Bool? = each(none, some(false), some(true))
  with_server(() => {
    clerk = open_newsroom(twoshire().with_voters("A", registered)).clerk
    if replaces == 1 {
      expect clerk.enter(precinct("A"), registered, 0, is_complete: not is_complete).status() == 200
    }

    is_refused = is_complete and amber + blue == 0 and registered > 0 and confirms != true
    changed = tables_changed_by(() => {
      reply = clerk.enter(precinct("A"), amber, blue, replaces, is_complete, confirms)
      expect if is_refused {
        needs_confirming(reply)
      } else {
        reply.int_at("revision") == replaces + 1
      }
    })

    expect changed.is_empty() == is_refused
  })
}

// ## Listing

test "clerks see which precincts are still to come" {
  with_server(() => {
    clerk = open_newsroom().clerk
    _ = clerk.enter(precinct("R1"), 70, 30)
    first = clerk.get("/races/1/precincts?limit=2")
    expect first.int_at("items.0.revision") == 1 and first.int_at("items.0.votes.Blue") == 30
    expect first.int_at("items.1.revision") == 0 and first.json_at("items.1.votes") == "null"
    expect clerk.get("/races/1/precincts?after={first.text_at("next")}").int_at("items.size") == 3
  })
}
