// The lead, the swing and the projection that editors see.
import server/scenarios
import ../main { with_server }
import ./newsroom {
  Person, central, contradicts, count_a, count_the_city, figures, likely_party, open_newsroom,
  precinct,
}
import ./setups { Central, Votes, change, postshire, towns, twoshire, votes }

with scenarios

// Amber then leads by 100 in Postshire's precincts, on a swing of 5 points.
fn count_the_town(clerk: Person) {
  for code in ["A", "B"] { expect clerk.enter(precinct(code), 275, 225).status() == 200 }
}

// What Amber and Blue are expected to gain in the first type.
fn to_come(editor: Person) -> (Int, Int) { figures(editor.desk(), "projection.by_type.0.to_come") }

// ## The lead

test "a lead is unbeatable by one vote, until a correction takes that away" {
  with_server(() => {
    staff = open_newsroom()
    expect staff.editor.desk().json_at("lead") == "null"

    count_the_city(staff.clerk)
    desk = staff.editor.desk()
    expect desk.int_at("max_outstanding") == 400
    expect desk.json_at("lead") == `{"party":"Blue","margin":401,"is_unbeatable":true}`

    _ = staff.clerk.enter(precinct("U1"), 100, 400, replaces: 1)
    expect staff.editor.desk().json_at("lead")
      == `{"party":"Blue","margin":400,"is_unbeatable":false}`
  })
}

test "a precinct that's reopened is outstanding again" {
  with_server(() => {
    staff = open_newsroom()
    count_the_city(staff.clerk)
    _ = staff.clerk.enter(precinct("U2a"), 100, 150, replaces: 1, is_complete: false)
    desk = staff.editor.desk()
    expect desk.int_at("max_outstanding") == 650 and desk.json_at("lead.is_unbeatable") == "false"
    expect desk.int_at("swing.matched_precincts") == 1
  })
}

test "a lead isn't unbeatable while central ballots could overturn it" {
  with_server(() => {
    (staff, postal) = (open_newsroom(postshire()), central("postal"))
    var board = staff.presenter.board(), desk = staff.editor.desk()
    expect desk.int_at("max_outstanding") == 2000 and desk.json_at("projection") == "null"
    expect board.int_at("precincts") == 2 and board.int_at("central_counts") == 2
    expect board.int_at("central_counts_complete") == 0

    count_the_town(staff.clerk)
    desk = staff.editor.desk()
    expect desk.json_at("lead") == `{"party":"Amber","margin":100,"is_unbeatable":false}`
    expect desk.int_at("max_outstanding") == 620

    _ = staff.clerk.enter(postal, 12, 48, is_complete: false)
    expect figures(staff.presenter.board(), "counted") == (562, 498)
    expect staff.editor.desk().int_at("max_outstanding") == 560

    _ = staff.clerk.enter(postal, 220, 341, replaces: 1)
    (board, desk) = (staff.presenter.board(), staff.editor.desk())
    expect desk.json_at("lead") == `{"party":"Blue","margin":21,"is_unbeatable":true}`
    for reply in [board, desk] {
      expect reply.int_at("central_counts") == 2 and reply.int_at("central_counts_complete") == 1
    }

    // Another 100 ballots turn up.
    larger = postshire().with_ballots("postal", 700)
    expect contradicts(staff.researcher.mend(larger), "central_counts[1].ballots")
    _ = staff.clerk.enter(postal, 220, 341, replaces: 2, is_complete: false)
    expect staff.researcher.mend(larger).status() == 204 and staff.researcher.setup_revision() == 2
    desk = staff.editor.desk()
    expect desk.int_at("max_outstanding") == 159 and desk.json_at("lead.is_unbeatable") == "false"
  })
}

// ## The swing

test "the desk's swing waits for both halves of a split precinct" {
  with_server(() => {
    staff = open_newsroom()
    _ = staff.clerk.enter(precinct("U2a"), 50, 200)
    expect staff.editor.desk().json_at("swing") == "null"

    _ = staff.clerk.enter(precinct("U2b"), 175, 75)
    desk = staff.editor.desk()
    expect desk.int_at("swing.matched_precincts") == 2
    expect desk.json_at("swing.parties.0")
      == `{"party":"Amber","previous_share":40.00,"share":45.00,"points":5.00}`
    expect desk.json_at("swing.parties.2")
      == `{"party":"Green","previous_share":10.00,"share":0.00,"points":-10.00}`
  })
}

// This is one of README.md's limits.
test "a merged area is matched even if one of its old precincts has no votes" {
  with_server(() => {
    merged = towns([("A", 2000, votes(100, 400)), ("B", 0, Votes())])
      .without_precinct("B")
      .with_precinct_code("A", "AB")
      .with_changes([change(["A", "B"], ["AB"])])
    staff = open_newsroom(merged)
    _ = staff.clerk.enter(precinct("AB"), 500, 500)
    expect staff.editor.desk().json_at("swing.parties.0.points") == "30.00"
    expect staff.editor.get("/races/1/precincts").json_at("items.0.swing") == "null"
  })
}

// ## The projection

test "the projection sees past an early rural lead" {
  with_server(() => {
    staff = open_newsroom()
    expect staff.editor.desk().json_at("projection") == "null"

    _ = staff.clerk.enter(precinct("R1"), 70, 30)
    early = staff.editor.desk()
    expect early.text_at("lead.party") == "Amber" and early.json_at("proposed_call") == "null"
    expect figures(early, "projection.totals") == (465, 735)
    expect early.json_at("projection.by_type.1.swing") == "null"

    _ = staff.clerk.enter(precinct("U1"), 160, 340)
    later = staff.editor.desk()
    expect later.json_at("projection.by_type.0.swing.parties.0.points") == "-5.00"
    expect later.json_at("projection.by_type.1.swing.parties.0.points") == "2.00"
    expect later.json_at("lead.is_unbeatable") == "false"
    expect later.json_at("proposed_call") == `{"party":"Blue","basis":"projection"}`
  })
}

test "the projection expects the postal votes to overturn the precincts' lead" {
  with_server(() => {
    staff = open_newsroom(postshire())
    (postal, other) = ("projection.by_central_count.0", "projection.by_central_count.1")
    count_the_town(staff.clerk)
    first = staff.editor.desk()
    expect first.json_at("swing.parties.0.points") == "5.00"
    expect first.text_at("{postal}.code") == "postal"
      and first.int_at("{postal}.max_outstanding") == 600
    expect first.text_at("{postal}.goes_by") == "previous"
    expect first.text_at("{other}.goes_by") == "precincts"
    expect figures(first, "{postal}.to_come") == (90, 510)
    expect figures(first, "{other}.to_come") == (11, 9)
    expect figures(first, "projection.totals") == (651, 969)
    expect first.json_at("proposed_call") == "null"

    _ = staff.clerk.enter(central("postal"), 12, 47, is_complete: false)
    expect staff.editor.desk().text_at("{postal}.goes_by") == "previous"

    _ = staff.clerk.enter(central("postal"), 12, 48, replaces: 1, is_complete: false)
    sampled = staff.editor.desk()
    expect sampled.text_at("{postal}.goes_by") == "counted"
    expect figures(sampled, "{postal}.to_come") == (108, 432)
    expect figures(sampled, "projection.totals") == (681, 939)
    expect sampled.json_at("proposed_call") == `{"party":"Blue","basis":"projection"}`
    for same in ["swing", "projection.by_type"] {
      expect sampled.json_at(same) == first.json_at(same)
    }

    expect staff.editor.approve("Blue", "projection").status() == 201

    _ = staff.clerk.enter(central("postal"), 220, 340, replaces: 2)
    close = staff.editor.desk()
    expect figures(close, "counted") == (770, 790) and close.int_at("max_outstanding") == 20
    expect close.json_at("proposed_call") == "null" and close.json_at("call.needs_review") == "true"
  })
}

test "a race with no central counts projects none" {
  with_server(() => {
    staff = open_newsroom(twoshire())
    count_a(staff.clerk)
    desk = staff.editor.desk()
    expect desk.int_at("central_counts") == 0 and desk.int_at("max_outstanding") == 1000
    expect desk.json_at("projection.by_central_count") == "[]"
  })
}

// This is one of README.md's limits.
test "a handful of previous votes is trusted" {
  with_server(() => {
    staff = open_newsroom(towns([("A", 10_000, votes(1500, 3500)), ("B", 10_000, votes(1, 0))]))
    _ = staff.clerk.enter(precinct("A"), 1500, 3500)
    expect to_come(staff.editor) == (5000, 0)
    expect likely_party(staff.editor) is none
  })
}

// ## Precincts that turn out unlike their type

test "a busy precinct's partial count isn't taken for all of its votes" {
  with_server(() => {
    staff = open_newsroom(towns([("A", 2000, votes(500, 500)), ("B", 10_000, votes(3600, 4400))]))
    _ = staff.clerk.enter(precinct("A"), 500, 500)
    _ = staff.clerk.enter(precinct("B"), 2800, 2200, is_complete: false)
    expect to_come(staff.editor) == (0, 0)
    expect likely_party(staff.editor) is none
    refusal = staff.editor.approve("Amber", "projection")
    expect refusal.status() == 409 and refusal.text_at("code") == "not_proposed"

    _ = staff.clerk.enter(precinct("B"), 4600, 3400, replaces: 1, is_complete: false)
    expect likely_party(staff.editor) == "Amber"
    expect staff.editor.approve("Amber", "projection").status() == 201
    expect staff.editor.desk().json_at("call.needs_review") == "false"

    _ = staff.clerk.enter(precinct("B"), 2800, 2200, replaces: 2, is_complete: false)
    expect staff.editor.desk().json_at("call.needs_review") == "true"
  })
}

test "a quiet precinct's favorite isn't proposed on votes that it never had" {
  with_server(() => {
    staff = open_newsroom(towns([("A", 1000, votes(300, 500)), ("B", 1000, votes(210, 90))]))
    _ = staff.clerk.enter(precinct("A"), 300, 500)
    expect to_come(staff.editor) == (560, 240)
    expect likely_party(staff.editor) is none

    // One reading now makes Amber likely, and the other Blue.
    expect staff.clerk.enter(precinct("B"), 210, 90, is_complete: false).status() == 200
    expect likely_party(staff.editor) is none
  })
}

test "a precinct's usual votes grow as its type's have" {
  with_server(() => {
    staff = open_newsroom(towns([("A", 1000, votes(150, 250)), ("B", 1000, votes(280, 120))]))
    _ = staff.clerk.enter(precinct("A"), 300, 500)
    expect to_come(staff.editor) == (560, 240)
    expect likely_party(staff.editor) == "Amber"
  })
}

// ## A former party's ground

test "a former party's votes are expected to go as the matched areas' have" {
  (previous, amber, expected) = each(
    (votes(0, 0, green: 10_000), 3001, (3002, 6998)),
    (votes(100, 400, green: 9500), 3000, (2950, 7050)),
    (votes(100, 400, green: 9500), 3400, (3730, 6270)),
  )

  with_server(() => {
    staff = open_newsroom(towns([("A", 20_000, votes(3000, 7000)), ("B", 20_000, previous)]))
    _ = staff.clerk.enter(precinct("A"), amber, 10_000 - amber)
    expect to_come(staff.editor) == expected
    expect likely_party(staff.editor) == "Blue"
  })
}

test "a former party's central votes don't all go to the party that has gained" {
  with_server(() => {
    postal = Central { code: "postal", ballots: 1000, previous_votes: votes(0, 0, green: 900) }
    ground = towns([("A", 3000, votes(500, 500)), ("B", 1000, votes(0, 0))])
    staff = open_newsroom(ground.with_central_counts([postal]))
    _ = staff.clerk.enter(precinct("A"), 600, 400)
    _ = staff.clerk.enter(precinct("B"), 100, 400)
    expect figures(staff.editor.desk(), "projection.by_central_count.0.to_come") == (640, 360)
    expect likely_party(staff.editor) is none
  })
}
