// Replacing a race's setup.
import json { RawJson }
import tasks
import server/scenarios
import ../main { with_server }
import ./newsroom {
  Person, central, contradicts, count_a, count_the_city, expect_b_outstanding, figures, hire,
  is_invalid, is_stale, likely_party, open_newsroom, precinct, tables_changed_by,
}
import ./setups {
  Central, Setup, change, city_split, lakeshire, postshire, redrawn_lakeshire, rural_redrawing,
  towns, two_towns, twoshire, votes,
}

with scenarios

// A setup's JSON, with one member set to null.
fn with_null(setup: Setup, member: Str) -> Text {
  var members = json.decode<Map<Text, RawJson>>(setup.json())
  members[member] = json.decode<RawJson>("null")
  json.encode(members)
}

// ## Revisions

test "a setup's revision starts at 1, and only a change of that setup moves it" {
  with_server(() => {
    staff = open_newsroom()
    count_the_city(staff.clerk)
    call = staff.editor.approve("Blue", "count").int_at("id")
    expect staff.editor.retract(call).status() == 204

    researcher = staff.researcher
    expect researcher.setup_revision() == 1
    expect researcher.send_setup(researcher.read_setup().with_voters("U1", 999)).status() == 204
    expect researcher.load(lakeshire().at_revision(7)).int_at("id") == 2
    expect researcher.setup_revision(race: 1) == 2 and researcher.setup_revision(race: 2) == 1
  })
}

test "an old copy of a setup can't undo a corrected register" {
  with_server(() => {
    staff = open_newsroom(twoshire().with_voters("B", 100))
    mistaken = staff.researcher.read_setup()
    corrected = mistaken.with_voters("B", 1000)
    expect staff.researcher.send_setup(corrected).status() == 204
    count_a(staff.clerk)
    expect mistaken.revision == 1 and staff.researcher.setup_revision() == 2
    expect_b_outstanding(staff.editor)

    wrong_revisions: List<Int?> = [1, 3, -1, none]
    copies = wrong_revisions.map(revision => mistaken.at_revision(revision).json())
    changed = tables_changed_by(() => {
      for body in copies + [with_null(mistaken, "revision")] {
        reply = staff.researcher.put("/races/1/setup", body)
        expect_b_outstanding(staff.editor)
        expect is_stale(reply)
      }

      expect staff.researcher.send_setup(corrected).status() == 204
    })

    expect changed.is_empty()
  })
}

test "a setup is refused for being invalid, then for being stale, and then for the returns" {
  with_server(() => {
    staff = open_newsroom(twoshire().with_voters("B", 100))
    researcher = staff.researcher
    expect researcher.mend(twoshire()).status() == 204
    count_a(staff.clerk)

    // A has 350 votes.
    stale = twoshire().with_voters("A", 300).at_revision(1)
    changed = tables_changed_by(() => {
      expect researcher.send_setup(stale.with_parties(["Amber"])).status() == 422
      for with_nul in [
        stale.named("\0"),
        stale.with_party_name("Amber", "\0"),
        stale.with_type("A", "\0"),
      ] {
        expect researcher.send_setup(with_nul).status() == 400
      }

      expect is_stale(researcher.send_setup(stale))
      expect contradicts(researcher.send_setup(stale.at_revision(2)), "precincts[0].registered")
    })

    expect changed.is_empty()
  })
}

// ## What counts as a change

// Race 1 is then `redrawn_lakeshire`, at revision 2.
fn open_redrawn_race() -> Person {
  researcher = open_newsroom().researcher
  expect researcher.mend(redrawn_lakeshire()).status() == 204
  researcher
}

// Race 1 has to read back as a new race with this setup does, apart from its revision.
fn expect_saved(researcher: Person, setup: Setup, revision: Int) {
  expect researcher.load(setup).int_at("id") == 2
  expect researcher.get("/races/1/setup").body
    == researcher.read_setup(race: 2).at_revision(revision).json()
}

// Adds Gray to R1's previous result.
fn with_gray_votes(setup: Setup, gray: Int) -> Setup {
  setup.with_previous("R1", Map.of_pairs([("Gray", gray), ("Amber", 75), ("Blue", 25)]))
}

test "a setup that would read back the same changes nothing, whatever revision it names" {
  with_server(() => {
    (researcher, current) = (open_redrawn_race(), redrawn_lakeshire())
    reworded: List<Setup> = [
      Setup { ..current, precincts: current.precincts.reversed() },
      Setup { ..current, previous_results: current.previous_results.reversed() },
      current.with_previous("R1", Map.of_pairs([("Blue", 25), ("Amber", 75)])),
      with_gray_votes(current, 0),
      current.with_changes([change(["R2", "R1"], ["R1", "R2"]), city_split()]),
      current.with_changes([rural_redrawing(), change(["U2"], ["U2b", "U2a"])]),
    ]

    expect reworded.all(same => same.json() != current.json())
    changed = tables_changed_by(
      () => for same in reworded + [current] {
        expect researcher.send_setup(same).status() == 204
        for revision in -1..=3 {
          expect researcher.send_setup(same.at_revision(revision)).status() == 204
        }
      }
    )

    expect changed.is_empty()
  })
}

test "a change to any one part of a setup is saved, but only from the current revision" {
  with_server(() => {
    (researcher, current) = (open_redrawn_race(), redrawn_lakeshire())
    edited = each(
      current.named("lakeshire"),
      current.with_parties(["Blue", "Amber"]),
      current.with_party_name("Amber", "Ochre"),
      current.with_party_name("Gray", "Grey"),
      current.with_precinct_code("U2b", "U2c")
        .with_changes([rural_redrawing(), change(["U2"], ["U2a", "U2c"])]),
      current.with_previous_code("U2", "U9")
        .with_changes([rural_redrawing(), change(["U9"], ["U2a", "U2b"])]),
      current.with_type("R1", "Rural"),
      current.with_voters("U1", 999),
      with_gray_votes(current, 1),
      current.with_changes([change(["R1", "R2"], ["R1"]), change(["U2"], ["R2", "U2a", "U2b"])]),
      current.with_changes([change(["R1"], ["R1", "R2"]), change(["R2", "U2"], ["U2a", "U2b"])]),
      current.with_changes([city_split(), rural_redrawing()]),
    )

    expect is_stale(researcher.send_setup(edited.at_revision(1)))
    expect researcher.send_setup(edited.at_revision(2)).status() == 204
    expect_saved(researcher, edited, revision: 3)
  })
}

test "a setup's central counts have changed exactly if they'd read back differently" {
  with_server(() => {
    (researcher, current) = (open_newsroom(postshire()).researcher, postshire())
    with_zero = current.with_central_previous("provisional", Map.of_pairs([("Blue", 0)]))
    changed = tables_changed_by(() => {
      for same in [current.json(), with_zero.json(), researcher.get("/races/1/setup").body] {
        expect researcher.put("/races/1/setup", same).status() == 204
      }
    })

    expect changed.is_empty()

    edited = each(
      current.without_central("provisional"),
      current.with_central_code("provisional", "overseas"),
      current.with_ballots("postal", 0),
      current.with_central_previous("postal", votes(40, 361)),
      current.with_parties(["Blue", "Coral"]).with_former_parties(["Amber"]),
    )

    expect is_stale(researcher.send_setup(edited))
    expect researcher.mend(edited).status() == 204
    expect_saved(researcher, edited, revision: 2)
  })
}

// ## During the count

test "a corrected register keeps the returns, and can end an unbeatable lead" {
  with_server(() => {
    staff = open_newsroom()
    count_the_city(staff.clerk)
    larger = lakeshire().with_voters("R1", 201).with_voters("R2", 201)
    expect staff.researcher.mend(larger).status() == 204

    desk = staff.editor.desk()
    expect desk.int_at("max_outstanding") == 402
    expect desk.json_at("lead") == `{"party":"Blue","margin":401,"is_unbeatable":false}`
  })
}

test "a boundary change that's found late takes its precincts out of the swing until all are in" {
  with_server(() => {
    staff = open_newsroom()
    _ = staff.clerk.enter(precinct("R1"), 70, 30)
    expect staff.editor.desk().int_at("swing.matched_precincts") == 1

    // R2 is now R3, which has some of R1's ground.
    redrawn = lakeshire()
      .with_precinct_code("R2", "R3")
      .with_changes([change(["R1", "R2"], ["R1", "R3"]), city_split()])
    expect staff.researcher.mend(redrawn).status() == 204
    expect staff.editor.desk().json_at("swing") == "null"
    expect staff.clerk.enter(precinct("R2"), 70, 30).status() == 404

    _ = staff.clerk.enter(precinct("R3"), 70, 30)
    expect staff.editor.desk().json_at("swing.parties.0.points") == "0.00"
  })
}

// ## Contradicting the returns

test "a setup can't contradict the returns" {
  with_server(() => {
    staff = open_newsroom()
    swapped = lakeshire().with_parties(["Blue", "Amber"])
    expect staff.researcher.mend(swapped).status() == 204
    _ = staff.clerk.enter(precinct("U1"), 400, 500)
    expect staff.presenter.board().int_at("counted.0.votes") == 500

    before = staff.researcher.get("/races/1/setup").body
    for (wrong, field) in [
      (lakeshire(), "parties"),
      (swapped.with_voters("U1", 899), "precincts[2].registered"),
      (swapped.with_precinct_code("U1", "U9").with_previous_code("U1", "U9"), "precincts.U1"),
    ] {
      expect contradicts(staff.researcher.mend(wrong), field)
    }

    expect staff.researcher.get("/races/1/setup").body == before
    expect staff.researcher.mend(swapped.with_voters("U1", 900)).status() == 204
  })
}

test "a setup can't contradict a central count's return, or add ballots to one that's complete" {
  with_server(() => {
    (staff, loaded) = (open_newsroom(postshire()), postshire())
    (researcher, postal) = (staff.researcher, central("postal"))
    expect staff.clerk.enter(postal, 220, 341).status() == 200
    changed = tables_changed_by(() => {
      for (wrong, field) in [
        (loaded.with_parties(["Amber", "Blue", "Coral"]), "parties"),
        (loaded.with_central_code("postal", "overseas"), "central_counts.postal"),
        (loaded.with_ballots("postal", 560), "central_counts[1].ballots"),
        (loaded.with_ballots("postal", 601), "central_counts[1].ballots"),
      ] {
        expect contradicts(researcher.mend(wrong), field)
      }
    })

    expect changed.is_empty()
    expect researcher.mend(loaded.with_ballots("provisional", 900)).status() == 204
    expect researcher.mend(loaded.with_ballots("postal", 561)).status() == 204
    expect contradicts(researcher.mend(loaded), "central_counts[1].ballots")

    expect staff.clerk.enter(postal, 220, 341, replaces: 1, is_complete: false).status() == 200
    expect researcher.mend(loaded).status() == 204
  })
}

test "of several contradictions, listed precincts come first, then missing ones, then central counts" {
  with_server(() => {
    staff = open_newsroom(two_towns().with_postal())
    _ = staff.clerk.enter(precinct("A"), 300, 200)
    _ = staff.clerk.enter(precinct("B"), 100, 400)
    _ = staff.clerk.enter(central("postal"), 50, 50)

    raised = two_towns().with_postal().with_ballots("postal", 301)
    b_first = Setup { ..raised, precincts: raised.precincts.reversed() }
    only_b = raised.without_precinct("A").without_previous("A")
    for (wrong, field, reason) in [
      (
        b_first.with_voters("B", 1001).with_voters("A", 499),
        "precincts[0].registered",
        "can't rise until a clerk reopens it",
      ),
      (
        only_b.with_voters("B", 499),
        "precincts[0].registered",
        "is less than the 500 votes counted there",
      ),
      (only_b, "precincts.A", "has a return, so it can't be left out"),
      (raised, "central_counts[0].ballots", "can't rise until a clerk reopens the count"),
    ] {
      reply = staff.researcher.mend(wrong)
      expect contradicts(reply, field) and reply.text_at("error") == "{field}: {reason}"
    }
  })
}

// The setup lists `provisional` first, but `postal` comes first by both its code and its return.
test "central counts are checked in the order of their returns, whether or not they're listed" {
  with_server(() => {
    staff = open_newsroom(postshire())
    for code in ["postal", "provisional"] { _ = staff.clerk.enter(central(code), 5, 5) }

    too_few = postshire().with_ballots("provisional", 9)
    for (wrong, field, reason) in [
      (
        too_few.with_ballots("postal", 9),
        "central_counts[1].ballots",
        "is less than the 10 votes counted there",
      ),
      (
        too_few.without_central("postal"),
        "central_counts.postal",
        "has a return, so it can't be left out",
      ),
    ] {
      reply = staff.researcher.mend(wrong)
      expect contradicts(reply, field) and reply.text_at("error") == "{field}: {reason}"
    }
  })
}

test "a precinct that was closed with no voters has to be reopened before it gets any" {
  with_server(() => {
    // Race 1 has the same codes, and its B does have voters.
    staff = open_newsroom(twoshire())
    count_a(staff.clerk)
    (researcher, clerk) = (staff.researcher, staff.clerk)
    expect researcher.load(twoshire().with_voters("B", 0).at_revision(2)).status() == 201
    expect researcher.setup_revision(race: 2) == 1

    b = precinct("B", race: 2)
    expect clerk.enter(b, 0, 0).int_at("revision") == 1
    expect clerk.enter(precinct("A", race: 2), 1, 0).int_at("revision") == 1

    with_b_voters = twoshire().with_voters("B", 100)
    expect contradicts(researcher.mend(with_b_voters, race: 2), "precincts[1].registered")
    expect clerk.enter(b, 0, 0).int_at("revision") == 1
    expect staff.editor.desk(race: 2).int_at("max_outstanding") == 0

    // B doesn't hold up a setup that leaves it empty.
    smaller_a = with_b_voters.with_voters("A", 400)
    expect researcher.mend(smaller_a.with_voters("B", 0), race: 2).status() == 204

    expect clerk.enter(b, 0, 0, replaces: 1, is_complete: false).int_at("revision") == 2
    expect researcher.mend(smaller_a, race: 2).status() == 204
    expect staff.editor.desk(race: 2).int_at("max_outstanding") == 100
  })
}

fn with_b_merged_into_a() -> Setup {
  two_towns().without_precinct("B").with_changes([change(["A", "B"], ["A"])])
}

test "uncounted ground can't be merged into a complete precinct until it's reopened" {
  with_server(() => {
    staff = open_newsroom(two_towns())
    expect staff.clerk.enter(precinct("A"), 300, 200).status() == 200
    expect likely_party(staff.editor) == "Blue"

    merged = with_b_merged_into_a().with_voters("A", 2000)
    changed = tables_changed_by(() => {
      for raised in [merged, two_towns().with_voters("A", 1001)] {
        expect contradicts(staff.researcher.mend(raised), "precincts[0].registered")
      }
    })

    expect changed.is_empty()
    one_voter_moved = two_towns().with_voters("A", 999).with_voters("B", 1001)
    expect staff.researcher.mend(one_voter_moved).status() == 204

    expect staff.clerk.enter(precinct("A"), 300, 200, replaces: 1, is_complete: false).status()
      == 200
    expect staff.researcher.mend(merged).status() == 204
    desk = staff.editor.desk()
    expect desk.int_at("max_outstanding") == 1500
    expect desk.json_at("swing") == "null" and desk.json_at("proposed_call") == "null"
  })
}

// This is one of README.md's limits.
test "uncounted ground can be merged into a complete precinct whose register doesn't rise" {
  with_server(() => {
    staff = open_newsroom(two_towns())
    _ = staff.clerk.enter(precinct("A"), 300, 200)
    expect staff.researcher.mend(with_b_merged_into_a()).status() == 204

    desk = staff.editor.desk()
    expect desk.int_at("max_outstanding") == 0 and desk.json_at("swing.parties.0.points") == "20.00"
    expect desk.json_at("proposed_call") == `{"party":"Amber","basis":"count"}`
  })
}

// A precinct and a central count are both called A. One has this limit, and the other has 50.
fn race_with_limit(is_central: Bool, limit: Int) -> Setup {
  (voters, ballots) = if is_central { (50, limit) } else { (limit, 50) }
  towns([("A", voters, votes(1, 1))]).with_central_counts([Central { code: "A", ballots }])
}

test "a register or a count's ballots can change by any amount, but not rise while it's complete" {
  (was, now) = each((0, 1), (1, 0), (1, 2), (1000, 999), (1000, 1001), (1000, 10_000_000))
  is_central = each(false, true)

  // Whether each revision of its return is complete.
  revisions: List<Bool> = each([], [false], [true], [true, false], [false, true])
  with_server(() => {
    staff = open_newsroom(race_with_limit(is_central, was))
    place = if is_central { central("A") } else { precinct("A") }
    for replaces, is_complete in revisions {
      expect staff.clerk.enter(place, 0, 0, replaces, is_complete, confirms: true).status() == 200
    }

    reply = staff.researcher.mend(race_with_limit(is_central, now))
    if now > was and revisions.last() == true {
      limit = if is_central { "ballots" } else { "registered" }
      expect contradicts(reply, "{place.list}[0].{limit}")
    } else {
      expect reply.status() == 204
    }
  })
}

// ## Lists that are left out

test "a setup that leaves out the central counts doesn't delete their ballots" {
  with_server(() => {
    bare = towns([("A", 1000, votes(300, 200))])
    staff = open_newsroom(bare.with_postal())
    expect staff.clerk.enter(precinct("A"), 400, 200).status() == 200

    expect is_invalid(staff.researcher.mend(bare), "central_counts")
    expect is_stale(staff.researcher.send_setup(bare.at_revision(9)))
    expect staff.editor.desk().int_at("max_outstanding") == 300

    expect staff.researcher.mend(bare.with_central_counts([])).status() == 204
    expect staff.editor.desk().json_at("lead")
      == `{"party":"Amber","margin":200,"is_unbeatable":true}`
  })
}

test "a setup that leaves out the boundary changes doesn't have other ground compared" {
  with_server(() => {
    bare = two_towns().with_previous("A", votes(250, 250))
    staff = open_newsroom(bare.with_changes([change(["A", "B"], ["A", "B"])]))
    expect staff.clerk.enter(precinct("A"), 300, 200).status() == 200

    expect is_invalid(staff.researcher.mend(bare), "boundary_changes")
    expect staff.editor.desk().json_at("swing") == "null"

    expect staff.researcher.mend(bare.with_changes([])).status() == 204
    expect staff.editor.desk().json_at("swing.parties.0.points") == "10.00"
  })
}

test "a boundary change with one empty side can't be left out either" {
  loaded = each(
    two_towns().without_precinct("B").with_changes([change(["B"], [])]),
    two_towns().without_previous("B").with_changes([change([], ["B"])]),
  )

  with_server(() => {
    researcher = open_newsroom(loaded).researcher
    expect is_invalid(researcher.mend(two_towns()), "boundary_changes")

    // Another race has none to lose.
    expect researcher.load(two_towns().without_precinct("B").without_previous("B")).int_at("id")
      == 2
    expect researcher.mend(two_towns(), race: 2).status() == 204
  })
}

// This tries each member that a setup reads back with, including any that's added later.
test "no part of a setup is lost by being left out or null" {
  with_server(() => {
    loaded = two_towns()
      .with_previous("A", votes(250, 200, green: 50))
      .with_changes([change(["A", "B"], ["A", "B"])])
      .with_two_central_counts()
    researcher = open_newsroom(loaded).researcher
    current = researcher.read_setup()
    members = json.decode<Map<Text, RawJson>>(researcher.get("/races/1/setup").body)
    changed = tables_changed_by(
      () => for name, _ in members {
        if name == "revision" { continue }
        var without = copy members
        _ = without.swap_remove(name)
        expect researcher.put("/races/1/setup", json.encode(without)).status() is 400 | 422
        expect researcher.put("/races/1/setup", with_null(current, name)).status() == 400
      }
    )

    expect changed.is_empty()
  })
}

// This is one of README.md's limits.
test "former parties that had no votes, and a central count's previous votes, are emptied if left out" {
  with_server(() => {
    staff = open_newsroom(two_towns().with_postal().with_central_previous("postal", votes(10, 90)))
    _ = staff.clerk.enter(precinct("A"), 300, 200)
    postal = "projection.by_central_count.0"
    before = staff.editor.desk()
    expect before.text_at("{postal}.goes_by") == "previous"
    expect figures(before, "{postal}.to_come") == (30, 270)

    sent =
      staff.researcher.read_setup().with_former_parties(none).with_central_previous("postal", none)
    expect staff.researcher.send_setup(sent).status() == 204
    saved = staff.researcher.get("/races/1/setup")
    expect saved.json_at("former_parties") == "[]"
    expect saved.json_at("central_counts.0.previous_votes") == `{}`

    after = staff.editor.desk()
    expect after.text_at("{postal}.goes_by") == "precincts"
    expect figures(after, "{postal}.to_come") == (180, 120)
    for desk in [before, after] { expect desk.int_at("max_outstanding") == 1300 }
  })
}

type ListForm = left_out | empty | filled

fn list_of<T: Copy>(form: ListForm, take item: T) -> List<T>? {
  match form {
    :left_out => none
    :empty => List<T>()
    :filled => List.filled(1, item)
  }
}

fn race_with_lists(changes: ListForm, counts: ListForm) -> Setup {
  towns([("A", 100, votes(1, 1))])
    .with_changes(list_of(changes, change(["A"], ["A"])))
    .with_central_counts(list_of(counts, Central { code: "postal", ballots: 9 }))
}

test "a list is needed exactly if it has entries, which is checked after `stale` and before the returns" {
  (had_changes, had_counts) = (each(ListForm.empty, :filled), each(ListForm.empty, :filled))
  (changes, counts) = (each(ListForm.all), each(ListForm.all))
  with_server(() => {
    staff = open_newsroom(race_with_lists(had_changes, had_counts))
    expect staff.clerk.enter(precinct("A"), 30, 20).status() == 200

    (researcher, sent) = (staff.researcher, race_with_lists(changes, counts))
    (fitting, too_small) = (sent.with_voters("A", 99), sent.with_voters("A", 49))
    expect is_invalid(researcher.mend(too_small.with_parties(["Amber", "Amber"])), "parties[1]")
    expect is_stale(researcher.send_setup(too_small))

    drops_changes = had_changes is :filled and changes is :left_out
    if drops_changes or (had_counts is :filled and counts is :left_out) {
      field = if drops_changes { "boundary_changes" } else { "central_counts" }
      for setup in [too_small, fitting] { expect is_invalid(researcher.mend(setup), field) }
    } else {
      expect contradicts(researcher.mend(too_small), "precincts[0].registered")
      expect researcher.mend(fitting).status() == 204
      expect researcher.send_setup(fitting).status() == 204
    }
  })
}

// ## Retries, and requests that overlap

test "a replacement is saved once, even if its reply is lost and it's sent again" {
  with_server(() => {
    (researcher, redrawn) = (open_newsroom().researcher, redrawn_lakeshire().at_revision(1))
    _ = simulate(only: [:lost_reply], () => researcher.send_setup(redrawn))
    expect researcher.send_setup(redrawn).status() == 204
    expect researcher.setup_revision() == 2
  })
}

test "when researchers change one revision at once, only one of their setups is saved" {
  with_server(() => {
    researchers = [open_newsroom(twoshire()).researcher, hire(:researcher), hire(:researcher)]
    for revision in 1..=2 {
      original = researchers[0].read_setup()
      edits = List.filled_by(3, at => original.named("{original.name} {at}"))
      replies = tasks.map_index(3, at => researchers[at].send_setup(edits[at]))

      expect replies.count(reply => is_stale(reply)) == 2
      winner = replies.find_where(reply => reply.status() == 204) else panic("one is saved")
      expect researchers[0].get("/races/1/setup").body
        == edits[winner].at_revision(revision + 1).json()
    }
  })
}

test "a return and a smaller register that race can't both be saved" {
  with_server(() => {
    (staff, researcher_at) = (open_newsroom(), each(0, 1))
    smaller = lakeshire().with_voters("U1", 800).at_revision(1)
    statuses = tasks.map_index(2, at => {
      if at == researcher_at { return staff.researcher.send_setup(smaller).status() }
      staff.clerk.enter(precinct("U1"), 400, 500).status()
    })

    expect statuses.sorted() == [200, 409] or statuses.sorted() == [204, 422]
  })
}

test "a read during a change of boundaries shows one setup or the other, and never a mix" {
  with_server(() => {
    staff = open_newsroom()
    count_the_city(staff.clerk)
    _ = staff.clerk.enter(precinct("R1"), 70, 30)
    (reader, path) = each(
      (staff.editor, "/races/1/desk"),
      (staff.researcher, "/races/1/setup"),
      (staff.clerk, "/races/1/precincts"),
    )
    expect staff.researcher.mend(redrawn_lakeshire()).status() == 204

    // It's revision 4 when it's saved again, below.
    after = reader.get(path).body.replace(`"revision":2`, `"revision":4`)
    redrawn = redrawn_lakeshire().at_revision(3)
    expect staff.researcher.mend(lakeshire()).status() == 204
    before = reader.get(path).body
    expect before != after

    // A statement that's held up lets the other request run between it and the one before. If it's
    // held for too long, the database ends its transaction, and the reply is a 503.
    simulate(only: [:slow], () => {
      _ = tasks.map_index(2, at => {
        if at == 0 {
          expect staff.researcher.send_setup(redrawn).status() is 204 | 503
        } else {
          reply = reader.get(path)
          expect reply.status() == 503 or reply.body == before or reply.body == after
        }
      })
    })

    expect staff.researcher.send_setup(redrawn).status() == 204
    expect reader.get(path).body == after
  })
}
