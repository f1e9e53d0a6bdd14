// Replacing a race's setup.
import json { RawJson }
import tasks
import server/scenarios
import ../main { with_server }
import ./newsroom {
  Person, contradicts, count_a, count_the_city, expect_b_outstanding, hire, is_stale, open_newsroom,
  precinct, tables_changed_by,
}
import ./setups {
  Setup, Votes, change, city_split, lakeshire, postshire, redrawn_lakeshire, rural_redrawing,
  twoshire, votes,
}

with scenarios

// A setup's JSON, with one member set to null.
fn with_null(setup: Setup, member: Str) -> Text {
  var members = json.decode<Map<Text, RawJson>>(setup.json())
  members[member] = json.decode<RawJson>("null")
  json.encode(members)
}

// ## Revisions

test "a setup's revision starts at 1, and only a change of that setup moves it" {
  with_server(() => {
    staff = open_newsroom()
    count_the_city(staff.clerk)
    call = staff.editor.approve("Blue", "count").int_at("id")
    expect staff.editor.retract(call).status() == 204

    researcher = staff.researcher
    expect researcher.setup_revision() == 1
    expect researcher.send_setup(researcher.read_setup().with_voters("U1", 999)).status() == 204
    expect researcher.load(lakeshire().at_revision(7)).int_at("id") == 2
    expect researcher.setup_revision(race: 1) == 2 and researcher.setup_revision(race: 2) == 1
  })
}

test "an old copy of a setup can't undo a corrected register" {
  with_server(() => {
    staff = open_newsroom(twoshire().with_voters("B", 100))
    mistaken = staff.researcher.read_setup()
    corrected = mistaken.with_voters("B", 1000)
    expect staff.researcher.send_setup(corrected).status() == 204
    count_a(staff.clerk)
    expect mistaken.revision == 1 and staff.researcher.setup_revision() == 2
    expect_b_outstanding(staff.editor)

    wrong_revisions: List<Int?> = [1, 3, -1, none]
    copies = wrong_revisions.map(revision => mistaken.at_revision(revision).json())
    changed = tables_changed_by(() => {
      for body in copies + [with_null(mistaken, "revision")] {
        reply = staff.researcher.put("/races/1/setup", body)
        expect_b_outstanding(staff.editor)
        expect is_stale(reply)
      }

      expect staff.researcher.send_setup(corrected).status() == 204
    })

    expect changed.is_empty()
  })
}

test "a setup is refused for being invalid, then for being stale, and then for the returns" {
  with_server(() => {
    staff = open_newsroom(twoshire().with_voters("B", 100))
    researcher = staff.researcher
    expect researcher.mend(twoshire()).status() == 204
    count_a(staff.clerk)

    // A has 350 votes.
    stale = twoshire().with_voters("A", 300).at_revision(1)
    changed = tables_changed_by(() => {
      expect researcher.send_setup(stale.with_parties(["Amber"])).status() == 422
      for with_nul in [
        stale.named("\0"),
        stale.with_party_name("Amber", "\0"),
        stale.with_type("A", "\0"),
      ] {
        expect researcher.send_setup(with_nul).status() == 400
      }

      expect is_stale(researcher.send_setup(stale))
      expect contradicts(researcher.send_setup(stale.at_revision(2)), "precincts[0].registered")
    })

    expect changed.is_empty()
  })
}

// ## What counts as a change

// Race 1 is then `redrawn_lakeshire`, at revision 2.
fn open_redrawn_race() -> Person {
  researcher = open_newsroom().researcher
  expect researcher.mend(redrawn_lakeshire()).status() == 204
  researcher
}

// Race 1 has to read back as a new race with this setup does, apart from its revision.
fn expect_saved(researcher: Person, setup: Setup, revision: Int) {
  expect researcher.load(setup).int_at("id") == 2
  expect researcher.get("/races/1/setup").body
    == researcher.read_setup(race: 2).at_revision(revision).json()
}

// Adds Gray to R1's previous result.
fn with_gray_votes(setup: Setup, gray: Int) -> Setup {
  setup.with_previous("R1", Map.of_pairs([("Gray", gray), ("Amber", 75), ("Blue", 25)]))
}

test "a setup that would read back the same changes nothing, whatever revision it names" {
  with_server(() => {
    (researcher, current) = (open_redrawn_race(), redrawn_lakeshire())
    reworded: List<Setup> = [
      Setup { ..current, precincts: current.precincts.reversed() },
      Setup { ..current, previous_results: current.previous_results.reversed() },
      current.with_previous("R1", Map.of_pairs([("Blue", 25), ("Amber", 75)])),
      with_gray_votes(current, 0),
      current.with_changes([change(["R2", "R1"], ["R1", "R2"]), city_split()]),
      current.with_changes([rural_redrawing(), change(["U2"], ["U2b", "U2a"])]),
    ]

    expect reworded.all(same => same.json() != current.json())
    changed = tables_changed_by(
      () => for same in reworded + [current] {
        expect researcher.send_setup(same).status() == 204
        for revision in -1..=3 {
          expect researcher.send_setup(same.at_revision(revision)).status() == 204
        }
      }
    )

    expect changed.is_empty()
  })
}

test "a change to any one part of a setup is saved, but only from the current revision" {
  with_server(() => {
    (researcher, current) = (open_redrawn_race(), redrawn_lakeshire())
    edited = each(
      current.named("lakeshire"),
      current.with_parties(["Blue", "Amber"]),
      current.with_party_name("Amber", "Ochre"),
      current.with_party_name("Gray", "Grey"),
      current.with_precinct_code("U2b", "U2c")
        .with_changes([rural_redrawing(), change(["U2"], ["U2a", "U2c"])]),
      current.with_previous_code("U2", "U9")
        .with_changes([rural_redrawing(), change(["U9"], ["U2a", "U2b"])]),
      current.with_type("R1", "Rural"),
      current.with_voters("U1", 999),
      with_gray_votes(current, 1),
      current.with_changes([change(["R1", "R2"], ["R1"]), change(["U2"], ["R2", "U2a", "U2b"])]),
      current.with_changes([change(["R1"], ["R1", "R2"]), change(["R2", "U2"], ["U2a", "U2b"])]),
      current.with_changes([city_split(), rural_redrawing()]),
    )

    expect is_stale(researcher.send_setup(edited.at_revision(1)))
    expect researcher.send_setup(edited.at_revision(2)).status() == 204
    expect_saved(researcher, edited, revision: 3)
  })
}

test "a setup's central counts have changed exactly if they'd read back differently" {
  with_server(() => {
    (researcher, current) = (open_newsroom(postshire()).researcher, postshire())
    with_zero = current.with_central_previous("provisional", Map.of_pairs([("Blue", 0)]))
    changed = tables_changed_by(() => {
      for same in [current.json(), with_zero.json(), researcher.get("/races/1/setup").body] {
        expect researcher.put("/races/1/setup", same).status() == 204
      }
    })

    expect changed.is_empty()

    edited = each(
      current.without_central("provisional"),
      current.with_central_code("provisional", "overseas"),
      current.with_ballots("postal", 0),
      current.with_central_previous("postal", votes(40, 361)),
      current.with_parties(["Blue", "Coral"]).with_former_parties(["Amber"]),
    )

    expect is_stale(researcher.send_setup(edited))
    expect researcher.mend(edited).status() == 204
    expect_saved(researcher, edited, revision: 2)
  })
}

// ## Retries, and requests that overlap

test "a replacement is saved once, even if its reply is lost and it's sent again" {
  with_server(() => {
    (researcher, redrawn) = (open_newsroom().researcher, redrawn_lakeshire().at_revision(1))
    _ = simulate(only: [:lost_reply], () => researcher.send_setup(redrawn))
    expect researcher.send_setup(redrawn).status() == 204
    expect researcher.setup_revision() == 2
  })
}

test "when researchers change one revision at once, only one of their setups is saved" {
  with_server(() => {
    researchers = [open_newsroom(twoshire()).researcher, hire(:researcher), hire(:researcher)]
    for revision in 1..=2 {
      original = researchers[0].read_setup()
      edits = List.filled_by(3, at => original.named("{original.name} {at}"))
      replies = tasks.map_index(3, at => researchers[at].send_setup(edits[at]))

      expect replies.count(reply => is_stale(reply)) == 2
      winner = replies.find_where(reply => reply.status() == 204) else panic("one is saved")
      expect researchers[0].get("/races/1/setup").body
        == edits[winner].at_revision(revision + 1).json()
    }
  })
}

test "a return and a smaller register that race can't both be saved" {
  with_server(() => {
    (staff, researcher_at) = (open_newsroom(), each(0, 1))
    smaller = lakeshire().with_voters("U1", 800).at_revision(1)
    statuses = tasks.map_index(2, at => {
      if at == researcher_at { return staff.researcher.send_setup(smaller).status() }
      staff.clerk.enter(precinct("U1"), 400, 500).status()
    })

    expect statuses.sorted() == [200, 409] or statuses.sorted() == [204, 422]
  })
}

test "a read during a change of boundaries shows one setup or the other, and never a mix" {
  with_server(() => {
    staff = open_newsroom()
    count_the_city(staff.clerk)
    _ = staff.clerk.enter(precinct("R1"), 70, 30)
    (reader, path) = each(
      (staff.editor, "/races/1/desk"),
      (staff.researcher, "/races/1/setup"),
      (staff.clerk, "/races/1/precincts"),
    )
    expect staff.researcher.mend(redrawn_lakeshire()).status() == 204

    // It's revision 4 when it's saved again, below.
    after = reader.get(path).body.replace(`"revision":2`, `"revision":4`)
    redrawn = redrawn_lakeshire().at_revision(3)
    expect staff.researcher.mend(lakeshire()).status() == 204
    before = reader.get(path).body
    expect before != after

    // A statement that's held up lets the other request run between it and the one before. If it's
    // held for too long, the database ends its transaction, and the reply is a 503.
    simulate(only: [:slow], () => {
      _ = tasks.map_index(2, at => {
        if at == 0 {
          expect staff.researcher.send_setup(redrawn).status() is 204 | 503
        } else {
          reply = reader.get(path)
          expect reply.status() == 503 or reply.body == before or reply.body == after
        }
      })
    })

    expect staff.researcher.send_setup(redrawn).status() == 204
    expect reader.get(path).body == after
  })
}
