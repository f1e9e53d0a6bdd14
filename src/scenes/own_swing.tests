// Each precinct's own swing, in the list of precincts.
import json
import server/scenarios { Reply }
import ../count { Percent }
import ../main { with_server }
import ./newsroom { Newsroom, central, open_newsroom, precinct }
import ./setups { Central, Change, Setup, Votes, change, towns, votes }

with scenarios

// D had no votes last time, and E is new ground. The central count shares its code with a precinct.
fn slipshire() -> Setup {
  towns([
    ("A", 1000, votes(300, 200)),
    ("B", 1000, votes(100, 350, green: 50)),
    ("C", 1000, votes(100, 200)),
    ("D", 1000, Votes()),
    ("E", 1000, Votes()),
  ])
    .without_previous("E")
    .with_changes([change([], ["E"])])
    .with_central_counts([Central { code: "A", ballots: 300, previous_votes: votes(10, 90) }])
}

// The JSON of a swing, from the previous share, share and points of Amber, Blue and any Green.
fn swing_json(parties: [(Percent, Percent, Percent)]) -> Text {
  lines = List.filled_by(parties.size, at => {
    (previous_share, share, points) = parties[at]
    json.object()
      .text("party", ["Amber", "Blue", "Green"][at])
      .put("previous_share", previous_share)
      .put("share", share)
      .put("points", points)
      .finish()
  })

  "[{lines.join(",")}]"
}

fn swings_on(page: Reply) -> List<Text> {
  List.filled_by(page.int_at("items.size"), at => page.json_at("items.{at}.swing"))
}

// Each precinct's swing, which is the same for all who may see it.
fn own_swings(staff: Newsroom) -> List<Text> {
  page = staff.clerk.get("/races/1/precincts")
  for reader in [staff.researcher, staff.editor] {
    expect reader.get("/races/1/precincts").body == page.body
  }

  swings_on(page)
}

test "a precinct's swing follows its own return and the setup, and no other return" {
  with_server(() => {
    staff = open_newsroom(slipshire())
    clerk = staff.clerk
    expect own_swings(staff) == ["null", "null", "null", "null", "null"]
    expect staff.presenter.get("/races/1/precincts").status() == 403

    expect clerk.enter(precinct("A"), 150, 100, is_complete: false).status() == 200
    expect own_swings(staff)[0] == "null"
    expect clerk.enter(precinct("A"), 220, 330, replaces: 1).status() == 200
    expect own_swings(staff)[0] == swing_json([(60, 40, -20), (40, 60, 20), (0, 0, 0)])
    expect own_swings(staff)[0] == staff.editor.desk().json_at("swing.parties")

    expect clerk.enter(precinct("A"), 330, 220, replaces: 2).status() == 200
    a = swing_json([(60, 60, 0), (40, 40, 0), (0, 0, 0)])
    expect own_swings(staff)[0] == a

    expect clerk.enter(precinct("B"), 150, 350).status() == 200
    expect clerk.enter(precinct("C"), 400, 200).status() == 200
    b = swing_json([(20, 30, 10), (70, 70, 0), (10, 0, -10)])
    c = swing_json([(33.33, 66.67, 33.34), (66.67, 33.33, -33.34), (0, 0, 0)])
    expect own_swings(staff) == [a, b, c, "null", "null"]
    expect staff.editor.desk().json_at("swing.parties.0")
      == `{"party":"Amber","previous_share":38.46,"share":53.33,"points":14.87}`

    for code in ["D", "E"] { expect clerk.enter(precinct(code), 100, 100).status() == 200 }
    expect clerk.enter(precinct("C"), 0, 0, replaces: 1, confirms: true).status() == 200
    expect clerk.enter(central("A"), 20, 80).status() == 200
    expect own_swings(staff) == [a, b, "null", "null", "null"]
    expect not clerk.get("/races/1/central_counts").body.contains("swing")

    expect staff.researcher.mend(slipshire().with_previous("A", votes(250, 250))).status() == 204
    expect clerk.enter(precinct("B"), 150, 350, replaces: 1, is_complete: false).status() == 200
    expect own_swings(staff)
      == [swing_json([(50, 60, 10), (50, 40, -10), (0, 0, 0)]), "null", "null", "null", "null"]
  })
}

test "a precinct has its swing on the last page of a long list" {
  with_server(() => {
    staff = open_newsroom(slipshire())
    codes = List.filled_by(1001, at => "P{(at + 1).zero_pad(4)}")
    longshire = towns(codes.map(code => (code[..], 1000, votes(250, 250))))
      .with_former_parties(none)
      .with_previous("P1001", votes(200, 300))
    expect staff.researcher.load(longshire).int_at("id") == 2
    expect staff.clerk.enter(precinct("P1001", race: 2), 275, 225).status() == 200

    first = staff.clerk.get("/races/2/precincts")
    expect first.int_at("items.size") == 1000 and first.body.count(`"swing":null`) == 1000
    last = staff.clerk.get("/races/2/precincts?after={first.text_at("next")}")
    expect swings_on(last) == [swing_json([(40, 55, 15), (60, 45, -15)])]
    expect not last.body.contains(`"next"`)
  })
}

test "a code that now means other ground has no swing, even if the rest is on another page" {
  with_server(() => {
    staff = open_newsroom(slipshire())
    for code in ["A", "B", "C", "D", "E"] {
      expect staff.clerk.enter(precinct(code), 330, 220).status() == 200
    }

    // The same positions mean other changes in this race.
    e_is_new = change([], ["E"])
    other =
      slipshire().with_changes([change(["A"], ["A"]), change(["B", "C"], ["B", "C"]), e_is_new])
    expect staff.researcher.load(other).int_at("id") == 2

    unchanged = own_swings(staff)
    expect unchanged[..3].all(found => found != "null")

    // Each has the boundary changes, and the precincts that then keep their swing.
    redrawings: List<(List<Change>, Str)> = [
      // A street moved between A and B.
      ([change(["A", "B"], ["A", "B"]), e_is_new], "C"),
      // A was split.
      ([change(["A"], ["A", "E"])], "BC"),
      // A took in B, whose code went to new ground.
      ([change(["A", "B"], ["A"]), change([], ["B", "E"])], "C"),
      // A left the race or was renamed, and its code went to new ground.
      ([change(["A"], []), change([], ["A", "E"])], "BC"),
      ([change(["A"], ["E"]), change([], ["A"])], "BC"),
      // A and B swapped codes.
      ([change(["A"], ["B"]), change(["B"], ["A"]), e_is_new], "C"),
      // A change lists A, but leaves its ground as it was.
      ([e_is_new, change(["A"], ["A"])], "ABC"),
    ]

    for (changes, kept) in redrawings {
      expect staff.researcher.mend(slipshire().with_changes(changes)).status() == 204
      expected =
        List<Text>.filled_by(5, at => if kept.has("ABCDE"[at]) { unchanged[at] } else { "null" })
      expect own_swings(staff) == expected
      expect swings_on(staff.clerk.get("/races/1/precincts?limit=1")) == expected[..1]
    }
  })
}
