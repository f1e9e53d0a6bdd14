// Several races on one server.
import server/scenarios { served_routes }
import ../main { with_server }
import ./newsroom { Newsroom, central, open_newsroom, precinct }
import ./setups { change, lakeshire, redrawn_lakeshire, rural_redrawing }

with scenarios

test "one race's returns aren't counted in another" {
  with_server(() => {
    staff = open_newsroom()
    expect staff.researcher.load(lakeshire()).int_at("id") == 2
    _ = staff.clerk.enter(precinct("R1"), 70, 30)
    expect staff.presenter.board(race: 1).int_at("counted.0.votes") == 70
    expect staff.presenter.board(race: 2).int_at("counted.0.votes") == 0
  })
}

// The reply of each route that reads one race, including any that's added later.
fn read_race(staff: Newsroom, race: Int) -> List<Text> {
  reads =
    served_routes().filter(((method, path)) => method == "GET" and path.starts_with("/races/"))
  reads.map(((_, path)) => {
    reader = if path.ends_with("/setup") { staff.researcher } else { staff.editor }
    reply = reader.get(path.replace(":id", "{race}").replace(":code", "U1"))
    expect reply.status() == 200
    reply.body
  })
}

test "a night in one race changes nothing in others that have the same precincts" {
  with_server(() => {
    setup = lakeshire().with_two_central_counts()
    staff = open_newsroom(setup)
    untouched = read_race(staff, 1)
    for race in [2, 3] { expect staff.researcher.load(setup).int_at("id") == race }

    for place in [precinct("U1", race: 2), precinct("U2a", race: 2), central("U1", race: 2)] {
      expect staff.clerk.enter(place, 0, 500).status() == 200
    }

    mended = redrawn_lakeshire()
      .with_two_central_counts()
      .named("Lakeside")
      .with_central_code("late", "later")
      .with_precinct_code("U2b", "U2c")
      .with_changes([rural_redrawing(), change(["U2"], ["U2a", "U2c"])])
      .with_voters("U1", 500)
    expect staff.researcher.mend(mended, race: 2).status() == 204
    call = staff.editor.approve("Blue", "count", race: 2).int_at("id")
    called = read_race(staff, 2)

    for race in [1, 3] {
      expect read_race(staff, race) == untouched

      // Nor do race 2's call, returns and register decide what can be done here.
      expect staff.editor.retract(call, race).status() == 404
      expect staff.researcher.mend(setup.with_parties(["Blue", "Amber"]), race).status() == 204
      for place in [precinct("U1", race), central("U1", race)] {
        expect staff.clerk.enter(place, 0, 900).int_at("revision") == 1
      }
    }

    expect read_race(staff, 2) == called
  })
}
