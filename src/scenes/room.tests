// A race's room is its registered voters less its counted votes. Precincts and central counts
// share it, and no return, setup or estimate may go beyond it.
import tasks
import server/scenarios
import ../main { with_server }
import ./newsroom {
  central, contradicts, figures, hire, is_invalid, nearly_fill, open_crowded_newsroom, precinct,
  tables_changed_by,
}
import ./setups { crowded_postshire, postshire }

with scenarios

test "estimates that exceed the room shrink to fit it, but the cushion doesn't" {
  with_server(() => {
    staff = open_crowded_newsroom()
    (town, postal) = ("projection.by_type.0", "projection.by_central_count.0")
    var desk = staff.editor.desk()
    expect desk.int_at("max_outstanding") == 1000
    expect desk.int_at("{town}.max_outstanding") == 1000
    expect desk.int_at("{postal}.max_outstanding") == 600
    expect figures(desk, "{town}.to_come") == (300, 300)
    expect figures(desk, "{postal}.to_come") == (80, 320)
    expect figures(desk, "projection.totals") == (850, 1150)
    expect desk.json_at("proposed_call") == `{"party":"Blue","basis":"projection"}`

    // Blue's lead now only equals the cushion of 250. It would be 350 if nothing shrank.
    _ = staff.clerk.enter(central("postal"), 25, 75, replaces: 1, is_complete: false)
    desk = staff.editor.desk()
    expect figures(desk, "projection.totals") == (875, 1125)
    expect desk.json_at("proposed_call") == "null"

    // Each figure is rounded down, here from 299.8 twice, 99.9 and 300.5.
    _ = staff.researcher.mend(crowded_postshire().with_ballots("postal", 701))
    desk = staff.editor.desk()
    expect figures(desk, "{town}.to_come") == (299, 299)
    expect figures(desk, "{postal}.to_come") == (99, 300)
  })
}

test "no return or setup gives a race more votes than voters" {
  with_server(() => {
    staff = open_crowded_newsroom()
    (researcher, clerk) = (staff.researcher, staff.clerk)

    // Another race's voters and votes have no part in it.
    expect researcher.load(postshire()).int_at("id") == 2
    for place in [precinct("A", race: 2), central("postal", race: 2)] {
      expect clerk.enter(place, 1, 1).status() == 200
    }

    nearly_fill(clerk)
    desk = staff.editor.desk()
    expect figures(desk, "counted") == (920, 1001) and desk.int_at("max_outstanding") == 79
    expect desk.json_at("lead") == `{"party":"Blue","margin":81,"is_unbeatable":true}`

    changed = tables_changed_by(() => {
      // As with a return's own register, this comes before `stale`.
      for replaces in 0..=2 {
        expect is_invalid(clerk.enter(precinct("B"), 450, 530, replaces), "votes")
        expect is_invalid(clerk.enter(central("postal"), 20, 181, replaces), "votes")
      }

      expect contradicts(researcher.mend(crowded_postshire().with_voters("B", 920)), "precincts")
    })

    expect changed.is_empty()
    expect researcher.mend(crowded_postshire().with_voters("B", 921)).status() == 204

    // The race is full, but a return can still be repeated, or corrected to make room for another.
    expect clerk.enter(precinct("A"), 450, 450).int_at("revision") == 1
    expect clerk.enter(precinct("A"), 500, 400, replaces: 1).status() == 200
    expect clerk.enter(central("postal"), 20, 100, replaces: 2).status() == 200
    expect clerk.enter(precinct("B"), 450, 451, replaces: 1).status() == 200
  })
}

test "when clerks and a researcher each take most of the room at once, only one of them does" {
  with_server(() => {
    (staff, other_clerk, first) = (open_crowded_newsroom(), hire(:clerk), each(0..3))
    nearly_fill(staff.clerk)
    smaller = crowded_postshire().with_voters("B", 950).at_revision(1)
    are_saved = tasks.map_index(each(2, 3), at => {
      turn = (first + at) % 3
      reply = match turn {
        0 => staff.clerk.enter(precinct("B"), 450, 500, replaces: 1, is_complete: false)
        1 => other_clerk.enter(central("postal"), 20, 151, replaces: 2, is_complete: false)
        else => staff.researcher.send_setup(smaller)
      }

      if reply.status() == if turn == 2 { 204 } else { 200 } { return true }
      expect if turn == 2 { contradicts(reply, "precincts") } else { is_invalid(reply, "votes") }
      false
    })

    expect are_saved.count(is_saved => is_saved) == 1
    expect staff.editor.desk().int_at("max_outstanding") == 29
  })
}
