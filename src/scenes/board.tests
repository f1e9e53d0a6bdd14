// The count that presenters see. roles.tests has what they mustn't.
import server/scenarios
import ../main { with_server }
import ./newsroom { open_newsroom, precinct }

with scenarios

test "the board counts each precinct's latest return, once" {
  with_server(() => {
    staff = open_newsroom()
    expect staff.presenter.board().json_at("counted.0")
      == `{"party":"Amber","votes":0,"share":null}`

    _ = staff.clerk.enter(precinct("R1"), 17, 30)
    _ = staff.clerk.enter(precinct("R1"), 70, 30, replaces: 1)
    _ = staff.clerk.enter(precinct("U1"), 10, 20, is_complete: false)
    _ = staff.clerk.enter(precinct("U1"), 30, 70, replaces: 1, is_complete: false)
    board = staff.presenter.board()
    expect board.json_at("counted")
      == `[{"party":"Amber","votes":100,"share":50.00},{"party":"Blue","votes":100,"share":50.00}]`
    expect board.int_at("precincts") == 5 and board.int_at("precincts_complete") == 1
  })
}
