fn complete(votes: List<Votes>) -> Precinct {
  Precinct { area: :unchanged("R"), kind: "rural", registered: 1000, votes, is_complete: true }
}

fn still_counting(registered: Votes, votes: List<Votes>) -> Precinct {
  Precinct { area: :unchanged("U"), kind: "urban", registered, votes, is_complete: false }
}

test "every voter who isn't counted is outstanding, until the precinct is complete" {
  precincts = [complete([60, 40]), still_counting(500, [0, 0]), still_counting(100, [10, 20])]
  expect tally(precincts, [], 2) == Tally { votes: [70, 60], outstanding: 570 }
}

test "a central count's uncounted ballots are outstanding, as far as the race has room" {
  postal = CentralCount { code: "postal", ballots: 300, votes: [10, 40], is_complete: false }
  expect tally([complete([60, 40])], [postal], 2) == Tally { votes: [70, 80], outstanding: 250 }
  expect tally([complete([60, 40])], [CentralCount { ..postal, is_complete: true }], 2).outstanding
    == 0
  expect tally([complete([500, 400])], [postal], 2).outstanding == 50
  expect tally([still_counting(1000, [0, 0])], [postal], 2).outstanding == 950
}

test "a lead that only equals the outstanding votes isn't unbeatable" {
  expect tally([complete([300, 200]), still_counting(100, [0, 0])], [], 2).unbeatable_party()
    is none
  expect tally([complete([301, 200]), still_counting(100, [0, 0])], [], 2).unbeatable_party() == 0
}

test "a lead is over the nearest rival, wherever that is in the list" {
  expect Tally { votes: [0, 90, 100], outstanding: 10 }.unbeatable_party() is none
  expect Tally { votes: [0, 100, 90], outstanding: 9 }.unbeatable_party() == 1
}

test "a tie has no winner, even when the count is over" {
  expect tally([complete([5, 5, 1])], [], 3).unbeatable_party() is none
  expect tally([complete([0, 0])], [], 2).unbeatable_party() is none
  expect tally([], [], 2).unbeatable_party() is none
}

expect share(2, 3) == 66.67
expect share(0, 0) is none
