import ./samples { complete, counting }

test "every voter who isn't counted is outstanding, until the precinct is complete" {
  precincts = [
    complete(1, "rural", 1000, [60, 40]),
    counting(2, "urban", 500, [0, 0]),
    counting(3, "urban", 100, [10, 20]),
  ]
  expect tally(precincts, [], 2) == Tally { votes: [70, 60], outstanding: 570 }
}

test "a central count's uncounted ballots are outstanding, as far as the race has room" {
  postal = CentralCount { code: "postal", ballots: 300, votes: [10, 40], is_complete: false }
  quiet = complete(1, "rural", 1000, [60, 40])
  expect tally([quiet], [postal], 2) == Tally { votes: [70, 80], outstanding: 250 }
  expect tally([quiet], [CentralCount { ..postal, is_complete: true }], 2).outstanding == 0
  expect tally([complete(1, "rural", 1000, [500, 400])], [postal], 2).outstanding == 50
  expect tally([counting(2, "urban", 1000, [0, 0])], [postal], 2).outstanding == 950
}

test "a lead that only equals the outstanding votes isn't unbeatable" {
  rest = counting(2, "urban", 100, [0, 0])
  expect tally([complete(1, "rural", 1000, [300, 200]), rest], [], 2).unbeatable_party() is none
  expect tally([complete(1, "rural", 1000, [301, 200]), rest], [], 2).unbeatable_party() == 0
}

test "a lead is over the nearest rival, wherever that is in the list" {
  expect Tally { votes: [0, 90, 100], outstanding: 10 }.unbeatable_party() is none
  expect Tally { votes: [0, 100, 90], outstanding: 9 }.unbeatable_party() == 1
}

test "a tie has no winner, even when the count is over" {
  expect tally([complete(1, "rural", 1000, [5, 5, 1])], [], 3).unbeatable_party() is none
  expect tally([complete(1, "rural", 1000, [0, 0])], [], 2).unbeatable_party() is none
  expect tally([], [], 2).unbeatable_party() is none
}

expect share(2, 3) == 66.67
expect share(0, 0) is none
