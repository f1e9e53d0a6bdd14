import ./samples { complete, counting, earlier, two_parties }

fn overall(previous: [PreviousPrecinct], precincts: [Precinct]) -> Comparison? {
  compare(areas(previous, precincts), two_parties)
}

test "swing leaves out the old votes of precincts that haven't reported" {
  previous = [earlier(1, [70, 30]), earlier(2, [300, 700])]
  precincts = [complete(1, "rural", 200, [65, 35]), counting(2, "urban", 2000, [0, 0])]
  expect overall(previous, precincts)?.swing(0, "Amber")
    == PartySwing { party: "Amber", previous_share: 70, share: 65, points: -5 }
}

test "a split precinct is compared only once all of its parts are complete" {
  (previous, east) = ([earlier(1, [50, 50])], complete(1, "urban", 100, [45, 5]))
  expect overall(previous, [east, counting(1, "urban", 100, [0, 0])]) is none
  expect overall(previous, [east, counting(1, "urban", 100, [5, 45])]) is none
  expect overall(previous, [east, complete(1, "urban", 100, [5, 45])])?.swing(0, "Amber").points
    == 0
}

test "a merged precinct is compared with all of those that it replaced" {
  previous = [earlier(1, [90, 10]), earlier(1, [10, 90])]
  expect overall(previous, [complete(1, "urban", 300, [120, 80])])?.swing(0, "Amber").points == 10
}

test "ground that joined, left or cast no votes isn't compared" {
  previous = [earlier(1, [50, 50]), earlier(2, [99, 1]), earlier(4, [0, 0]), earlier(5, [1, 99])]
  precincts = [
    complete(1, "urban", 100, [40, 60]),
    complete(3, "urban", 100, [100, 0]),
    complete(4, "urban", 100, [100, 0]),
    complete(5, "urban", 100, [0, 0]),
  ]

  expect overall(previous, precincts)
    == Comparison { precincts: 1, registered: 100, votes: [40, 60], previous_votes: [50, 50] }
}

test "a new party swings up from nothing, and a former one down to it" {
  found = areas([earlier(1, [60, 0, 40])], [complete(1, "rural", 100, [50, 50])])
  compared = compare(found, Field { standing: 2, all: 3 }) else panic("it's matched")
  expect compared.by_party(["Amber", "Blue", "Green"]).map(line => line.points) == [-10, 50, -40]
}

test "an area of mixed types counts toward the overall swing alone" {
  previous = [earlier(1, [50, 50]), earlier(2, [50, 50])]
  precincts = [
    complete(1, "rural", 50, [30, 20]),
    complete(1, "urban", 50, [30, 20]),
    complete(2, "rural", 100, [50, 50]),
  ]
  by_kind = compare_by_kind(areas(previous, precincts), two_parties)
  expect by_kind.keys() == ["rural"] and by_kind["rural"].swing(0, "Amber").points == 0
  expect overall(previous, precincts)?.swing(0, "Amber").points == 5
}
