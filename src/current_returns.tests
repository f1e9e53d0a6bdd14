fn saved(code: Code, votes: List<Votes>?) -> WithReturn<PlacedPrecinct> {
  WithReturn {
    listed: PlacedPrecinct { code, kind: "rural", registered: 100, boundary_change: none },
    revision: if votes is none { 0 } else { 1 },
    votes,
    is_complete: votes is not none,
  }
}

test "a precinct with no return is counted as having no votes yet" {
  found = as_counted([saved("R1", [70, 30]), saved("R2", none)], 2)
  expect count.tally(found, [], 2) == count.Tally { votes: [70, 30], outstanding: 100 }
}

test "a query that repeats a precinct is stopped before anything is counted" {
  expect as_counted([saved("R1", [17, 30]), saved("R1", [70, 30])], 2) fails error.Error {
    status: 500,
    ..,
  }
}
