import ./samples { complete, counting, earlier, two_parties }
import ./swing { PreviousPrecinct }

// Each type's estimate, in the order of their names.
fn gains(
  previous: [PreviousPrecinct],
  precincts: [Precinct],
  field: Field = two_parties,
  reading: Reading = :type_turnout,
) -> List<List<Int>> {
  areas = swing.areas(previous, precincts)
  overall = swing.compare(areas, field) else panic("some area is matched")
  estimate(areas, overall, field, reading).map(kind => kind.votes)
}

test "each type moves by its own swing, and turns out at its own rate" {
  previous = [
    earlier(1, [70, 30]),
    earlier(2, [60, 40]),
    earlier(3, [30, 70]),
    earlier(4, [40, 60]),
  ]
  precincts = [
    complete(1, "rural", 125, [80, 20]),  // Up 10 points, on a turnout of 80%.
    counting(2, "rural", 250, [0, 0]),
    complete(3, "urban", 200, [25, 75]),  // Down 5 points, on a turnout of 50%.
    counting(4, "urban", 2000, [0, 0]),
  ]

  expect gains(previous, precincts) == [[140, 60], [350, 650]]
}

test "a type with nothing matched borrows the overall swing, but starts from its own old result" {
  previous = [earlier(1, [70, 30]), earlier(2, [300, 700])]
  precincts = [complete(1, "rural", 200, [75, 25]), counting(2, "urban", 2000, [0, 0])]
  expect gains(previous, precincts) == [[0, 0], [350, 650]]
}

test "only the rest of a partial count is estimated" {
  (previous, sample) =
    ([earlier(1, [50, 50]), earlier(2, [50, 50])], complete(1, "urban", 200, [50, 50]))
  expect gains(previous, [sample, counting(2, "urban", 200, [60, 0])]) == [[0, 40]]
  expect gains(previous, [sample, counting(2, "urban", 200, [60, 60])]) == [[0, 0]]
}

test "the counted part of a mixed area is measured by its own type's swing" {
  previous = List.filled_by(3, area => earlier(area, [50, 50]))
  precincts = [
    complete(0, "rural", 100, [70, 30]),  // Up 20 points.
    complete(1, "urban", 100, [50, 50]),
    complete(2, "rural", 100, [75, 25]),  // That's 5 votes more than the rural swing explains.
    counting(2, "urban", 100, [0, 0]),
  ]

  expect gains(previous, precincts) == [[0, 0], [45, 55]]
}

test "the last voter of a huge area is still given to a party" {
  thirds: List<count.Votes> = [3_000_000, 3_000_000, 3_000_000]
  precincts = [complete(1, "urban", 9_000_000, thirds), counting(2, "urban", 9_000_001, thirds)]
  found = gains([earlier(1, thirds), earlier(2, thirds)], precincts, Field { standing: 3, all: 3 })
  expect found[0].sum() == 1
}

test "new ground is expected to vote as its type has" {
  counted = each(0, 30)
  precincts = [
    complete(1, "urban", 100, [80, 20]),
    counting(2, "urban", 50 + counted, [0, counted]),
  ]
  expect gains([earlier(1, [50, 50])], precincts) == [[40, 10]]
}

test "a swing can't take a party below nothing" {
  precincts = [complete(1, "urban", 100, [20, 80]), counting(2, "urban", 100, [0, 0])]
  expect gains([earlier(1, [50, 50]), earlier(2, [10, 90])], precincts) == [[0, 100]]
}

test "a former party's votes go to those that are standing" {
  field = Field { standing: 2, all: 3 }
  precincts = [complete(1, "urban", 100, [75, 25]), counting(2, "urban", 100, [0, 0])]
  expect gains([earlier(1, [75, 25, 0]), earlier(2, [10, 40, 50])], precincts, field) == [[48, 52]]
  expect gains([earlier(1, [75, 25, 0]), earlier(2, [0, 0, 100])], precincts, field) == [[75, 25]]
}

test "a former party's gap is split as the area's own type has voted, and an excess is scaled down" {
  previous = [
    earlier(1, [80, 20, 0]),
    earlier(2, [0, 50, 50]),
    earlier(3, [10, 40, 50]),
    earlier(4, [80, 20, 0]),
  ]
  precincts = [
    complete(1, "rural", 100, [80, 20]),
    counting(2, "rural", 100, [0, 0]),
    complete(3, "urban", 100, [20, 80]),
    counting(4, "urban", 100, [0, 0]),  // The swing takes it to 90% and 60%.
  ]

  expect gains(previous, precincts, Field { standing: 2, all: 3 }) == [[40, 60], [60, 40]]
}

test "on the second reading, a partial count evens out over the area's usual votes" {
  previous = [earlier(1, [500, 500]), earlier(2, [3600, 4400])]
  sample = complete(1, "town", 2000, [500, 500])
  for (rest, expected) in [
    (counting(2, "town", 10_000, [2800, 2200]), [800, 2200]),
    (counting(2, "town", 10_000, [4600, 3500]), [0, 0]),
    (counting(2, "town", 1000, [0, 0]), [450, 550]),
  ] {
    expect gains(previous, [sample, rest], reading: :usual_votes) == [copy expected[..]]
  }
}

test "an area's usual votes grow as its type's have, or as all have if it's mixed or unsampled" {
  previous = List.filled_by(3, area => earlier(area, [50, 50]))
  samples: List<Precinct> = [complete(0, "a", 1000, [50, 50]), complete(1, "b", 1000, [150, 150])]
  cases: List<(List<Precinct>, List<Int>)> = [
    ([counting(2, "a", 500, [0, 0])], [100, 0]),
    ([counting(2, "b", 500, [0, 0])], [0, 300]),
    ([counting(2, "c", 500, [0, 0])], [0, 0, 200]),
    // These share 160 votes by their 100 and 300 outstanding voters.
    (
      [
        complete(2, "a", 900, [10, 10]),
        counting(2, "a", 120, [10, 10]),
        counting(2, "b", 300, [0, 0]),
      ],
      [40, 120],
    ),
  ]

  for (area, totals) in cases {
    found = gains(previous, samples + area, reading: :usual_votes)
    expect found.map(kind => kind.sum()) == totals
  }
}

test "usual votes include a former party's, and ground with none turns out as its type has" {
  field = Field { standing: 2, all: 3 }
  precincts = [complete(1, "town", 200, [50, 50]), counting(2, "town", 1000, [0, 0])]
  for (green, half) in [(200, 100), (0, 250)] {
    previous = [earlier(1, [25, 25, 50]), earlier(2, [0, 0, Votes(green)])]
    expect gains(previous, precincts, field, :usual_votes) == [[half, half]]
  }
}

test "usual votes that grow beyond any number still fit the area's voters" {
  previous = List.filled(1000, earlier(2, [10_000_000, 10_000_000])) + [earlier(1, [1, 1])]
  sample = List.filled(100, complete(1, "town", 10_000_000, [5_000_000, 5_000_000]))
  precincts = sample + [counting(2, "town", 100, [0, 0])]
  expect gains(previous, precincts, reading: :usual_votes) == [[50, 50]]
}

// The first party has 60% of the matched areas' votes, and is up 10 points. A third no longer
// stands.
fn rest_of(
  ballots: Votes,
  votes: List<Votes>,
  previous_votes: List<Votes>,
  is_complete: Bool = false,
) -> (GoesBy, List<Int>) {
  overall = Comparison {
    precincts: 1,
    registered: 200,
    votes: [60, 40],
    previous_votes: [50, 50, 0],
  }

  var previous = PreviousCentral()
  previous["postal"] = previous_votes
  found = estimate_central(
    CentralCount { code: "postal", ballots, votes, is_complete },
    previous,
    overall,
  )
  (found.goes_by, found.votes)
}

test "a central count goes by its own votes once it has a tenth of its ballots" {
  expect rest_of(100, [1, 9], [30, 70, 0]) == (:counted, [9, 81])
  expect rest_of(101, [1, 9], [30, 70, 0]) == (:previous, [36, 55])
  expect rest_of(101, [1, 9], [0, 0, 0]) == (:precincts, [55, 36])
}

test "a central count that's complete or has no ballots has nothing to come" {
  expect rest_of(100, [1, 9], [0, 0, 0], is_complete: true) == (:counted, [0, 0])
  expect rest_of(0, [0, 0], [30, 70, 0]) == (:previous, [0, 0])
  expect rest_of(0, [0, 0], [0, 0, 0]) == (:precincts, [0, 0])
}

test "a central count's previous votes move as an area's do" {
  expect rest_of(100, [0, 0], [95, 5, 0]) == (:previous, [100, 0])
  expect rest_of(100, [0, 0], [10, 40, 50]) == (:previous, [50, 50])
  expect rest_of(100, [0, 0], [0, 0, 7]) == (:previous, [64, 36])
}

type SampleVotes = Int where 0 <= it <= 3333
type OldVotes = Int where 0 <= it <= 10_000

// Returns the 10,000 votes to come in an area, and those in a central count with the same past.
fn after_sample(before: List<Votes>, now: List<Votes>, past: List<Votes>) -> List<Int> {
  field = Field { standing: 3, all: 4 }
  precincts = [complete(1, "town", 10_000, now), counting(2, "town", 10_000, [0, 0, 0])]
  areas = swing.areas([earlier(1, before), earlier(2, past)], precincts)
  overall = swing.compare(areas, field) else panic("the sample is matched")
  by_kind = estimate(areas, overall, field, :type_turnout)

  var previous = PreviousCentral()
  previous["postal"] = past
  postal = CentralCount { code: "postal", ballots: 10_000, votes: [0, 0, 0], is_complete: false }
  by_kind[0].votes + estimate_central(postal, previous, overall).votes
}

// That's one vote by the swing, one by the gap that's shared out, and one by rounding.
test "one voter in 10,000 who changes sides moves at most 3 of 10,000 projected votes" (
  sample: [SampleVotes; 2],
  sample_before: [SampleVotes; 4],
  past: [OldVotes; 4],
) {
  now: List<Votes> = [sample[0], sample[1], 10_000 - sample.sum()]
  switched: List<Votes> = [now[0] + 1, now[1], now[2] - 1]
  before = each(now + [0], List.filled_by(4, party => Votes(sample_before[party] + 1)))
  past_votes = List.filled_by(4, party => Votes(past[party]))

  moved = after_sample(before, switched, past_votes)
  for at, votes in after_sample(before, now, past_votes) { expect (moved[at] - votes).abs() <= 3 }
}
