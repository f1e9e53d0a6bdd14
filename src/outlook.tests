import random
import ./count { Votes }
import ./samples { complete, counting, earlier, two_parties }

const no_estimates = Estimates { by_kind: [], central: [] }

// The estimates that the desk shows.
fn Outlook.shown(self) -> Estimates? { @readings?.type_turnout }

// Every area was split evenly last time.
fn proposed(precincts: [Precinct]) -> Proposal? {
  assess(
    List.filled_by(4, area => earlier(area, [50, 50])),
    precincts,
    [],
    Map(),
    two_parties,
  ).proposal
}

test "nothing is projected until some ground can be compared" {
  precincts = [counting(1, "rural", 200, [60, 10])]
  expect assess([earlier(1, [50, 50])], precincts, [], Map(), two_parties).readings is none
}

test "a rural landslide isn't called while a city that could reverse it is unheard from" {
  rural = complete(0, "rural", 100, [100, 0])
  expect proposed([rural, counting(1, "urban", 100, [0, 0])]) is none
  expect proposed([rural, counting(1, "rural", 100, [0, 0])])
    == Proposal { party: 0, basis: :projection }
  expect proposed([rural, counting(1, "urban", 99, [0, 0])]) == Proposal { party: 0, basis: :count }
}

test "a type's estimate is trusted once a tenth of its voters are matched" {
  sample = complete(0, "urban", 100, [90, 10])
  expect proposed([sample, counting(1, "urban", 900, [0, 0])]) is not none
  expect proposed([sample, counting(1, "urban", 901, [0, 0])]) is none
}

test "a projected lead has to exceed a tenth of the outstanding voters" {
  rest = counting(1, "urban", 200, [0, 0])
  expect proposed([complete(0, "urban", 200, [105, 95]), rest]) is none
  expect proposed([complete(0, "urban", 200, [106, 94]), rest]) is not none
}

// Party 0 leads in the one precinct. The central count is split evenly, and has 101 ballots left.
fn proposed_with_central(lead: Votes, counted_each: Votes, previous_each: Votes) -> Proposal? {
  precincts = [complete(0, "urban", 9000, [500 + lead, 500])]
  postal = CentralCount {
    code: "postal",
    ballots: 2 * counted_each + 101,
    votes: [counted_each, counted_each],
    is_complete: false,
  }

  var previous = PreviousCentral()
  previous["postal"] = [previous_each, previous_each]
  assess([earlier(0, precincts[0].votes)], precincts, [postal], previous, two_parties).proposal
}

// In the first two, party 0 is also projected to get the odd ballot.
test "a central count's cushion is a quarter, a half or all of its ballots, rounded up" {
  (counted, previous, least_lead) = each((50, 9, 26), (0, 9, 51), (0, 0, 102))
  expect proposed_with_central(least_lead - 1, counted, previous) is none
  expect proposed_with_central(least_lead, counted, previous)?.party == 0
}

test "a finished tie is never called" {
  expect proposed([complete(0, "urban", 100, [50, 50])]) is none
}

// Few values, so that precincts often share an area and counts are often close.
type Few = Int where 0 <= it <= 3
type Small = Int where 0 <= it <= 40
data Drawn { area: Few, is_rural: Bool, votes: [Small; 3], uncounted: Small, is_complete: Bool }

fn Drawn.precinct(self) -> Precinct {
  votes = List.filled_by(3, party => Votes(@votes[party]))
  kind: Text = if @is_rural { "rural" } else { "urban" }
  Precinct {
    area: :changed(@area),
    kind,
    registered: votes.sum() + @uncounted,
    votes,
    is_complete: @is_complete,
  }
}

data DrawnCentral { votes: [Small; 3], uncounted: Small, is_complete: Bool, previous: [Few; 4] }

// It leaves out any central count whose return would be refused, for want of room.
fn assess_drawn(
  history: [(Few, [Small; 4])],
  drawn: [Drawn],
  centrally: [DrawnCentral],
) -> Outlook {
  previous =
    history.map(((area, votes)) => earlier(area, List.filled_by(4, party => Votes(votes[party]))))
  var room = drawn.sum(one => one.uncounted)
  var central_counts = List<CentralCount>(), previous_central = PreviousCentral()
  for at, one in centrally {
    (code, votes) = ("C{at}", List.filled_by(3, party => Votes(one.votes[party])))
    if votes.sum() > room { continue }
    room -= votes.sum()
    previous_central[code] = List.filled_by(4, party => Votes(one.previous[party]))
    central_counts.push(CentralCount {
      code,
      ballots: votes.sum() + one.uncounted,
      votes,
      is_complete: one.is_complete,
    })
  }

  precincts = drawn.map(one => one.precinct())
  assess(previous, precincts, central_counts, previous_central, Field { standing: 3, all: 4 })
}

test "a projection only adds votes that could still come" (
  history: List<(Few, [Small; 4])>,
  drawn: List<Drawn>,
) {
  found = assess_drawn(history, drawn, [])
  projected = projection.projected_votes(found.tally.votes, found.shown() else return)
  for party in 0..3 {
    expect projected[party] >= drawn.sum(one => one.votes[party])
  }

  most = drawn.sum(one => one.votes.sum() + if one.is_complete { 0 } else { one.uncounted })
  expect projected.sum() <= most
}

test "central counts change only a type's votes to come, and never overfill the register" (
  history: List<(Few, [Small; 4])>,
  drawn: List<Drawn>,
  centrally: List<DrawnCentral>,
) {
  (found, without) = (assess_drawn(history, drawn, centrally), assess_drawn(history, drawn, []))
  expect found.swing == without.swing

  estimates = found.shown() else no_estimates
  expect estimates.by_kind.map(kind => KindEstimate { ..kind, votes: [] })
    == (without.shown() else no_estimates).by_kind.map(kind => KindEstimate { ..kind, votes: [] })
  expect projection.projected_votes(found.tally.votes, estimates).sum()
    <= drawn.sum(one => one.precinct().registered)
}

test "a proposed party can still win, and leads the projection" (
  history: List<(Few, [Small; 4])>,
  drawn: List<Drawn>,
  centrally: List<DrawnCentral>,
) {
  found = assess_drawn(history, drawn, centrally)
  party = found.proposal?.party else return
  counted = found.tally.votes
  projected = projection.projected_votes(counted, found.shown() else no_estimates)
  for rival in 0..3 {
    if rival == party { continue }
    expect counted[party] + found.tally.outstanding > counted[rival]
    expect projected[party] > projected[rival]
  }
}

// Each area is counted as it was last time, or not at all, however its precincts are drawn now.
test "if nobody changes their vote there's no swing, whichever precincts report" (
  drawn: List<Drawn>,
) {
  previous = drawn.map(one => earlier(one.area, one.precinct().votes))
  precincts = drawn.map(one => {
    if one.is_complete { one.precinct() } else { Precinct { ..one.precinct(), votes: [0, 0, 0] } }
  })

  compared = assess(previous, precincts, [], Map(), Field { standing: 3, all: 3 }).swing else return
  for line in compared.by_party(["Amber", "Blue", "Coral"]) { expect line.points == 0 }
}

// Everyone votes as they did last time, when party 1 won by 650 to 550. Party 0's best streets are
// counted first, either as one part of a split precinct or as a partial count.
test "a party's best part of an area doesn't get it a call" {
  previous = [earlier(0, [100, 100]), earlier(1, [450, 550])]
  var precincts: List<Precinct> = [complete(0, "urban", 400, [100, 100])]
  is_split = each(true, false)
  if is_split {
    precincts.push(complete(1, "urban", 1000, [350, 150]))
    precincts.push(counting(1, "urban", 1000, [0, 0]))
  } else {
    precincts.push(counting(1, "urban", 2000, [350, 150]))
  }

  found = assess(previous, precincts, [], Map(), two_parties)
  expect found.proposal is none
  expect projection.projected_votes(found.tally.votes, found.shown() else no_estimates)
    == [550, 650]
}

// The sample hasn't swung, but party 0 is 14 points up in the other area, and will win.
test "a call doesn't rest on a partial count being reversed" {
  previous = [earlier(0, [40, 60]), earlier(1, [360, 540])]
  precincts = [complete(0, "urban", 200, [40, 60]), counting(1, "urban", 1800, [405, 345])]
  found = assess(previous, precincts, [], Map(), two_parties)
  expect found.proposal is none

  // The 150 votes to come split 0 to 150 if the area evens out, and otherwise 60 to 90.
  expect found.shown().map(all => all.by_kind[0].doubt) == 120
}

test "a partial count that goes as expected doesn't hold up a call" {
  previous = [earlier(0, [44, 56]), earlier(1, [396, 504])]
  precincts = [complete(0, "urban", 200, [44, 56]), counting(1, "urban", 1800, [330, 420])]
  expect assess(previous, precincts, [], Map(), two_parties).proposal
    == Proposal { party: 1, basis: :projection }
}

// A precinct's votes, in hundreds: those that are counted, and those that will be.
data Foreseen { area: Few, is_rural: Bool, counted: [Few; 3], to_come: [Few; 3] }
type Night = List<Foreseen> where it.size <= 12

fn Foreseen.loyal_votes(self, party: Size) -> Int { 100 * (@counted[party] + @to_come[party]) }

// For every ten loyal voters there are `switchers` more, who all vote for `favorite`.
fn Foreseen.result(self, switchers: Few, favorite: Size) -> List<Votes> {
  switched = 10 * switchers * (@counted.sum() + @to_come.sum())
  List.filled_by(
    3,
    party => Votes(@loyal_votes(party) + if party == favorite { switched } else { 0 }),
  )
}

// Half of the voters turn out.
fn Foreseen.precinct(self, final: List<Votes>) -> Precinct {
  kind: Text = if @is_rural { "rural" } else { "urban" }
  if @to_come.sum() == 0 { return complete(@area, kind, 2 * final.sum(), final) }
  counting(@area, kind, 2 * final.sum(), List.filled_by(3, party => Votes(100 * @counted[party])))
}

test "an even swing and turnout are projected rightly, in whatever order the votes are counted" (
  night: Night,
  switchers: Few,
) {
  previous = night.map(one => earlier(one.area, one.result(switchers, favorite: 0)))
  precincts = night.map(one => one.precinct(one.result(switchers, favorite: 1)))
  final = List.filled_by(3, party => night.sum(one => one.result(switchers, favorite: 1)[party]))

  found = assess(previous, precincts, [], Map(), Field { standing: 3, all: 3 })
  estimates = found.shown() else return
  for party, projected in projection.projected_votes(found.tally.votes, estimates) {
    // Each type's estimate is rounded to whole votes.
    expect (projected - final[party]).abs() <= estimates.by_kind.size
  }

  if found.proposal is some(proposal) {
    expect count.leader_by_more_than(final, 0) == proposal.party
  }
}

// The precinct votes as it usually does, `times` over, and `at_home` hundreds of voters don't vote.
fn Foreseen.repeated(self, times: Int, at_home: Int) -> Precinct {
  usual = @precinct(@result(0, favorite: 0))
  Precinct {
    ..usual,
    registered: times * usual.registered / 2 + 100 * at_home,
    votes: usual.votes.map(votes => Votes(times * votes)),
  }
}

// The nights are drawn from a seed, since generated ones lean toward few voters at home.
test "if an election repeats itself, its loser is never proposed, however turnout varies by place" (
  seed: u64,
) {
  var rng = random.new(seed)
  for _ in 0..20 {
    night = List.filled_by(2 + rng.below(5), _ => Foreseen {
      area: rng.below(4),
      is_rural: rng.below(4) == 0,
      counted: [rng.below(4), rng.below(4), rng.below(2)],
      to_come: if rng.below(2) == 0 { [0, 0, 0] } else { [rng.below(4), rng.below(4), 0] },
    })

    // Turnout may also have risen or fallen everywhere.
    (then, now) = (1 + rng.below(3), 1 + rng.below(3))
    previous = night.map(one => {
      earlier(one.area, List.filled_by(3, party => Votes(then * one.loyal_votes(party))))
    })

    precincts = night.map(one => one.repeated(now, at_home: rng.below(30)))
    found = assess(previous, precincts, [], Map(), Field { standing: 3, all: 3 })
    final = List.filled_by(3, party => night.sum(one => one.loyal_votes(party)))
    if found.proposal is some(proposal) {
      expect count.leader_by_more_than(final, 0) == proposal.party
    }
  }
}
