// The votes that have been counted, those that could still come, and whether a lead can be caught.
// Nothing here is an estimate. A party is known by its position in the race's list of parties.
import ./boundaries { AreaId }

// A number of votes or voters in one precinct or central count.
pub type Votes = Int where 0 <= it <= 10_000_000

pub data Precinct {
  area: AreaId,
  kind: Text,  // Its type, such as "rural".
  registered: Votes,
  votes: List<Votes>,  // Each party's, in the latest return. They're all 0 until there is one.
  is_complete: Bool,
} where votes.sum() <= registered

pub fn Precinct.counted(self) -> Int { @votes.sum() }

// The most votes that could still come from this precinct.
pub fn Precinct.outstanding(self) -> Int {
  claim result == left_to_count(self)

  if @is_complete { 0 } else { @registered - @counted() }
}

pub spec fn left_to_count(precinct: Precinct) -> Int {
  if precinct.is_complete { 0 } else { precinct.registered - precinct.votes.sum() }
}

// Votes that are counted away from the precincts. Their voters are on the precincts' registers.
pub data CentralCount { code: Text, ballots: Votes, votes: List<Votes>, is_complete: Bool }
  where votes.sum() <= ballots

pub fn CentralCount.counted(self) -> Int { @votes.sum() }

pub fn CentralCount.outstanding(self) -> Int {
  claim result == ballots_to_count(self)

  if @is_complete { 0 } else { @ballots - @counted() }
}

pub spec fn ballots_to_count(central: CentralCount) -> Int {
  if central.is_complete { 0 } else { central.ballots - central.votes.sum() }
}

// How many more votes the race's register could hold.
pub fn room(precincts: [Precinct], central_counts: [CentralCount]) -> Size {
  claim result == voters_left(precincts, central_counts)

  precincts.sum(precinct => precinct.registered)
    - precincts.sum(precinct => precinct.counted())
    - central_counts.sum(central => central.counted())
}

pub spec fn voters_left(precincts: [Precinct], central_counts: [CentralCount]) -> Int {
  precincts.sum(precinct => precinct.registered) - (
    precincts.sum(precinct => precinct.votes.sum())
      + central_counts.sum(central => central.votes.sum())
  )
}

pub data Tally { votes: List<Int>, outstanding: Int }

pub fn tally(precincts: [Precinct], central_counts: [CentralCount], party_count: Size) -> Tally {
  require every precinct in precincts { precinct.votes.size == party_count }
  require every central in central_counts { central.votes.size == party_count }
  claim result.votes.size == party_count
  claim every party in 0..party_count {
    result.votes[party]
      == precincts.sum(precinct => precinct.votes[party])
        + central_counts.sum(central => central.votes[party])
  }

  spec in_precincts = precincts.sum(precinct => left_to_count(precinct))
  spec centrally = central_counts.sum(central => ballots_to_count(central))
  claim result.outstanding == min(in_precincts + centrally, voters_left(precincts, central_counts))

  votes = List.filled_by(party_count, party => {
    precincts.sum(precinct => precinct.votes[party])
      + central_counts.sum(central => central.votes[party])
  })

  // A voter can be outstanding both in a precinct and in a central count, but has only one vote.
  uncounted = precincts.sum(precinct => precinct.outstanding())
    + central_counts.sum(central => central.outstanding())
  Tally { votes, outstanding: min(uncounted, room(precincts, central_counts)) }
}

pub type Percent = Decimal(2)

// Whether `percent` is right to the nearest hundredth of a point.
pub spec fn is_share(percent: Percent, votes: Int, total: Int) -> Bool {
  total > 0 and -total <= 2 * (percent.units * total - votes * 10_000) <= total
}

// Returns `votes` as a percentage of `total`, or none if there are no votes to have a share of.
pub fn share(votes: Int, total: Int) -> Percent? {
  require 0 <= votes <= total
  claim (result is none) == (total == 0)
  claim if result is some(percent) { is_share(percent, votes, total) }

  if total == 0 { return none }
  Percent.units(votes.mul_div(10_000, total, :half_even) else panic("a share is at most 100%"))
}

pub spec fn leads_by_more_than(votes: [Int], party: Int, margin: Int) -> Bool {
  0 <= party < votes.size
    and every rival in 0..votes.size { rival == party or votes[party] - votes[rival] > margin }
}

// Returns the party that's ahead of every other by more than `margin` votes.
pub fn leader_by_more_than(votes: [Int], margin: Int) -> Int? {
  require margin >= 0
  claim if result is some(party) { leads_by_more_than(votes, party, margin) }
  claim every party in 0..votes.size {
    if leads_by_more_than(votes, party, margin) { result == party }
  }

  first = try votes.find_max_by(total => total)
  for rival, total in votes {
    if rival != first and votes[first] - total <= margin { return none }
  }

  first
}

// Returns the party whose lead is unbeatable. If the outstanding votes could tie it, it isn't.
pub fn Tally.unbeatable_party(self) -> Int? {
  claim if result is some(party) { leads_by_more_than(@votes, party, @outstanding) }
  claim every party in 0..@votes.size {
    if leads_by_more_than(@votes, party, @outstanding) { result == party }
  }

  leader_by_more_than(@votes, @outstanding)
}

// Counting only adds votes, and a complete precinct has none to add.
spec fn can_become(now: Precinct, later: Precinct) -> Bool {
  later.registered == now.registered
    and later.votes.size == now.votes.size
    and (every party in 0..now.votes.size { later.votes[party] >= now.votes[party] })
    and if now.is_complete { later.votes == now.votes }
}

spec fn can_become_centrally(now: CentralCount, later: CentralCount) -> Bool {
  later.ballots == now.ballots
    and later.votes.size == now.votes.size
    and (every party in 0..now.votes.size { later.votes[party] >= now.votes[party] })
    and if now.is_complete { later.votes == now.votes }
}

// A party that's labeled unbeatable never loses or ties, however the rest of the count goes.
pub proof fn unbeatable_party_wins(
  now: [Precinct],
  later: [Precinct],
  central_now: [CentralCount],
  central_later: [CentralCount],
  party_count: Size,
  winner: Size,
  rival: Size,
) {
  require now.size == later.size, every at in 0..now.size { can_become(now[at], later[at]) }
  require every precinct in now { precinct.votes.size == party_count }
  require every precinct in later { precinct.votes.size == party_count }
  require central_now.size == central_later.size
  require every at in 0..central_now.size {
    can_become_centrally(central_now[at], central_later[at])
  }

  require every central in central_now { central.votes.size == party_count }
  require every central in central_later { central.votes.size == party_count }
  require voters_left(later, central_later) >= 0
  require winner < party_count, rival < party_count, winner != rival
  claim if tally(now, central_now, party_count).unbeatable_party() == winner {
    later.sum(precinct => precinct.votes[winner])
        + central_later.sum(central => central.votes[winner])
      > later.sum(precinct => precinct.votes[rival])
        + central_later.sum(central => central.votes[rival])
  }

  gain_is_bounded(now, later, party_count, winner)
  gain_is_bounded(now, later, party_count, rival)
  central_gain_is_bounded(central_now, central_later, party_count, winner)
  central_gain_is_bounded(central_now, central_later, party_count, rival)

  spec gain = later.sum(precinct => precinct.votes[rival])
    - now.sum(precinct => precinct.votes[rival])
    + (
      central_later.sum(central => central.votes[rival])
        - central_now.sum(central => central.votes[rival])
    )
  prove gain <= voters_left(now, central_now)
  prove gain
    <= now.sum(precinct => left_to_count(precinct))
      + central_now.sum(central => ballots_to_count(central))
}

proof fn gain_is_bounded(now: [Precinct], later: [Precinct], party_count: Size, party: Size) {
  require now.size == later.size, every at in 0..now.size { can_become(now[at], later[at]) }
  require every precinct in now { precinct.votes.size == party_count }
  require every precinct in later { precinct.votes.size == party_count }
  require party < party_count

  spec gain =
    later.sum(precinct => precinct.votes[party]) - now.sum(precinct => precinct.votes[party])
  claim 0 <= gain <= now.sum(precinct => {
    if precinct.is_complete { 0 } else { precinct.registered - precinct.votes.sum() }
  })

  claim gain
    <= later.sum(precinct => precinct.votes.sum()) - now.sum(precinct => precinct.votes.sum())
  claim later.sum(precinct => precinct.registered) == now.sum(precinct => precinct.registered)

  if now.size > 0 {
    last = now.size - 1
    gain_is_bounded(now[..last], later[..last], party_count, party)
    one_gain_is_within_all(now[last].votes, later[last].votes, party)
  }
}

proof fn central_gain_is_bounded(
  now: [CentralCount],
  later: [CentralCount],
  party_count: Size,
  party: Size,
) {
  require now.size == later.size,
    every at in 0..now.size { can_become_centrally(now[at], later[at]) }
  require every central in now { central.votes.size == party_count }
  require every central in later { central.votes.size == party_count }
  require party < party_count

  spec gain = later.sum(central => central.votes[party]) - now.sum(central => central.votes[party])
  claim 0 <= gain <= now.sum(central => ballots_to_count(central))
  claim gain <= later.sum(central => central.votes.sum()) - now.sum(central => central.votes.sum())

  if now.size > 0 {
    last = now.size - 1
    central_gain_is_bounded(now[..last], later[..last], party_count, party)
    one_gain_is_within_all(now[last].votes, later[last].votes, party)
  }
}

proof fn one_gain_is_within_all(now: [Votes], later: [Votes], party: Size) {
  require now.size == later.size, every at in 0..now.size { later[at] >= now[at] }
  claim later.sum() >= now.sum()
  claim if party < now.size { later[party] - now[party] <= later.sum() - now.sum() }

  if now.size > 0 {
    one_gain_is_within_all(now[..now.size - 1], later[..now.size - 1], party)
  }
}
