// Estimates the uncounted vote, one type of precinct at a time. Each area is expected to end up
// voting as it did last time, moved by the swing of its precincts' types. How many votes it has
// depends on the `Reading`.
part projection_central, projection_proofs

import json { Json }
import ./count { CentralCount, Precinct, Votes, ballots_to_count, left_to_count }
import ./swing { Area, Comparison, Field }

// Shares are kept in millionths, so that every copy of the server gives the same figures.
const whole = 1_000_000

// Nothing can settle a precinct's turnout, so it's read in two ways. The desk shows the first, in
// which each precinct turns out as its type has so far. In the second, an area has the votes that
// it had last time, which rise or fall as its type's have.
pub type Reading = type_turnout | usual_votes

pub data KindEstimate {
  kind: Text,
  registered: Int,
  outstanding: Int,      // The most votes that could still come.
  matched: Comparison?,  // If it's none, the estimate goes by the swing of all types together.
  votes: List<Int>,      // How many each party is expected to gain.

  // A partly counted area that isn't going as expected may have counted one party's best streets
  // first, as `votes` assumes, or it may have swung differently. This is how far apart the two
  // outcomes are, in votes, added up over the parties.
  doubt: Size,
}

// Whether the estimates have all that's outstanding in these precincts, once, each under its type.
pub spec fn are_estimates_for(estimates: [KindEstimate], precincts: [Precinct]) -> Bool {
  estimates.sum(found => found.outstanding) == precincts.sum(precinct => left_to_count(precinct))
    and (every found in estimates { is_estimate_for(found, precincts) })
    and every kind: Text { estimates.count(found => found.kind == kind) <= 1 }
}

// Whether it has its own type's totals, and expects only votes that could still come.
pub spec fn is_estimate_for(found: KindEstimate, precincts: [Precinct]) -> Bool {
  own = precincts.filter(precinct => precinct.kind == found.kind)
  found.registered == own.sum(precinct => precinct.registered)
    and found.outstanding == own.sum(precinct => left_to_count(precinct))
    and is_within_outstanding(found)
}

pub spec fn is_within_outstanding(found: KindEstimate) -> Bool {
  (every gain in found.votes { gain >= 0 }) and found.votes.sum() <= found.outstanding
}

// Returns an estimate for each type, by name. `overall` is the comparison of all the matched areas.
pub fn estimate(
  areas: [Area],
  overall: Comparison,
  field: Field,
  reading: Reading,
) -> List<KindEstimate> {
  spec precincts = areas.flat_map(area => area.precincts)
  claim are_estimates_for(result, precincts)
  claim every found in result {
    swing.adds_up(found.matched, swing.compared_areas(areas, found.kind), field)
  }

  var by_kind = swing.compare_by_kind(areas, field)
  var estimates = List<KindEstimate>()
  all = members_of(areas, by_kind, overall, field, reading)
  groups = all.group_by(member => member.precinct.kind)
  for kind, members in groups {
    invariant every later: Text {
      if _rest.has(later) {
        swing.adds_up(by_kind.get(later), swing.compared_areas(areas, later), field)
      }
    }

    invariant every found in estimates {
      swing.adds_up(found.matched, swing.compared_areas(areas, found.kind), field)
    }

    invariant every listed: Text {
      estimates.count(found => found.kind == listed) <= if _rest.has(listed) { 0 } else { 1 }
    }

    invariant every found in estimates { is_estimate_for(found, precincts) }
    invariant estimates.sum(found => found.outstanding)
      == groups.entry_list()[..estimates.size]
        .sum(entry => entry.value.sum(member => left_to_count(member.precinct)))

    matched = by_kind.swap_remove(kind)
    proof members_of_kind(all, kind)
    estimates.push(estimate_kind(kind, members, matched, overall))
  }

  proof sum_by_groups(
    all,
    member => member.precinct.kind,
    groups,
    member => left_to_count(member.precinct),
  )
  prove estimates.size == groups.size
  prove estimates.sum(found => found.outstanding)
    == all.sum(member => left_to_count(member.precinct))
  prove all.sum(member => left_to_count(member.precinct))
    == all.map(member => member.precinct).sum(precinct => left_to_count(precinct))
  prove are_estimates_for(estimates, precincts)
  estimates.sorted_by(each_kind => each_kind.kind)
}

fn estimate_kind(
  kind: Text,
  members: [Member],
  matched: Comparison?,
  overall: Comparison,
) -> KindEstimate {
  claim result.kind == kind and result.matched == matched
  claim is_within_outstanding(result)
  claim result.registered == members.sum(member => member.precinct.registered)
  claim result.outstanding == members.sum(member => left_to_count(member.precinct))

  sample = matched else overall
  votes = estimate_votes(members, sample, applies_offsets: true)
  otherwise = estimate_votes(members, sample, applies_offsets: false)
  doubt = List.filled_by(votes.size, party => (votes[party] - otherwise[party]).abs()).sum()
  KindEstimate {
    kind,
    registered: members.sum(member => member.precinct.registered),
    outstanding: members.sum(member => member.precinct.outstanding()),
    matched,
    votes,
    doubt,
  }
}

proof fn members_of_kind(all: [Member], kind: Text) {
  spec members = all.filter(member => member.precinct.kind == kind)
  spec own = all.map(member => member.precinct).filter(precinct => precinct.kind == kind)
  claim members.sum(member => member.precinct.registered)
    == own.sum(precinct => precinct.registered)
  claim members.sum(member => left_to_count(member.precinct))
    == own.sum(precinct => left_to_count(precinct))
}

pub data Estimates { by_kind: List<KindEstimate>, central: List<CentralEstimate> }

pub spec fn total_to_come(estimates: Estimates) -> Int {
  estimates.by_kind.sum(found => found.votes.sum())
    + estimates.central.sum(found => found.votes.sum())
}

pub spec fn are_within_outstanding(estimates: Estimates) -> Bool {
  (every found in estimates.by_kind { is_within_outstanding(found) })
    and every found in estimates.central { is_within_ballots(found) }
}

// Whether each type and each central count has its own estimate.
pub spec fn are_all_estimates_for(
  found: Estimates,
  precincts: [Precinct],
  central_counts: [CentralCount],
  previous: PreviousCentral,
) -> Bool {
  are_estimates_for(found.by_kind, precincts)
    and found.central.size == central_counts.size
    and every at, central in central_counts {
      is_central_estimate_for(found.central[at], central, previous)
    }
}

// Adds the central counts' estimates to the types', and fits them all in the race's room.
pub fn with_central(
  by_kind: List<KindEstimate>,
  overall: Comparison,
  precincts: [Precinct],
  central_counts: [CentralCount],
  previous: PreviousCentral,
) -> Estimates {
  proved require are_estimates_for(by_kind, precincts)
  claim are_all_estimates_for(result, precincts, central_counts, previous)
  claim are_within_outstanding(result), differ_only_in_votes(result.by_kind, by_kind)
  claim total_to_come(result) <= count.voters_left(precincts, central_counts)
  claim total_to_come(result)
    <= precincts.sum(precinct => left_to_count(precinct))
      + central_counts.sum(one => ballots_to_count(one))

  central = central_counts.map(one => estimate_central(one, previous, overall))
  fitted = Estimates { by_kind, central }.within(count.room(precincts, central_counts))
  proof kinds_are_kept(fitted.by_kind, by_kind)
  proof central_total_is_bounded(fitted.central, central_counts, previous)
  fitted
}

pub spec fn differ_only_in_votes(after: [KindEstimate], before: [KindEstimate]) -> Bool {
  after.size == before.size
    and every at, found in after { found == KindEstimate { ..before[at], votes: found.votes } }
}

// README.md's rule for one estimate's figures, if all of the estimates come to `total`.
spec fn is_fitted(after: [Int], before: [Int], room: Int, total: Int) -> Bool {
  if 0 <= room < total { after == before.map(gain => gain * room / total) } else { after == before }
}

// A voter may be expected both in a precinct and in a central count. So if the estimates come to
// more than the race's room, they all shrink in proportion.
fn Estimates.within(self, room: Size) -> Estimates {
  proved require are_within_outstanding(self)
  claim total_to_come(result) <= room, are_within_outstanding(result)
  claim differ_only_in_votes(result.by_kind, @by_kind) and every at, found in result.by_kind {
    is_fitted(found.votes, @by_kind[at].votes, room, total_to_come(self))
  }

  claim result.central.size == @central.size and every at, found in result.central {
    found == CentralEstimate { ..@central[at], votes: found.votes }
      and is_fitted(found.votes, @central[at].votes, room, total_to_come(self))
  }

  total = @by_kind.sum(found => found.votes.sum()) + @central.sum(found => found.votes.sum())
  if total <= room { return self }

  by_kind = @by_kind.map(found => KindEstimate { ..found, votes: shrink(found.votes, room, total) })
  central =
    @central.map(found => CentralEstimate { ..found, votes: shrink(found.votes, room, total) })
  proof sum_shrinks(by_kind, @by_kind, found => found.votes.sum(), room, total)
  proof sum_shrinks(central, @central, found => found.votes.sum(), room, total)
  Estimates { by_kind, central }
}

fn shrink(votes: [Int], room: Int, total: Int) -> List<Int> {
  proved require 0 <= room < total, every gain in votes { gain >= 0 }
  claim is_fitted(result, votes, room, total), every gain in result { gain >= 0 }
  claim result.sum() * total <= votes.sum() * room, result.sum() <= votes.sum()

  shrunk = votes.map(gain => gain.mul_div(room, total, :floor) else panic("it only gets smaller"))
  proof sum_shrinks(shrunk, votes, gain => gain, room, total)
  shrunk
}

// The counted votes and the estimates together.
pub fn projected_votes(counted: [Int], estimates: Estimates) -> List<Int> {
  claim result.size == counted.size and every party in 0..counted.size {
    result[party]
      == counted[party]
        + estimates.by_kind.sum(found => found.votes.get(party) else 0)
        + estimates.central.sum(found => found.votes.get(party) else 0)
  }

  List.filled_by(counted.size, party => {
    counted[party]
      + estimates.by_kind.sum(found => found.votes[party])
      + estimates.central.sum(found => found.votes[party])
  })
}

// A precinct, and how many more votes it's expected to have. It comes with the standing parties'
// shares of its area last time, and the area's `offset_for_count`. New ground has neither.
type Member { precinct: Precinct, to_come: Int, previous_shares: List<Int>?, offset: List<Int>? }
  claim 0 <= @to_come <= left_to_count(@precinct)

fn members_of(
  areas: [Area],
  by_kind: Map<Text, Comparison>,
  overall: Comparison,
  field: Field,
  reading: Reading,
) -> List<Member> {
  claim identical(result.map(member => member.precinct), areas.flat_map(area => area.precincts))

  areas.flat_map(area => {
    previous_votes = List.filled_by(field.all, party => area.previous_votes(party))
    previous_shares = shares(previous_votes).map(all => copy all[..field.standing])
    to_come = votes_to_come(reading, area, previous_votes.sum(), by_kind, overall)
    offset = offset_for_count(area.precincts, to_come.sum(), previous_shares, by_kind, overall)
    List.filled_by(area.precincts.size, at => {
      Member { precinct: area.precincts[at], to_come: to_come[at], previous_shares, offset }
    })
  })
}

// How many more votes each of an area's precincts is expected to have. This is all that differs
// between the readings. An area that had no votes last time has no usual ones, so it goes by its
// types' turnout on both.
fn votes_to_come(
  reading: Reading,
  area: Area,
  previous_total: Int,
  by_kind: Map<Text, Comparison>,
  overall: Comparison,
) -> List<Int> {
  claim result.size == area.precincts.size
  claim every at, precinct in area.precincts { 0 <= result[at] <= left_to_count(precinct) }

  if reading is :usual_votes and previous_total > 0 {
    sample = if area.kind() is some(kind) { by_kind.get(kind) else overall } else { overall }
    return to_come_by_usual_votes(area.precincts, previous_total, sample)
  }

  area.precincts.map(precinct => {
    to_come_by_type_turnout(precinct, by_kind.get(precinct.kind) else overall)
  })
}

// How many more votes the precinct has if its turnout is that of the sample.
fn to_come_by_type_turnout(precinct: Precinct, sample: Comparison) -> Int {
  require 0 < sample.votes.sum() <= sample.registered
  claim 0 <= result <= precinct.outstanding()

  if precinct.is_complete { return 0 }
  expected = precinct.registered.mul_div(sample.votes.sum(), sample.registered, :half_even)
    else panic("turnout is at most 100%")
  max(expected - precinct.counted(), 0)
}

// How many more votes each of an area's precincts has, if the area's `previous_total` grows as the
// sample's has.
fn to_come_by_usual_votes(
  precincts: [Precinct],
  previous_total: Int,
  sample: Comparison,
) -> List<Int> {
  require sample.previous_votes.sum() > 0
  claim result.size == precincts.size
  claim every at, precinct in precincts { 0 <= result[at] <= left_to_count(precinct) }

  counted = precincts.sum(precinct => precinct.counted())
  outstanding = precincts.map(precinct => precinct.outstanding())

  // A total that's too large for an Int is more than any area's voters.
  expected = previous_total.mul_div(sample.votes.sum(), sample.previous_votes.sum(), :half_even)
    else return outstanding
  split((expected - counted).clamp(0, outstanding.sum()), outstanding)
}

// An old result is for the whole of its area. So if a party's best part of it has been counted, the
// rest is its worst. Returns what to add to each party's share of the rest, for the area to end up
// as expected. That's none unless it has an old result, counted votes and votes to come.
fn offset_for_count(
  precincts: [Precinct],
  to_come: Int,
  previous_shares: List<Int>?,
  by_kind: Map<Text, Comparison>,
  overall: Comparison,
) -> List<Int>? {
  is_partly_counted = to_come > 0 and precincts.any(precinct => precinct.counted() > 0)
  if previous_shares is none or not is_partly_counted { return none }

  var shortfalls = List.filled(overall.votes.size, 0)
  for precinct in precincts {
    (before, now) = shares_before_and_now(by_kind.get(precinct.kind) else overall)
    counted = precinct.counted()
    for party, share in expected_shares(previous_shares, before, now) {
      shortfalls[party] += counted * share - precinct.votes[party] * whole
    }
  }

  shortfalls.map(shortfall => shortfall / to_come)
}

fn shares_before_and_now(sample: Comparison) -> (List<Int>, List<Int>) {
  before = shares(sample.previous_votes) else panic("a matched area had votes")
  now = shares(sample.votes) else panic("a matched area has votes")
  (before, now)
}

// Returns none if there are no votes.
fn shares(votes: [Int]) -> List<Int>? {
  total = votes.sum()
  if total == 0 { return none }
  votes.map(part => part.mul_div(whole, total, :floor) else panic("a share is at most the whole"))
}

type WholeVotes = Decimal(0)

// Estimates what each party has still to gain in these precincts, going by `sample`.
fn estimate_votes(members: [Member], sample: Comparison, applies_offsets: Bool) -> List<Int> {
  claim every gain in result { gain >= 0 }
  claim result.sum() <= members.sum(member => member.precinct.outstanding())

  (before, now) = shares_before_and_now(sample)

  // Votes are rounded once, at the end, so that small precincts' rounding doesn't pile up.
  var total = 0, weights = List.filled(now.size, 0)
  for member in members {
    to_come = member.to_come
    if to_come == 0 { continue }
    total += to_come
    var expected = expected_shares(member.previous_shares, before, now)
    if applies_offsets and member.offset is some(offset) { expected = offset_by(expected, offset) }
    for party, share in expected { weights[party] += to_come * share }
  }

  split(total, weights)
}

// Shares out all of `total` by weight, in whole votes.
fn split(total: Int, weights: [Int]) -> List<Int> {
  require total >= 0
  claim result.sum() == total and every gain in result { gain >= 0 }
  claim result.size == weights.size
  claim if 0 < total <= weights.sum() {
    every at, gain in result { gain <= weights[at] }
  }

  if total == 0 { return List.filled(weights.size, 0) }
  gains = WholeVotes.units(total).split_by_weights(weights) else panic("some party has a share")
  gains.map(gain => gain.units)
}

// Moves an area's old shares by the sample's swing. Any gap that former parties leave is split as
// the sample has voted, and so is all of an area with no old shares. No party can fall below
// nothing, so the shares may instead exceed a whole, and are then scaled down.
fn expected_shares(previous: List<Int>?, before: [Int], now: [Int]) -> List<Int> {
  start = previous else return copy now
  moved = List.filled_by(now.size, party => max(start[party] + now[party] - before[party], 0))
  gap = max(whole - moved.sum(), 0)
  filled = List.filled_by(now.size, party => moved[party] * whole + gap * now[party])
  shares(filled) else panic("the sample has votes")
}

// If the rest of the area is so small that rounding leaves no party a share, it isn't offset.
fn offset_by(expected: [Int], offset: [Int]) -> List<Int> {
  moved = List.filled_by(expected.size, party => max(expected[party] + offset[party], 0))
  shares(moved) else copy expected
}
