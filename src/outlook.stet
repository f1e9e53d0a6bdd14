// Puts the count, the swing and the projection together, and decides whether a lead is secure
// enough to propose a call.
import json { Json }
import sql { Row }
import ./count { CentralCount, Precinct, Tally }
import ./projection { CentralEstimate, Estimates, KindEstimate, PreviousCentral, Reading }
import ./swing { Area, Comparison, Field, PreviousPrecinct }

// A call on the count is for a lead that's unbeatable. One on the projection could still be wrong.
pub type Basis = count | projection
pub Basis is Json
pub Basis is Row

pub data Proposal { party: Int, basis: Basis }

// The estimates on each reading of turnout. The desk shows only the first, but a likely lead has to
// hold on both.
pub data Readings { type_turnout: Estimates, usual_votes: Estimates }

fn on_each_reading(estimate: fn(Reading) -> Estimates) -> Readings {
  Readings { type_turnout: estimate(:type_turnout), usual_votes: estimate(:usual_votes) }
}

pub data Outlook {
  precincts: Int,
  precincts_complete: Int,
  central_counts: Int,
  central_counts_complete: Int,
  tally: Tally,
  swing: Comparison?,
  readings: Readings?,  // There's nothing to go by until there's a swing.
  proposal: Proposal?,
}

pub fn assess(
  previous: [PreviousPrecinct],
  precincts: [Precinct],
  central_counts: [CentralCount],
  previous_central: PreviousCentral,
  field: Field,
) -> Outlook {
  claim result.precincts == precincts.size
  claim result.precincts_complete == precincts.count(precinct => precinct.is_complete)
  claim result.central_counts == central_counts.size
  claim result.central_counts_complete == central_counts.count(central => central.is_complete)
  claim result.tally == count.tally(precincts, central_counts, field.standing)
  claim if result.proposal is some(proposal) and proposal.basis == :count {
    count.leads_by_more_than(result.tally.votes, proposal.party, result.tally.outstanding)
  }

  // A call on the count can be approved exactly if the lead is unbeatable, and one on the
  // projection exactly if it's unbeatable, or likely on both readings.
  claim every party in 0..field.standing {
    result.supports(party, :count)
      == count.leads_by_more_than(result.tally.votes, party, result.tally.outstanding)
  }

  claim every party in 0..field.standing {
    result.supports(party, :projection)
      == (count.leads_by_more_than(result.tally.votes, party, result.tally.outstanding)
        or is_likely_on_both(result.tally.votes, result.readings, party))
  }

  // Nobody can call a race for a party that can no longer win it.
  claim every party in 0..field.standing {
    if result.supports(party, :projection) { can_still_win(result.tally, party) }
  }

  // On either reading, each type and central count has its own estimate, and the race never has
  // more votes, counted or projected, than registered voters.
  claim (result.readings is none) == (result.swing is none)
  claim if result.readings is some(readings) {
    every estimates in [readings.type_turnout, readings.usual_votes] {
      projection.are_all_estimates_for(estimates, precincts, central_counts, previous_central)
        and projection.total_to_come(estimates) <= count.voters_left(precincts, central_counts)
    }
  }

  // The overall swing, and each type's, compare the same ground in both elections.
  claim swing.compares_same_ground(result.swing, previous, precincts, none, field)
  claim if result.readings is some(readings) {
    every estimate in readings.type_turnout.by_kind {
      swing.compares_same_ground(estimate.matched, previous, precincts, estimate.kind, field)
    }
  }

  tally = count.tally(precincts, central_counts, field.standing)
  areas = swing.areas(previous, precincts)
  overall = swing.compare(areas, field)
  proof swing.areas_are_same_ground(overall, areas, previous, precincts, none, field)

  readings = overall.map(matched => on_each_reading(reading => {
    by_kind = projection.estimate(areas, matched, field, reading)
    proof estimates_fit_precincts(by_kind, areas, previous, precincts, field)

    // Central counts join the estimates only now, so they have no part in any swing or turnout.
    projection.with_central(by_kind, matched, precincts, central_counts, previous_central)
  }))

  proposal = propose(tally, readings)
  Outlook {
    precincts: precincts.size,
    precincts_complete: precincts.count(precinct => precinct.is_complete),
    central_counts: central_counts.size,
    central_counts_complete: central_counts.count(central => central.is_complete),
    tally,
    swing: overall,
    readings,
    proposal,
  }
}

// What `projection.estimate` claims of the areas holds of the precincts that they're made from.
proof fn estimates_fit_precincts(
  estimates: [KindEstimate],
  areas: [Area],
  previous: [PreviousPrecinct],
  precincts: [Precinct],
  field: Field,
) {
  require swing.are_areas_of(areas, previous, precincts)
  require projection.are_estimates_for(estimates, areas.flat_map(area => area.precincts))
  require every estimate in estimates {
    swing.adds_up(estimate.matched, swing.compared_areas(areas, estimate.kind), field)
  }

  claim projection.are_estimates_for(estimates, precincts)
  claim every estimate in estimates {
    swing.compares_same_ground(estimate.matched, previous, precincts, estimate.kind, field)
  } by {
    swing.areas_are_same_ground(estimate.matched, areas, previous, precincts, estimate.kind, field)
  }

  swing.areas_have_each_precinct(
    areas,
    previous,
    precincts,
    precinct => count.left_to_count(precinct),
  )
  prove every estimate in estimates { projection.is_estimate_for(estimate, precincts) } by {
    swing.areas_have_each_of_a_kind(
      areas,
      previous,
      precincts,
      estimate.kind,
      precinct => precinct.registered,
    )
    swing.areas_have_each_of_a_kind(
      areas,
      previous,
      precincts,
      estimate.kind,
      precinct => count.left_to_count(precinct),
    )
  }
}

// Whether the desk stands behind this call. An unbeatable lead supports one on the projection too.
pub fn Outlook.supports(self, party: Int, basis: Basis) -> Bool {
  claim result
    == (@proposal == Proposal { party, basis } or @proposal == Proposal { party, basis: :count })

  @proposal is some(proposal)
    and proposal.party == party
    and (proposal.basis == :count or basis == :projection)
}

spec fn can_still_win(tally: Tally, party: Int) -> Bool {
  count.leads_by_more_than(tally.votes, party, -tally.outstanding)
}

fn propose(tally: Tally, readings: Readings?) -> Proposal? {
  proved require if readings is some(both) {
    projection.total_to_come(both.type_turnout) <= tally.outstanding
      and projection.are_within_outstanding(both.type_turnout)
      and projection.are_within_outstanding(both.usual_votes)
  }

  claim if result is some(proposal) and proposal.basis == :count {
    count.leads_by_more_than(tally.votes, proposal.party, tally.outstanding)
  }

  claim every party in 0..tally.votes.size {
    if count.leads_by_more_than(tally.votes, party, tally.outstanding) {
      result == Proposal { party, basis: :count }
    }
  }

  claim if result is some(proposal) and proposal.basis == :projection {
    is_likely_on_both(tally.votes, readings, proposal.party)
  }

  claim every party in 0..tally.votes.size {
    if is_likely_on_both(tally.votes, readings, party) { result?.party == party }
  }

  claim if result is some(proposal) { can_still_win(tally, proposal.party) }

  prove every party in 0..tally.votes.size {
    if is_likely_on_both(tally.votes, readings, party) { can_still_win(tally, party) }
  } by {
    if readings is some(both) { trusted_gains_are_bounded(both.type_turnout) }
  }

  if tally.unbeatable_party() is some(party) { return Proposal { party, basis: :count } }
  both = try readings
  party = try likely_winner(tally.votes, both.type_turnout)
  if likely_winner(tally.votes, both.usual_votes) != party { return none }
  Proposal { party, basis: :projection }
}

// A type's estimate is trusted once its matched areas have a tenth of its voters.
pub fn is_well_sampled(estimate: KindEstimate) -> Bool {
  estimate.matched is some(sample) and sample.registered * 10 >= estimate.registered
}

spec fn is_likely_on_both(counted: [Int], readings: Readings?, party: Int) -> Bool {
  readings is some(both)
    and is_likely(counted, both.type_turnout, party)
    and is_likely(counted, both.usual_votes, party)
}

// README.md's rule for a lead that's likely on one reading.
spec fn is_likely(counted: [Int], found: Estimates, party: Int) -> Bool {
  0 <= party < counted.size and every rival in 0..counted.size {
    rival == party
      or counted[party] + trusted_gain(found, party) - (counted[rival] + trusted_gain(found, rival))
        > cushion_of(found)
  }
}

pub spec fn has_a_tenth_matched(estimate: KindEstimate) -> Bool {
  estimate.matched is some(sample) and 10 * sample.registered >= estimate.registered
}

spec fn trusted_gain(estimates: Estimates, party: Int) -> Int {
  in_precincts = estimates.by_kind.sum(estimate => {
    if has_a_tenth_matched(estimate) { estimate.votes.get(party) else 0 } else { 0 }
  })

  in_precincts + estimates.central.sum(estimate => {
    if estimate.goes_by == :precincts { 0 } else { estimate.votes.get(party) else 0 }
  })
}

spec fn cushion_of(estimates: Estimates) -> Int {
  in_precincts = estimates.by_kind.sum(estimate => if has_a_tenth_matched(estimate) {
    (estimate.outstanding + 9) / 10 + estimate.doubt
  } else {
    estimate.outstanding
  })

  in_precincts + estimates.central.sum(estimate => match estimate.goes_by {
    :counted => (estimate.outstanding + 3) / 4
    :previous => (estimate.outstanding + 1) / 2
    :precincts => estimate.outstanding
  })
}

proof fn trusted_gains_are_bounded(estimates: Estimates) {
  require projection.are_within_outstanding(estimates)
  claim cushion_of(estimates) >= 0
  claim every party: Int {
    0 <= trusted_gain(estimates, party) <= projection.total_to_come(estimates)
  }
}

fn central_cushion(estimate: CentralEstimate) -> Int {
  match estimate.goes_by {
    :counted => estimate.outstanding.ceil_div(4)
    :previous => estimate.outstanding.ceil_div(2)
    :precincts => estimate.outstanding
  }
}

// The projected lead has to survive an error of a tenth of each trusted type's outstanding voters,
// as well as its doubt, and the loss of every such voter in any other type. So the first rural
// returns can't call a race while the cities are unheard from. Central counts add to the cushion
// too, and one that has only the precincts to go by isn't trusted.
fn likely_winner(counted: [Int], estimates: Estimates) -> Int? {
  proved require every estimate in estimates.by_kind { estimate.outstanding >= 0 }
  proved require every estimate in estimates.central { estimate.outstanding >= 0 }
  claim if result is some(party) { is_likely(counted, estimates, party) }
  claim every party in 0..counted.size {
    if is_likely(counted, estimates, party) { result == party }
  }

  kinds_cushion = estimates.by_kind.sum(estimate => {
    if is_well_sampled(estimate) {
      estimate.outstanding.ceil_div(10) + estimate.doubt
    } else {
      estimate.outstanding
    }
  })

  cushion = kinds_cushion + estimates.central.sum(estimate => central_cushion(estimate))
  trusted = Estimates {
    by_kind: estimates.by_kind.filter(estimate => is_well_sampled(estimate)),
    central: estimates.central.filter(estimate => estimate.goes_by != :precincts),
  }

  projected = projection.projected_votes(counted, trusted)
  prove cushion == cushion_of(estimates)
  prove every party in 0..counted.size {
    projected[party] == counted[party] + trusted_gain(estimates, party)
  }

  count.leader_by_more_than(projected, cushion)
}
