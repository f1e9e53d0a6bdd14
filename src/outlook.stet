// Puts the count, the swing and the projection together, and decides whether a lead is secure
// enough to propose a call.
import json { Json }
import sql { Row }
import ./count { Precinct, Tally }
import ./projection { KindEstimate }
import ./swing { Comparison, Field, PreviousPrecinct }

// A call on the count is for a lead that's unbeatable. One on the projection could still be wrong.
pub type Basis = count | projection
pub Basis is Json
pub Basis is Row

pub data Proposal { party: Int, basis: Basis }

pub data Outlook {
  precincts: Int,
  precincts_complete: Int,
  tally: Tally,
  swing: Comparison?,
  estimates: List<KindEstimate>?,
  proposal: Proposal?,
}

pub fn assess(previous: [PreviousPrecinct], precincts: [Precinct], field: Field) -> Outlook {
  claim result.tally == count.tally(precincts, field.standing)
  claim if result.proposal is some(proposal) and proposal.basis == :count {
    count.leads_by_more_than(result.tally.votes, proposal.party, result.tally.outstanding)
  }

  // The overall swing, and each type's, compare the same ground in both elections.
  claim swing.compares_same_ground(result.swing, previous, precincts, none, field)
  claim if result.estimates is some(estimates) {
    every estimate in estimates {
      swing.compares_same_ground(estimate.matched, previous, precincts, estimate.kind, field)
    }
  }

  tally = count.tally(precincts, field.standing)
  areas = swing.areas(previous, precincts)
  overall = swing.compare(areas, field)
  estimates = projection.estimate(areas, field)
  proof swing.areas_are_same_ground(overall, areas, previous, precincts, none, field)
  prove every estimate in (estimates else []) {
    swing.compares_same_ground(estimate.matched, previous, precincts, estimate.kind, field)
  } by {
    swing.areas_are_same_ground(estimate.matched, areas, previous, precincts, estimate.kind, field)
  }

  proposal = propose(tally, estimates)
  Outlook {
    precincts: precincts.size,
    precincts_complete: precincts.count(precinct => precinct.is_complete),
    tally,
    swing: overall,
    estimates,
    proposal,
  }
}

// Whether the desk stands behind this call. An unbeatable lead supports one on the projection too.
pub fn Outlook.supports(self, party: Int, basis: Basis) -> Bool {
  @proposal is some(proposal)
    and proposal.party == party
    and (proposal.basis == :count or basis == :projection)
}

fn propose(tally: Tally, estimates: List<KindEstimate>?) -> Proposal? {
  claim if result is some(proposal) and proposal.basis == :count {
    count.leads_by_more_than(tally.votes, proposal.party, tally.outstanding)
  }

  if tally.unbeatable_party() is some(party) { return Proposal { party, basis: :count } }
  Proposal { party: try likely_winner(tally.votes, try estimates), basis: :projection }
}

// A type's estimate is trusted once its matched areas have a tenth of its voters.
pub fn is_well_sampled(estimate: KindEstimate) -> Bool {
  estimate.matched is some(sample) and sample.registered * 10 >= estimate.registered
}

// The projected lead has to survive an error of a tenth of each trusted type's outstanding voters,
// and the loss of every such voter in any other type. So the first rural returns can't call a race
// while the cities are unheard from.
fn likely_winner(counted: [Int], estimates: [KindEstimate]) -> Int? {
  cushion = estimates.sum(estimate => {
    if is_well_sampled(estimate) { estimate.outstanding.ceil_div(10) } else { estimate.outstanding }
  })

  trusted = estimates.filter(estimate => is_well_sampled(estimate))
  count.leader_by_more_than(projection.projected_votes(counted, trusted), cushion)
}
