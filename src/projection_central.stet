// Estimates the rest of each central count. Every outstanding ballot is expected to be a vote.
part of projection

// Whose split the rest is expected to follow: that of its own counted votes, its previous votes or
// the matched areas.
pub type GoesBy = counted | previous | precincts
pub GoesBy is Json

pub data CentralEstimate {
  code: Text,
  outstanding: Int,
  goes_by: GoesBy,
  votes: List<Int>,  // How many each party is expected to gain.
}

// Each central count's previous votes, by its code. The standing parties come first.
pub type PreviousCentral = Map<Text, List<Votes>>

pub spec fn is_central_estimate_for(
  found: CentralEstimate,
  central: CentralCount,
  previous: PreviousCentral,
) -> Bool {
  has_a_tenth_counted = central.votes.sum() > 0 and 10 * central.votes.sum() >= central.ballots
  has_previous_votes = previous.get(central.code) is some(votes) and votes.sum() > 0
  found.code == central.code
    and found.outstanding == ballots_to_count(central)
    and (found.goes_by == :counted) == has_a_tenth_counted
    and (found.goes_by == :previous) == (has_previous_votes and not has_a_tenth_counted)
    and is_within_ballots(found)
}

pub spec fn is_within_ballots(found: CentralEstimate) -> Bool {
  (every gain in found.votes { gain >= 0 }) and found.votes.sum() <= found.outstanding
}

pub fn estimate_central(
  central: CentralCount,
  previous: PreviousCentral,
  overall: Comparison,
) -> CentralEstimate {
  claim is_central_estimate_for(result, central, previous)
  claim result.votes.sum() == result.outstanding

  (goes_by, weights) = choose_split(central, previous[central.code], overall)
  outstanding = central.outstanding()
  CentralEstimate { code: central.code, outstanding, goes_by, votes: split(outstanding, weights) }
}

// Returns what the rest goes by, and each party's weight in it.
fn choose_split(
  central: CentralCount,
  previous_votes: [Votes],
  overall: Comparison,
) -> (GoesBy, List<Int>) {
  counted = central.counted()
  if counted > 0 and counted * 10 >= central.ballots {
    return (:counted, central.votes.map(votes => Int(votes)))
  }

  previous_shares = shares(previous_votes.map(votes => Int(votes)))
  if previous_shares is none { return (:precincts, overall.votes) }
  (before, now) = shares_before_and_now(overall)
  (:previous, expected_shares(previous_shares, before, now))
}
