// A precinct's own swing, which helps to spot a slip in its return. It compares that return with
// the previous result that has the same code, so long as the code still means the same ground.
import server/db { Tx }
import ./access { OffAir }
import ./boundaries
import ./count { Votes }
import ./current_returns { PlacedPrecinct, WithReturn }
import ./races { Race }
import ./setup_rows { PreviousRow }
import ./swing { PartySwing }

// Some of a race's previous results, by code. If a boundary change lists any of them, `one_to_one`
// has the race's changes that have a single precinct on each side.
pub type Past { results: Map<Text, PreviousRow>, one_to_one: Set<Int> }

pub fn find_past(viewer: OffAir, edit tx: Tx, id: Int, codes: [Text]) -> Past {
  claim if succeeds {
    last Tx.all<PreviousRow>(_, _) returned saved
      and (every found in saved { result.results.has(found.code) })
      and every code, found in result.results { found.code == code and saved.has(found) }
  }

  previous = access.previous_results(viewer)
  rows = tx.all<PreviousRow>(
    "select * from {previous} where race_id = {id} and code = any({codes}::text[])"
  )

  // This reads the whole race, since a change can list precincts that aren't among `codes`.
  var one_to_one = Set<Int>()
  if rows.any(found => found.boundary_change is not none) {
    one_to_one = Set.of(tx.all<Int>("""
      select boundary_change from {previous}
      where race_id = {id} and boundary_change is not null group by 1 having count(*) = 1
      intersect
      select boundary_change from {access.precincts()}
      where race_id = {id} and boundary_change is not null group by 1 having count(*) = 1
      """))
  }

  Past { results: Map.of(rows, found => (found.code, found)), one_to_one }
}

// Returns the previous votes that have a precinct's code, unless they were cast on other ground.
fn Past.votes_for(self, code: Text, boundary_change: Int?) -> List<Votes>? {
  claim if @results.get(code) is some(found)
      and boundaries.keeps_its_ground(found.boundary_change, boundary_change, @one_to_one) {
    result == found.votes
  } else {
    result is none
  }

  found = try @results.get(code)
  if not boundaries.keeps_its_ground(found.boundary_change, boundary_change, @one_to_one) {
    return none
  }

  found.votes
}

// Returns none if there's nothing to compare.
pub fn swing_of(race: Race, precinct: WithReturn<PlacedPrecinct>, past: Past) -> List<PartySwing>? {
  claim if precinct.is_complete
      and precinct.votes is some(now)
      and past.votes_for(precinct.listed.code, precinct.listed.boundary_change) is some(before)
      and now.sum() > 0
      and before.sum() > 0 {
    result is some(lines) and shows_own_swing(lines, race, now, before)
  } else {
    result is none
  }

  if not precinct.is_complete { return none }
  votes = try precinct.votes
  previous_votes = try past.votes_for(precinct.listed.code, precinct.listed.boundary_change)
  compared = try swing.compare_one(precinct.listed.registered, votes, previous_votes)
  compared.by_party(race.all_parties())
}

spec fn shows_own_swing(lines: [PartySwing], race: Race, now: [Votes], before: [Votes]) -> Bool {
  lines.map(line => line.party) == race.parties + race.former_parties
    and every party, line in lines {
      count.is_share(line.share, now.get(party) else 0, now.sum())
        and count.is_share(line.previous_share, before.get(party) else 0, before.sum())
        and line.points.units == line.share.units - line.previous_share.units
    }
}
