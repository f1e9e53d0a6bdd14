// Each precinct and central count has one current return, or none yet. That's all that is ever
// counted.
import error
import sql { Row }
import server/db { Tx }
import ./access { Ballots }
import ./boundaries
import ./count { CentralCount, Precinct, Votes }
import ./races { Race }
import ./setup { Code, Name }

// What a return is for, and what limits its votes.
pub table Source | title: Literal  | limit: Literal {
  precinct       | "precinct"      | "registered voters"
  central_count  | "central count" | "ballots"
}

pub data Return { code: Text, revision: Int, votes: List<Votes>, is_complete: Bool }
pub Return is Row

pub fn all_current(edit tx: Tx, id: Int, source: Source) -> List<Return> {
  match source {
    :precinct => tx.all<Return>("select * from {access.returns()} where race_id = {id}")
    :central_count =>
      tx.all<Return>("select * from {access.central_returns()} where race_id = {id}")
  }
}

pub fn find_current(edit tx: Tx, id: Int, source: Source, code: Str) -> Return? {
  match source {
    :precinct =>
      tx.one<Return>("select * from {access.returns()} where race_id = {id} and code = {code}")
    :central_count => tx.one<Return>(
      "select * from {access.central_returns()} where race_id = {id} and code = {code}"
    )
  }
}

// A precinct as it's listed, with the position of any boundary change that it's in.
pub data PlacedPrecinct { code: Code, kind: Name, registered: Votes, boundary_change: Int? }
pub PlacedPrecinct is Row

// A precinct or a central count, with its current return. Until it has one, the revision is 0 and
// there are no votes.
pub data WithReturn<T> { listed: T, revision: Int, votes: List<Votes>?, is_complete: Bool }

// This isn't a join in SQL, since Postgres compares every pair for a race that's newer than its
// statistics.
pub fn with_returns<T: Copy>(
  listed: [T],
  entered: [Return],
  code_of: fn(T) -> Text,
) -> List<WithReturn<T>> {
  claim result.size == listed.size and every at, one in listed {
    identical(result[at].listed, one) and has_own_return(result[at], code_of(one), entered)
  }

  by_code = Map.of(entered, current => (current.code, current))
  listed.map(one => {
    current = by_code.get(code_of(one))
    WithReturn {
      listed: one,
      revision: current?.revision else 0,
      votes: current?.votes,
      is_complete: current?.is_complete else false,
    }
  })
}

spec fn has_own_return<T>(row: WithReturn<T>, code: Text, entered: [Return]) -> Bool {
  if row.votes is some(votes) {
    any current in entered {
      current.code == code
        and current.revision == row.revision
        and current.votes == votes
        and current.is_complete == row.is_complete
    }
  } else {
    row.revision == 0 and not row.is_complete and every current in entered { current.code != code }
  }
}

fn WithReturn.counted_votes(self, party_count: Size) -> List<Votes> {
  @votes else List.filled(party_count, 0)
}

spec fn is_count_of<T>(votes: [Votes], is_complete: Bool, row: WithReturn<T>) -> Bool {
  is_complete == row.is_complete
    and if row.votes is some(entered) { votes == entered } else { votes.sum() == 0 }
}

// Every precinct of the race, once each, as its count now stands. It reads twice, so call it in a
// snapshot or under the race's lock.
pub fn counted_precincts(edit tx: Tx, race: Race) -> List<Precinct> {
  // Presenters get its refusals, so it adds none that could tell of the registers or boundaries.
  claim if fails {
    Tx.all<PlacedPrecinct> failed _ or Tx.all<Return> failed _ or as_counted failed _
  }

  claim if succeeds {
    last Tx.all<PlacedPrecinct>(_, _) returned listed
      and last Tx.all<Return>(_, _) returned entered
      and result == as_counted(with_returns(listed, entered, row => row.code), race.parties.size)
  }

  listed = tx.all<PlacedPrecinct>("select * from {access.precincts()} where race_id = {race.id}")
  entered = all_current(edit tx, race.id, :precinct)
  as_counted(with_returns(listed, entered, row => row.code), race.parties.size)
}

fn as_counted(rows: [WithReturn<PlacedPrecinct>], party_count: Size) -> List<Precinct> {
  // A proof can't see into the query, so this checks that it hasn't repeated a precinct.
  claim succeeds == every at in 0..rows.size {
    every other in 0..at { rows[other].listed.code != rows[at].listed.code }
  }

  // Each party has the votes in the current returns, and no others.
  claim if succeeds {
    every party in 0..party_count {
      result.sum(precinct => precinct.votes.get(party) else 0)
        == rows.sum(row => if row.votes is some(votes) { votes.get(party) else 0 } else { 0 })
    }
  }

  claim if succeeds {
    result.size == rows.size and every at, row in rows {
      result[at].area == boundaries.area_id(row.listed.code, row.listed.boundary_change)
        and result[at].kind == row.listed.kind
        and result[at].registered == row.listed.registered
        and is_count_of(result[at].votes, result[at].is_complete, row)
    }
  }

  if setup.find_repeat(rows.map(row => row.listed.code)) is not none {
    fail error.new(500, "a precinct was read twice")
  }

  rows.map(row => Precinct {
    area: boundaries.area_id(row.listed.code, row.listed.boundary_change),
    kind: row.listed.kind,
    registered: row.listed.registered,
    votes: row.counted_votes(party_count),
    is_complete: row.is_complete,
  })
}

// Like `counted_precincts`, for the race's central counts. They're in order of code.
pub fn counted_centrally(edit tx: Tx, race: Race) -> List<CentralCount> {
  claim if fails { Tx.all<Ballots> failed _ or Tx.all<Return> failed _ }
  claim if succeeds {
    last Tx.all<Ballots>(_, _) returned listed
      and last Tx.all<Return>(_, _) returned entered
      and result
        == as_counted_centrally(with_returns(listed, entered, row => row.code), race.parties.size)
  }

  listed = tx.all<Ballots>("select * from {access.central_ballots(race.id)} listed order by code")
  entered = all_current(edit tx, race.id, :central_count)
  as_counted_centrally(with_returns(listed, entered, row => row.code), race.parties.size)
}

fn as_counted_centrally(rows: [WithReturn<Ballots>], party_count: Size) -> List<CentralCount> {
  // As with a precinct, a read that repeats one ends in a 500.
  require setup.find_repeat(rows.map(row => row.listed.code)) is none
  claim result.size == rows.size and every at, row in rows {
    result[at].code == row.listed.code
      and result[at].ballots == row.listed.ballots
      and is_count_of(result[at].votes, result[at].is_complete, row)
  }

  rows.map(row => CentralCount {
    code: row.listed.code,
    ballots: row.listed.ballots,
    votes: row.counted_votes(party_count),
    is_complete: row.is_complete,
  })
}
