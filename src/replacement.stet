// The checks that a valid setup also has to pass, before it replaces a race's current one.
import error
import sql { Row }
import server/db { Tx }
import ./access { Ballots, Researcher }
import ./count { Votes }
import ./races { Race }
import ./setup { ListedCentralCount, ListedPrecinct, Setup }
import ./setup_rows { PrecinctRow, has_boundary_changes, saved_central_counts, saved_precincts }

// Losing either list could hide uncounted ballots, or have the swing compare other ground.
pub fn check_lists_left_out(researcher: Researcher, edit tx: Tx, id: Int, new: Setup) {
  if new.boundary_changes is none and has_boundary_changes(researcher, edit tx, id) {
    fail left_out("boundary_changes")
  }

  if new.central_counts is none and not saved_central_counts(researcher, edit tx, id).is_empty() {
    fail left_out("central_counts")
  }
}

fn left_out(list: Str) -> error.Error {
  setup.invalid(list, "has entries in the current setup, so send those, or [] to delete them")
}

data Returned is Row { code: Text, votes: List<Votes>, is_complete: Bool }

fn precinct_returns(edit tx: Tx, id: Int) -> List<Returned> {
  tx.all<Returned>("select * from {access.returns()} where race_id = {id}")
}

fn central_returns(edit tx: Tx, id: Int) -> List<Returned> {
  tx.all<Returned>("select * from {access.central_returns()} where race_id = {id}")
}

pub fn check_against_returns(edit tx: Tx, race: Race, new: Setup) {
  // The race is left with a registered voter for each vote, from its precincts or its central
  // counts.
  claim if succeeds {
    last precinct_returns(_, race.id) returned local
      and last central_returns(_, race.id) returned central
      and check_central_counts(new.listed_counts(), central, _) returned _
      and local.sum(found => found.votes.sum()) + central.sum(found => found.votes.sum())
        <= new.precincts.sum(precinct => precinct.registered)
  }

  returned = precinct_returns(edit tx, race.id)
  central = central_returns(edit tx, race.id)

  // A return's votes are stored in the order of the parties.
  if returned.size + central.size > 0 and new.parties != race.parties {
    fail conflict("parties", "can't change once there's a return")
  }

  check_precincts(new.precincts, returned, saved_precincts(edit tx, race.id))
  saved = tx.all<Ballots>("select * from {access.central_ballots(race.id)} listed")
  check_central_counts(new.listed_counts(), central, saved)

  counted = returned.sum(found => found.votes.sum()) + central.sum(found => found.votes.sum())
  if counted > new.precincts.sum(precinct => precinct.registered) {
    fail conflict(
      "precincts",
      "have fewer registered voters than the race's {counted} counted votes",
    )
  }
}

fn check_precincts(new: [ListedPrecinct], returned: [Returned], saved: [PrecinctRow]) {
  registers = Map.of(saved, was => (was.listed.code, was.listed.registered))
  var unlisted = Map.of(returned, found => (found.code, (found.votes.sum(), found.is_complete)))
  for at, precinct in new {
    (votes, is_complete) = unlisted.swap_remove(precinct.code) else continue
    if votes > precinct.registered {
      fail conflict("precincts[{at}].registered", "is less than the {votes} votes counted there")
    }

    // The added voters wouldn't be outstanding.
    if is_complete and precinct.registered > registers[precinct.code] {
      fail conflict("precincts[{at}].registered", "can't rise until a clerk reopens it")
    }
  }

  if unlisted.keys().first() is some(code) {
    fail conflict("precincts.{code}", "has a return, so it can't be left out")
  }
}

fn check_central_counts(new: [ListedCentralCount], returned: [Returned], saved: [Ballots]) {
  claim if succeeds {
    every found in returned {
      any listed in new {
        listed.code == found.code and found.votes.sum() <= listed.ballots and every was in saved {
          if found.is_complete and was.code == found.code { listed.ballots <= was.ballots }
        }
      }
    }
  }

  for found in returned {
    at = new.find_where(listed => listed.code == found.code)
      else fail conflict("central_counts.{found.code}", "has a return, so it can't be left out")
    (ballots, votes) = (new[at].ballots, found.votes.sum())
    if votes > ballots {
      fail conflict("central_counts[{at}].ballots", "is less than the {votes} votes counted there")
    }

    // The added ballots wouldn't be outstanding.
    if found.is_complete and saved.any(was => was.code == found.code and was.ballots < ballots) {
      fail conflict("central_counts[{at}].ballots", "can't rise until a clerk reopens the count")
    }
  }
}

fn conflict(field: Str, reason: error.Sentence) -> error.Error {
  error.with_field(error.conflict(reason, code: "contradicts_returns"), field)
}
