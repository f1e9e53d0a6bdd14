// Researchers load a race: its parties, registered voters, previous results, boundary changes and
// central counts.
import error
import json { Json }
import sql { Row }
import server/db { Page, Tx }
import server/http { Created, SignedIn }
import server/owned
import server/row
import server/verbs { Verbs }
import ./access { Ballots, Bearer, RaceLock, Researcher }
import ./boundaries { Change, Changed }
import ./count { Votes }
import ./setup { Code, ListedCentralCount, ListedPrecinct, Name, PreviousResult, Setup }
import ./setup_rows {
  PrecinctRow, has_boundary_changes, is_already_saved, save_ground, saved_central_counts,
  saved_precincts,
}
import ./swing { Field }

// For routes that read or write all of a race's precincts, or every party's swing in a page of
// them.
pub const whole_race = http.Options { cpu: 10s }

const max_setup_size = 16 << 20

// A setup is read whole before it's checked. An invalid one that's full of tiny items takes up to
// 30 times its size, and still has to be refused.
const setup_memory = 48 * max_setup_size

pub fn add_routes(edit router: http.Router<Bearer>) {
  router.read("GET /races", list_races)
  router.with(
    http.Options { ..whole_race, max_body: max_setup_size, memory: setup_memory },
    group => {
      group.change("POST /races", add_race)
      group.change("PUT /races/:id/setup", replace_setup)
    },
  )

  router.with(whole_race, group => group.query("GET /races/:id/setup", show_setup))
}

pub data Race {
  id: Int,
  revision: Int,  // Each change of the setup adds 1.
  name: Name,
  parties: List<Name>,
  former_parties: List<Name>,
}

pub Race is Row

// The parties of both elections. Those that are standing now come first.
pub fn Race.all_parties(self) -> List<Name> { @parties + @former_parties }

pub fn Race.field(self) -> Field {
  claim result.standing == @parties.size, result.all == (@parties + @former_parties).size

  Field { standing: @parties.size, all: @parties.size + @former_parties.size }
}

pub fn find(edit tx: Tx, id: Int) -> Race { error.found(tx.find<Race>(access.races(), id)) }

// Votes are stored in the order of the parties, and sent by name.
pub fn by_party(parties: [Name], votes: [Votes]) -> Map<Name, Votes> {
  require votes.size == parties.size

  var named = Map<Name, Votes>()
  for party, name in parties { named[name] = votes[party] }
  named
}

data RaceSummary is Json, Row { id: Int, name: Text, parties: List<Text> }

fn list_races(_: SignedIn<Bearer>, paging: owned.Wanted<100>) -> Page<RaceSummary> {
  db.page<RaceSummary>(access.races(), "id", paging.page())
}

data Added is Json, Row { id: Int }

fn add_race(researcher: Researcher, edit tx: Tx, new: Setup) -> Created<Added> {
  changed = new.validate()
  added = row.required(tx.execute_one<Added>("""
    insert into {access.races_to_load(researcher)} (name, parties, former_parties)
    values ({new.name}, {new.parties}::text[], {new.former_parties}::text[]) returning *
    """))

  lock = access.lock_race(researcher.by, edit tx, added.id)
  save_ground(researcher, lock, edit tx, added.id, new, changed)
  Created(added)
}

fn show_setup(researcher: Researcher, edit tx: Tx, id: Int) -> Setup {
  setup_rows.read_back(researcher, edit tx, find(edit tx, id))
}

// Mends a setup, even during the count. The returns are kept, so it has to agree with them.
fn replace_setup(researcher: Researcher, edit tx: Tx, id: Int, new: Setup) {
  // No return can come in between the check and the save.
  claim before find(_, _) { access.lock_race(_, _, id) returned _ }
  claim before save_ground(_, _, _, race_id, saved, _) {
    race_id == id
      and last find(_, id) returned race
      and check_lists_left_out(_, _, id, saved) returned _
      and check_against_returns(_, race, saved) returned _
  }

  // Only a copy of the current setup changes the race or its ground.
  claim before access.races_to_load(_) {
    last find(_, id) returned race and new.revision == some(some(race.revision))
  }

  claim before save_ground(_, _, _, _, saved, _) {
    last find(_, id) returned race and saved.revision == some(some(race.revision))
  }

  changed = new.validate()
  lock = access.lock_race(researcher.by, edit tx, id)
  current = find(edit tx, id)

  // A retry has nothing to change, whatever revision it names.
  if is_already_saved(researcher, edit tx, current, new, changed) { return }

  // Otherwise an old copy could undo a correction.
  if new.revision != some(some(current.revision)) {
    fail error.conflict(
      "read the current setup, edit that, and send it with its `revision`",
      code: "stale",
    )
  }

  check_lists_left_out(researcher, edit tx, id, new)
  check_against_returns(edit tx, current, new)
  tx.must_change("""
    update {access.races_to_load(researcher)}
    set revision = revision + 1, name = {new.name},
      parties = {new.parties}::text[], former_parties = {new.former_parties}::text[]
    where id = {id}
    """)

  save_ground(researcher, lock, edit tx, id, new, changed)
}

// Losing either list could hide uncounted ballots, or have the swing compare other ground.
fn check_lists_left_out(researcher: Researcher, edit tx: Tx, id: Int, new: Setup) {
  if new.boundary_changes is none and has_boundary_changes(researcher, edit tx, id) {
    fail left_out("boundary_changes")
  }

  if new.central_counts is none and not saved_central_counts(researcher, edit tx, id).is_empty() {
    fail left_out("central_counts")
  }
}

fn left_out(list: Str) -> error.Error {
  setup.invalid(list, "has entries in the current setup, so send those, or [] to delete them")
}

data Returned is Row { code: Text, votes: List<Votes>, is_complete: Bool }

fn precinct_returns(edit tx: Tx, id: Int) -> List<Returned> {
  tx.all<Returned>("select * from {access.returns()} where race_id = {id}")
}

fn central_returns(edit tx: Tx, id: Int) -> List<Returned> {
  tx.all<Returned>("select * from {access.central_returns()} where race_id = {id}")
}

fn check_against_returns(edit tx: Tx, race: Race, new: Setup) {
  // The race is left with a registered voter for each vote, from its precincts or its central
  // counts.
  claim if succeeds {
    last precinct_returns(_, race.id) returned local
      and last central_returns(_, race.id) returned central
      and check_central_counts(new.listed_counts(), central, _) returned _
      and local.sum(found => found.votes.sum()) + central.sum(found => found.votes.sum())
        <= new.precincts.sum(precinct => precinct.registered)
  }

  returned = precinct_returns(edit tx, race.id)
  central = central_returns(edit tx, race.id)

  // A return's votes are stored in the order of the parties.
  if returned.size + central.size > 0 and new.parties != race.parties {
    fail conflict("parties", "can't change once there's a return")
  }

  check_precincts(new.precincts, returned, saved_precincts(edit tx, race.id))
  saved = tx.all<Ballots>("select * from {access.central_ballots(race.id)} listed")
  check_central_counts(new.listed_counts(), central, saved)

  counted = returned.sum(found => found.votes.sum()) + central.sum(found => found.votes.sum())
  if counted > new.precincts.sum(precinct => precinct.registered) {
    fail conflict(
      "precincts",
      "have fewer registered voters than the race's {counted} counted votes",
    )
  }
}

fn check_precincts(new: [ListedPrecinct], returned: [Returned], saved: [PrecinctRow]) {
  registers = Map.of(saved, was => (was.listed.code, was.listed.registered))
  var unlisted = Map.of(returned, found => (found.code, (found.votes.sum(), found.is_complete)))
  for at, precinct in new {
    (votes, is_complete) = unlisted.swap_remove(precinct.code) else continue
    if votes > precinct.registered {
      fail conflict("precincts[{at}].registered", "is less than the {votes} votes counted there")
    }

    // The added voters wouldn't be outstanding.
    if is_complete and precinct.registered > registers[precinct.code] {
      fail conflict("precincts[{at}].registered", "can't rise until a clerk reopens it")
    }
  }

  if unlisted.keys().first() is some(code) {
    fail conflict("precincts.{code}", "has a return, so it can't be left out")
  }
}

fn check_central_counts(new: [ListedCentralCount], returned: [Returned], saved: [Ballots]) {
  claim if succeeds {
    every found in returned {
      any listed in new {
        listed.code == found.code and found.votes.sum() <= listed.ballots and every was in saved {
          if found.is_complete and was.code == found.code { listed.ballots <= was.ballots }
        }
      }
    }
  }

  for found in returned {
    at = new.find_where(listed => listed.code == found.code)
      else fail conflict("central_counts.{found.code}", "has a return, so it can't be left out")
    (ballots, votes) = (new[at].ballots, found.votes.sum())
    if votes > ballots {
      fail conflict("central_counts[{at}].ballots", "is less than the {votes} votes counted there")
    }

    // The added ballots wouldn't be outstanding.
    if found.is_complete and saved.any(was => was.code == found.code and was.ballots < ballots) {
      fail conflict("central_counts[{at}].ballots", "can't rise until a clerk reopens the count")
    }
  }
}

fn conflict(field: Str, reason: error.Sentence) -> error.Error {
  error.with_field(error.conflict(reason, code: "contradicts_returns"), field)
}
