// How a setup is stored: the rows that it's saved as, and how they read back.
import sql { Row }
import server/db { Tx }
import ./access { RaceLock, Researcher }
import ./boundaries { Change, Changed }
import ./count { Votes }
import ./races { Race }
import ./setup { Code, ListedCentralCount, ListedPrecinct, Name, PreviousResult, Setup, SetupForm }

pub data PrecinctRow { race_id: Int, listed: ListedPrecinct, boundary_change: Int? }
pub PrecinctRow is Row

// In both of these, the votes are in the order of `setup.all_parties`.
pub data PreviousRow { race_id: Int, code: Code, votes: List<Votes>, boundary_change: Int? }
pub PreviousRow is Row
pub data CentralRow { race_id: Int, code: Code, ballots: Votes, previous_votes: List<Votes> }
pub CentralRow is Row

// ## Saving

// Saves all of a setup but the race's own row.
pub fn save_ground(
  researcher: Researcher,
  lock: RaceLock,
  edit tx: Tx,
  race_id: Int,
  new: Setup,
  changed: Changed,
) {
  proved require setup.is_placed(changed, new)

  // Returns refer to precincts and central counts, so those that stay are updated where they are.
  precinct_table = access.precincts_to_load(researcher, lock)
  codes = new.precincts.map(listed => listed.code)
  tx.execute("""
    delete from {precinct_table}
    where race_id = {race_id} and code not in (select unnest({codes}::text[]))
    """)

  // The database checks its rules at each update, so a row that hasn't changed is left alone.
  _ = tx.insert_all(precinct_table, precinct_rows(race_id, new, changed), """
    (race_id, code) do update
    set kind = excluded.kind, registered = excluded.registered, boundary_change = excluded.boundary_change
    where (precinct.kind, precinct.registered, precinct.boundary_change)
      is distinct from (excluded.kind, excluded.registered, excluded.boundary_change)
    """)

  previous_table = access.previous_results_to_load(researcher, lock)
  tx.execute("delete from {previous_table} where race_id = {race_id}")
  _ = tx.insert_all(previous_table, previous_rows(race_id, new, changed))

  central_table = access.central_counts_to_load(researcher, lock)
  central_codes = new.central_counts.map(listed => listed.code)
  tx.execute(
    "delete from {central_table} where race_id = {race_id} and code <> all({central_codes}::text[])"
  )
  _ = tx.insert_all(central_table, central_rows(race_id, new), """
    (race_id, code) do update set ballots = excluded.ballots, previous_votes = excluded.previous_votes
    """)
}

// Each precinct is saved with the change that lists it, from which it later gets its area.
fn precinct_rows(race_id: Int, new: Setup, changed: Changed) -> List<PrecinctRow> {
  proved require setup.is_placed(changed, new)
  claim result.size == new.precincts.size and every at, saved in result {
    saved.race_id == race_id
      and saved.listed == new.precincts[at]
      and boundaries.is_listed_at(
        saved.boundary_change,
        saved.listed.code,
        new.boundary_changes.map(change => change.to),
      )
  }

  new.precincts.map(listed => {
    PrecinctRow { race_id, listed, boundary_change: changed.current.get(listed.code) }
  })
}

fn previous_rows(race_id: Int, new: Setup, changed: Changed) -> List<PreviousRow> {
  proved require setup.is_placed(changed, new)
  claim result.size == new.previous_results.size and every at, saved in result {
    saved.race_id == race_id
      and saved.code == new.previous_results[at].code
      and saved.votes == (new.parties + new.former_parties).map(
        name => new.previous_results[at].votes.get(name) else 0
      )
      and boundaries.is_listed_at(
        saved.boundary_change,
        saved.code,
        new.boundary_changes.map(change => change.from),
      )
  }

  all_parties = new.all_parties()
  new.previous_results.map(found => PreviousRow {
    race_id,
    code: found.code,
    votes: all_parties.map(name => found.votes.get(name) else 0),
    boundary_change: changed.previous.get(found.code),
  })
}

fn central_rows(race_id: Int, new: Setup) -> List<CentralRow> {
  all_parties = new.all_parties()
  new.central_counts.map(listed => CentralRow {
    race_id,
    code: listed.code,
    ballots: listed.ballots,
    previous_votes: all_parties.map(name => listed.previous_votes.get(name) else 0),
  })
}

// ## Reading

fn saved_precincts(edit tx: Tx, id: Int) -> List<PrecinctRow> {
  tx.all<PrecinctRow>("select * from {access.precincts()} where race_id = {id} order by code")
}

fn saved_previous(researcher: Researcher, edit tx: Tx, id: Int) -> List<PreviousRow> {
  tx.all<PreviousRow>(
    "select * from {access.previous_results(researcher.as_off_air())} where race_id = {id} order by code"
  )
}

pub fn saved_central_counts(researcher: Researcher, edit tx: Tx, id: Int) -> List<CentralRow> {
  tx.all<CentralRow>(
    "select * from {access.central_counts(researcher.as_analyst())} where race_id = {id} order by code"
  )
}

// Either side of a change may be empty.
pub fn has_boundary_changes(researcher: Researcher, edit tx: Tx, id: Int) -> Bool {
  tx.one<Int>("""
    select race_id from {access.precincts()} where race_id = {id} and boundary_change is not null
    union all
    select race_id from {access.previous_results(researcher.as_off_air())}
    where race_id = {id} and boundary_change is not null
    limit 1
    """)
    is not none
}

// Whether `new` would read back just as the race's setup does. It compares rows, since they leave
// out what a read doesn't show, such as the order that the precincts were sent in.
pub fn is_already_saved(
  researcher: Researcher,
  edit tx: Tx,
  race: Race,
  new: Setup,
  changed: Changed,
) -> Bool {
  proved require setup.is_placed(changed, new)

  new.name == race.name
    and new.parties == race.parties
    and new.former_parties == race.former_parties
    and are_same_rows(
      saved_precincts(edit tx, race.id),
      precinct_rows(race.id, new, changed),
      found => found.listed.code,
    )
    and are_same_rows(
      saved_previous(researcher, edit tx, race.id),
      previous_rows(race.id, new, changed),
      found => found.code,
    )
    and are_same_rows(
      saved_central_counts(researcher, edit tx, race.id),
      central_rows(race.id, new),
      found => found.code,
    )
}

// Both are sorted, since the database may order codes differently. That's done in place, as copies
// of the largest race's rows would take a lot of memory.
fn are_same_rows<T: Equal>(take saved: List<T>, take sent: List<T>, code: fn(T) -> Text) -> Bool {
  saved.sort_by(code)
  sent.sort_by(code)
  saved == sent
}

pub fn read_back(researcher: Researcher, edit tx: Tx, race: Race) -> SetupForm {
  precincts = saved_precincts(edit tx, race.id)
  previous = saved_previous(researcher, edit tx, race.id)

  all_parties = race.all_parties()
  previous_results = previous.map(found => {
    PreviousResult { code: found.code, votes: by_party_without_zeros(all_parties, found.votes) }
  })

  central_counts = saved_central_counts(researcher, edit tx, race.id)
    .map(found => ListedCentralCount {
      code: found.code,
      ballots: found.ballots,
      previous_votes: by_party_without_zeros(all_parties, found.previous_votes),
    })

  SetupForm {
    revision: race.revision,
    name: race.name,
    parties: race.parties,
    former_parties: race.former_parties,
    precincts: precincts.map(precinct => precinct.listed),
    previous_results,
    boundary_changes: boundary_changes(previous, precincts),
    central_counts,
  }
}

fn by_party_without_zeros(parties: [Name], votes: [Votes]) -> Map<Name, Votes> {
  var named = races.by_party(parties, votes)
  named.retain((_, total) => total > 0)
  named
}

fn boundary_changes(previous: [PreviousRow], precincts: [PrecinctRow]) -> List<Change> {
  var changes = List<Change>()
  for found in previous {
    at = found.boundary_change else continue
    changes.grow_to(at + 1, Change { from: [], to: [] })
    changes[at].from.push(found.code)
  }

  for precinct in precincts {
    at = precinct.boundary_change else continue
    changes.grow_to(at + 1, Change { from: [], to: [] })
    changes[at].to.push(precinct.listed.code)
  }

  changes
}
