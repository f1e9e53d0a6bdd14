// Clerks enter the return of each precinct and central count, and correct it. A correction replaces
// the current return, and every revision is also kept in a log.
import error
import json { Json }
import sql { Row }
import server/db { Page, Tx }
import server/http
import server/owned
import server/verbs { Verbs }
import ./access { Ballots, Bearer, Clerk, OffAir, RaceLock }
import ./count { Votes }
import ./current_returns { PlacedPrecinct, Return, Source, all_current, find_current, with_returns }
import ./own_swing
import ./races
import ./setup { Name }
import ./swing { PartySwing }

pub fn add_routes(edit router: http.Router<Bearer>) {
  router.with(races.whole_race, group => group.query("GET /races/:id/precincts", list_precincts))
  router.change("PUT /races/:id/precincts/:code/return", enter_precinct)
  router.query("GET /races/:id/precincts/:code/returns", list_precinct_revisions)
  router.query("GET /races/:id/central_counts", list_central_counts)
  router.change("PUT /races/:id/central_counts/:code/return", enter_central_count)
  router.query("GET /races/:id/central_counts/:code/returns", list_central_revisions)
}

// ## Listing the current returns

data PrecinctView {
  code: Text,
  kind: Text,
  registered: Int,
  revision: Int,
  votes: Map<Name, Votes>?,
  is_complete: Bool,
  swing: List<PartySwing>?,
}

PrecinctView is Json {
  kind as "type"
  writes_null = true
}

fn list_precincts(
  viewer: OffAir,
  edit tx: Tx,
  id: Int,
  paging: owned.Wanted<1000>,
) -> Page<PrecinctView> {
  claim if succeeds {
    last races.find(_, id) returned race
      and last Tx.page<PlacedPrecinct>(_, _, _, _) returned page
      and last Tx.all<Return>(_, _) returned entered
      and last own_swing.find_past(_, _, id, _) returned past
      and result.items.size == page.items.size
      and every at, found in with_returns(page.items, entered, row => row.code) {
        result.items[at].code == found.listed.code
          and result.items[at].swing == own_swing.swing_of(race, found, past)
      }
  }

  race = races.find(edit tx, id)
  page = tx.page<PlacedPrecinct>(access.precincts().where("race_id = {id}"), "code", paging.page())
  codes = page.items.map(precinct => precinct.code)
  entered = tx.all<Return>(
    "select * from {access.returns()} where race_id = {id} and code = any({codes}::text[])"
  )

  complete = entered.filter(current => current.is_complete).map(current => current.code)
  past = own_swing.find_past(viewer, edit tx, id, complete)
  items = with_returns(page.items, entered, row => row.code).map(found => PrecinctView {
    code: found.listed.code,
    kind: found.listed.kind,
    registered: found.listed.registered,
    revision: found.revision,
    votes: found.votes.map(votes => races.by_party(race.parties, votes)),
    is_complete: found.is_complete,
    swing: own_swing.swing_of(race, found, past),
  })

  Page { items, next: page.next }
}

data CentralCountView {
  code: Text,
  ballots: Int,
  revision: Int,
  votes: Map<Name, Votes>?,
  is_complete: Bool,
}

CentralCountView is Json { writes_null = true }

fn list_central_counts(
  _: OffAir,
  edit tx: Tx,
  id: Int,
  paging: owned.Wanted<1000>,
) -> Page<CentralCountView> {
  race = races.find(edit tx, id)
  page = tx.page<Ballots>(access.central_ballots(id), "code", paging.page())
  entered = all_current(edit tx, id, :central_count)
  items = with_returns(page.items, entered, row => row.code).map(found => CentralCountView {
    code: found.listed.code,
    ballots: found.listed.ballots,
    revision: found.revision,
    votes: found.votes.map(votes => races.by_party(race.parties, votes)),
    is_complete: found.is_complete,
  })

  Page { items, next: page.next }
}

// ## Entering a return

data Entry is Json {
  votes: Map<Name, Votes>,  // The totals so far, and not what's been added to them.
  is_complete: Bool,
  replaces: Size = 0,  // The revision that the clerk is correcting, or 0 for a first return.
  confirms_no_votes: Bool = false,  // The clerk means it, if this is complete and has no votes.
}

data Entered is Json { revision: Int }

fn enter_precinct(clerk: Clerk, edit tx: Tx, id: Int, code: Str, entry: Entry) -> Entered {
  enter(clerk, edit tx, id, :precinct, code, entry)
}

fn enter_central_count(clerk: Clerk, edit tx: Tx, id: Int, code: Str, entry: Entry) -> Entered {
  enter(clerk, edit tx, id, :central_count, code, entry)
}

fn enter(clerk: Clerk, edit tx: Tx, id: Int, source: Source, code: Str, entry: Entry) -> Entered {
  // What a return is checked against is read under this race's lock.
  claim before races.find(_, _) { access.lock_race(_, _, id) returned _ }
  claim before find_limit(_, _, _, _) { access.lock_race(_, _, id) returned _ }
  claim before Tx.one<Return>(_, _) { access.lock_race(_, _, id) returned _ }
  claim before has_central_return(_, _) { access.lock_race(_, _, id) returned _ }
  claim before find_room(_, _) { access.lock_race(_, _, id) returned _ }

  // A return fits its own limit. If there are central votes, what it adds also fits the race's
  // room.
  claim before save_return(_, _, _, _, _, saved) {
    last find_limit(_, id, source, code) returned limit and saved.votes.sum() <= limit
  }

  claim before save_return(_, _, _, _, _, saved) {
    (source == :precinct and last has_central_return(_, id) returned false)
      or (last find_room(_, id) returned room
        and last find_current(_, id, source, code) returned replaced
        and saved.votes.sum() <= room + if replaced is some(was) { was.votes.sum() } else { 0 })
  }

  // A count that could hold votes is closed with none only if the clerk confirms that.
  claim before save_return(_, _, _, race_id, saved_source, saved) {
    race_id == id
      and saved_source == source
      and saved.code == code
      and last find_limit(_, id, source, code) returned limit
      and if saved.is_complete and limit > 0 {
        entry.confirms_no_votes or saved.votes.any(total => total > 0)
      }
  }

  lock = access.lock_race(clerk.by, edit tx, id)
  limit = find_limit(edit tx, id, source, code)
  votes = in_party_order(entry.votes, races.find(edit tx, id).parties)
  check_limit(source, votes, limit)
  current = find_current(edit tx, id, source, code)
  check_room(edit tx, id, source, votes, current)

  // A retry, or a second clerk with the same sheet, has nothing to correct.
  if current is some(same) and same.votes == votes and same.is_complete == entry.is_complete {
    return Entered { revision: same.revision }
  }

  latest = current?.revision else 0
  check_not_stale(source, entry, latest)
  check_confirmed(entry, votes, limit)

  new = Return { code, revision: latest + 1, votes, is_complete: entry.is_complete }
  save_return(clerk, lock, edit tx, id, source, new)
  Entered { revision: new.revision }
}

fn check_limit(source: Source, votes: [Votes], limit: Votes) {
  if votes.sum() > limit {
    fail setup.invalid("votes", "add up to more than the {limit} {source.limit}")
  }
}

// What a return adds to the one that it replaces has to fit the race's room, which is its
// registered voters less its counted votes.
fn check_room(edit tx: Tx, id: Int, source: Source, votes: [Votes], replaced: Return?) {
  // Without central votes, each precinct's own register keeps the race within its room.
  is_room_shared = source == :central_count or has_central_return(edit tx, id)
  added = votes.sum() - (replaced.map(was => was.votes.sum()) else 0)
  if is_room_shared and added > find_room(edit tx, id) {
    fail setup.invalid("votes", "would give the race more votes than registered voters")
  }
}

// Without this, a request that was delayed could undo a correction.
fn check_not_stale(source: Source, entry: Entry, latest: Int) {
  if entry.replaces != latest {
    fail error.conflict(
      "to correct this {source.title}, `replaces` must be {latest}",
      code: "stale",
    )
  }
}

// Without this, an unfilled form would take all of its voters or ballots out of what's outstanding.
fn check_confirmed(entry: Entry, votes: [Votes], limit: Votes) {
  is_closed_empty = entry.is_complete and votes.all(total => total == 0)
  if is_closed_empty and limit > 0 and not entry.confirms_no_votes {
    refusal = error.new(
      422,
      "are all 0: if that's right, set `confirms_no_votes` to true",
      code: "needs_confirming",
    )
    fail error.with_field(refusal, "votes")
  }
}

fn save_return(
  clerk: Clerk,
  lock: RaceLock,
  edit tx: Tx,
  race_id: Int,
  source: Source,
  new: Return,
) {
  match source {
    :precinct => {
      log = access.return_log_to_add_to(clerk, lock)
      save_into(access.returns_to_enter(clerk, lock), log, clerk, edit tx, race_id, new)
    }
    :central_count => {
      log = access.central_log_to_add_to(clerk, lock)
      save_into(access.central_returns_to_enter(clerk, lock), log, clerk, edit tx, race_id, new)
    }
  }
}

fn save_into<R: sql.Named, L: sql.Named>(
  returns: sql.Writable<R, sql.Everyone>,
  log: sql.Writable<L, sql.Everyone>,
  clerk: Clerk,
  edit tx: Tx,
  race_id: Int,
  new: Return,
) {
  Return { code, revision, votes, is_complete } = new
  tx.execute("""
    insert into {returns} (race_id, code, revision, votes, is_complete)
    values ({race_id}, {code}, {revision}, {votes}::bigint[], {is_complete})
    on conflict (race_id, code) do update
    set revision = excluded.revision, votes = excluded.votes, is_complete = excluded.is_complete
    """)

  tx.execute("""
    insert into {log} (race_id, code, revision, votes, is_complete, entered_by)
    values ({race_id}, {code}, {revision}, {votes}::bigint[], {is_complete}, {clerk.account_id})
    """)
}

// A party that's left out isn't taken to have no votes, since the clerk may have skipped a line.
fn in_party_order(votes: Map<Name, Votes>, parties: [Name]) -> List<Votes> {
  claim succeeds
    == ((every name, _ in votes { parties.has(name) })
      and every name in parties { votes.has(name) })
  claim if succeeds {
    result.size == parties.size and every at, name in parties { votes.get(name) == result[at] }
  }

  for name, _ in votes {
    if not parties.has(name) {
      fail setup.invalid("votes.{name}", "isn't standing in this race")
    }
  }

  parties.map(name => votes.get(name) else fail setup.invalid("votes.{name}", "is missing"))
}

// Returns a precinct's registered voters, or a central count's ballots. It fails with 404 if the
// race has no such code.
fn find_limit(edit tx: Tx, id: Int, source: Source, code: Str) -> Votes {
  error.found(match source {
    :precinct => tx.one<Votes>(
      "select registered from {access.precincts()} where race_id = {id} and code = {code}"
    )
    :central_count =>
      tx.one<Votes>("select ballots from {access.central_ballots(id)} listed where code = {code}")
  })
}

fn has_central_return(edit tx: Tx, id: Int) -> Bool {
  tx.one<Text>("select code from {access.central_returns()} where race_id = {id} limit 1")
    is not none
}

// Returns the race's registered voters less its counted votes.
fn find_room(edit tx: Tx, id: Int) -> Int {
  tx.one<Int>("""
    select (
      (select coalesce(sum(registered), 0) from {access.precincts()} where race_id = {id})
      - (select coalesce(sum(total), 0) from {access.returns()} where race_id = {id})
      - (select coalesce(sum(vote), 0) from {access.central_returns()}, unnest(votes) vote where race_id = {id})
    )::bigint
    """)
    else panic("a select with no table has one row")
}

// ## Listing revisions

data Logged is Row {
  revision: Int,
  votes: List<Votes>,
  is_complete: Bool,
  entered_by: Int,
  entered_at: Moment,
}

data Revision is Json {
  revision: Int,
  votes: Map<Name, Votes>,
  is_complete: Bool,
  entered_by: Int,
  entered_at: Moment,
}

fn list_precinct_revisions(
  _: OffAir,
  edit tx: Tx,
  id: Int,
  code: Str,
  paging: owned.Wanted<100>,
) -> Page<Revision> {
  list_revisions(edit tx, id, :precinct, code, paging.page())
}

fn list_central_revisions(
  _: OffAir,
  edit tx: Tx,
  id: Int,
  code: Str,
  paging: owned.Wanted<100>,
) -> Page<Revision> {
  list_revisions(edit tx, id, :central_count, code, paging.page())
}

// The current return comes first.
fn list_revisions(
  edit tx: Tx,
  id: Int,
  source: Source,
  code: Str,
  wanted: db.PageRequest,
) -> Page<Revision> {
  race = races.find(edit tx, id)
  check_exists(edit tx, id, source, code)
  page = match source {
    :precinct => tx.page<Logged>(
      access.return_log().where("race_id = {id} and code = {code}"),
      "revision desc",
      wanted,
    )
    :central_count => tx.page<Logged>(
      access.central_log().where("race_id = {id} and code = {code}"),
      "revision desc",
      wanted,
    )
  }

  items = page.items.map(logged => Revision {
    revision: logged.revision,
    votes: races.by_party(race.parties, logged.votes),
    is_complete: logged.is_complete,
    entered_by: logged.entered_by,
    entered_at: logged.entered_at,
  })

  Page { items, next: page.next }
}

// An unknown code has an empty log, just as a code with no return does, but it has to get 404.
fn check_exists(edit tx: Tx, id: Int, source: Source, code: Str) {
  _ = find_limit(edit tx, id, source, code)
}
