// Researchers load a race: its parties, and its precincts with their registered voters.
import error
import json { Json }
import sql { Row }
import server/db { Page, Tx }
import server/http { Created, SignedIn }
import server/owned
import server/row
import server/verbs { Verbs }
import ./access { Researcher }
import ./count { Votes }
import ./setup { ListedPrecinct, Name, Setup }

// For routes that read or write all of a race's precincts.
pub const whole_race = http.Options { cpu: 10s }

pub fn add_routes(edit router: http.Router<Text>) {
  router.read("GET /races", list_races)
  router.with(http.Options { ..whole_race, max_body: 16 << 20 }, group => {
    group.change("POST /races", add_race)
  })

  router.with(whole_race, group => group.query("GET /races/:id/setup", show_setup))
}

pub data Race { id: Int, name: Name, parties: List<Name> }
pub Race is Json
pub Race is Row

pub fn find(edit tx: Tx, id: Int) -> Race { error.found(tx.find<Race>(access.races(), id)) }

// Votes are stored in the order of the parties, and sent by name.
pub fn by_party(parties: [Name], votes: [Votes]) -> Map<Name, Votes> {
  require votes.size == parties.size

  var named = Map<Name, Votes>()
  for party, name in parties { named[name] = votes[party] }
  named
}

fn list_races(_: SignedIn<Text>, paging: owned.Wanted<100>) -> Page<Race> {
  db.page<Race>(access.races(), "id", paging.page())
}

data Added is Json, Row { id: Int }
data PrecinctRow is Row { race_id: Int, listed: ListedPrecinct }

fn add_race(researcher: Researcher, edit tx: Tx, new: Setup) -> Created<Added> {
  new.validate()
  added = row.required(tx.execute_one<Added>("""
    insert into {access.races_to_load(researcher)} (name, parties)
    values ({new.name}, {new.parties}::text[]) returning *
    """))

  rows = new.precincts.map(listed => PrecinctRow { race_id: added.id, listed })
  _ = tx.insert_all(access.precincts_to_load(researcher), rows)
  Created(added)
}

fn show_setup(_: Researcher, edit tx: Tx, id: Int) -> Setup {
  race = find(edit tx, id)
  precincts = tx.all<ListedPrecinct>(
    "select code, kind, registered from {access.precincts()} where race_id = {id} order by code"
  )

  Setup { name: race.name, parties: race.parties, precincts }
}
