// A race and its parties, which every other route starts from.
import error
import json { Json }
import sql { Row }
import server/db { Page, Tx }
import server/http { SignedIn }
import server/owned
import server/verbs { Verbs }
import ./access { Bearer }
import ./count { Votes }
import ./setup { Name }
import ./swing { Field }

// For routes that read or write all of a race's precincts, or every party's swing in a page of
// them.
pub const whole_race = http.Options { cpu: 10s }

pub fn add_routes(edit router: http.Router<Bearer>) { router.read("GET /races", list_races) }

pub data Race {
  id: Int,
  revision: Int,  // Each change of the setup adds 1.
  name: Name,
  parties: List<Name>,
  former_parties: List<Name>,
}

pub Race is Row

pub fn Race.all_parties(self) -> List<Name> { setup.all_parties(@parties, @former_parties) }

pub fn Race.field(self) -> Field {
  claim result.standing == @parties.size, result.all == (@parties + @former_parties).size

  Field { standing: @parties.size, all: @parties.size + @former_parties.size }
}

pub fn find(edit tx: Tx, id: Int) -> Race { error.found(tx.find<Race>(access.races(), id)) }

// Votes are stored in the order of the parties, and sent by name.
pub fn by_party(parties: [Name], votes: [Votes]) -> Map<Name, Votes> {
  require votes.size == parties.size

  var named = Map<Name, Votes>()
  for party, name in parties { named[name] = votes[party] }
  named
}

data RaceSummary is Json, Row { id: Int, name: Text, parties: List<Text> }

fn list_races(_: SignedIn<Bearer>, paging: owned.Wanted<100>) -> Page<RaceSummary> {
  db.page<RaceSummary>(access.races(), "id", paging.page())
}
