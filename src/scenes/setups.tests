// The setups that scenes load, and the edits that they make to them. These types allow anything
// that JSON does, so that a scene can send an invalid setup.
import json { Json }

pub type Votes = Map<Text, Int>

pub data Precinct { code: Text, kind: Text, registered: Int }
pub data Previous { code: Text, votes: Votes }
pub data Change { from: List<Text>, to: List<Text> }
pub data Central { code: Text, ballots: Int, previous_votes: Votes? = none }

// Whatever is none is left out of the JSON.
pub data Setup {
  revision: Int? = none,
  name: Text,
  parties: List<Text> = ["Amber", "Blue"],
  former_parties: List<Text>? = none,
  precincts: List<Precinct>,
  previous_results: List<Previous>,
  boundary_changes: List<Change>? = none,
  central_counts: List<Central>? = none,
}

pub Precinct is Json { kind as "type" }
pub Setup is Json

pub fn Setup.json(self) -> Text { json.encode(self) }

pub fn votes(amber: Int, blue: Int, green: Int? = none) -> Votes {
  var named = Votes()
  named["Amber"] = amber
  named["Blue"] = blue
  if green is some(given) { named["Green"] = given }
  named
}

pub fn change(from: List<Text>, to: List<Text>) -> Change { Change { from, to } }

// ## Edits

// Each edit returns a changed copy, and panics if the setup doesn't have the code that it's given.
fn position<T>(items: [T], code: Str, code_of: fn(T) -> Text) -> Int {
  items.find_where(item => code_of(item) == code) else panic("the setup has no such code")
}

fn Setup.precinct_at(self, code: Str) -> Int { position(@precincts, code, found => found.code) }

fn Setup.previous_at(self, code: Str) -> Int {
  position(@previous_results, code, found => found.code)
}

fn Setup.edit_central(take self, code: Str, change_it: fn(edit Central)) -> Setup {
  var counts: List<Central> = @central_counts else []
  at = position(counts, code, found => found.code)
  change_it(edit counts[at])
  @with_central_counts(counts)
}

pub fn Setup.at_revision(self, revision: Int?) -> Setup { Setup { ..self, revision } }
pub fn Setup.named(self, name: Text) -> Setup { Setup { ..self, name } }
pub fn Setup.with_parties(self, parties: List<Text>) -> Setup { Setup { ..self, parties } }

pub fn Setup.with_former_parties(self, former_parties: List<Text>?) -> Setup {
  Setup { ..self, former_parties }
}

// Renames a standing or a former party, in the previous results too.
pub fn Setup.with_party_name(self, party: Str, new_name: Text) -> Setup {
  Setup {
    ..self,
    parties: @parties.map(name => renamed(name, party, new_name)),
    former_parties: @former_parties.map(all => all.map(name => renamed(name, party, new_name))),
    previous_results: @previous_results.map(found => Previous {
      ..found,
      votes: Map.of_pairs(
        found.votes.map((name, total) => (renamed(name, party, new_name), total))
      ),
    }),
  }
}

fn renamed(name: Text, from: Str, to: Text) -> Text {
  if name == from { to } else { name }
}

pub fn Setup.with_changes(self, boundary_changes: List<Change>?) -> Setup {
  Setup { ..self, boundary_changes }
}

pub fn Setup.with_central_counts(self, central_counts: List<Central>?) -> Setup {
  Setup { ..self, central_counts }
}

pub fn Setup.with_voters(take self, code: Str, registered: Int) -> Setup {
  @precincts[@precinct_at(code)].registered = registered
  self
}

pub fn Setup.with_type(take self, code: Str, kind: Text) -> Setup {
  @precincts[@precinct_at(code)].kind = kind
  self
}

pub fn Setup.with_precinct_code(take self, code: Str, new_code: Text) -> Setup {
  @precincts[@precinct_at(code)].code = new_code
  self
}

pub fn Setup.without_precinct(take self, code: Str) -> Setup {
  _ = @precincts.remove(@precinct_at(code))
  self
}

pub fn Setup.with_previous(take self, code: Str, previous_votes: Votes) -> Setup {
  @previous_results[@previous_at(code)].votes = previous_votes
  self
}

pub fn Setup.with_previous_code(take self, code: Str, new_code: Text) -> Setup {
  @previous_results[@previous_at(code)].code = new_code
  self
}

pub fn Setup.without_previous(take self, code: Str) -> Setup {
  _ = @previous_results.remove(@previous_at(code))
  self
}

pub fn Setup.with_ballots(self, code: Str, ballots: Int) -> Setup {
  @edit_central(code, found => found.ballots = ballots)
}

pub fn Setup.with_central_previous(self, code: Str, previous_votes: Votes?) -> Setup {
  @edit_central(code, found => found.previous_votes = previous_votes)
}

pub fn Setup.without_central(self, code: Str) -> Setup {
  var counts: List<Central> = @central_counts else []
  _ = counts.remove(position(counts, code, found => found.code))
  @with_central_counts(counts)
}

pub fn Setup.with_central_code(self, code: Str, new_code: Text) -> Setup {
  @edit_central(code, found => found.code = new_code)
}

// ## Regions

// Each precinct has its code, its voters and its previous votes. They're all of one type.
pub fn towns(ground: [(Str, Int, Votes)]) -> Setup {
  Setup {
    name: "Smallshire",
    former_parties: ["Green"],
    precincts: ground.map(((code, registered, _)) => Precinct { code, kind: "town", registered }),
    previous_results: ground.map(((code, _, previous)) => Previous { code, votes: previous }),
  }
}

// Amber does well in the country, and Blue in the city, which has most of the voters. U2 has
// been split in two, and Green no longer stands.
pub fn lakeshire() -> Setup {
  Setup {
    name: "Lakeshire",
    former_parties: ["Green"],
    precincts: [
      Precinct { code: "R1", kind: "rural", registered: 200 },
      Precinct { code: "R2", kind: "rural", registered: 200 },
      Precinct { code: "U1", kind: "urban", registered: 1000 },
      Precinct { code: "U2a", kind: "urban", registered: 500 },
      Precinct { code: "U2b", kind: "urban", registered: 500 },
    ],
    previous_results: [
      Previous { code: "R1", votes: votes(75, 25) },
      Previous { code: "R2", votes: votes(65, 35) },
      Previous { code: "U1", votes: votes(150, 350) },
      Previous { code: "U2", votes: votes(200, 250, green: 50) },
    ],
    boundary_changes: [city_split()],
  }
}

pub fn city_split() -> Change { change(["U2"], ["U2a", "U2b"]) }
pub fn rural_redrawing() -> Change { change(["R1", "R2"], ["R1", "R2"]) }

// The split precinct is now the second boundary change, so one setup's old precincts with the
// other's new ones would compare the city with the country. Its parties and its past differ too.
pub fn redrawn_lakeshire() -> Setup {
  lakeshire()
    .with_changes([rural_redrawing(), city_split()])
    .with_former_parties(["Gray", "Green"])
    .with_previous("U1", votes(100, 350))
}

// Adds two central counts to one of Lakeshire's setups. The first shares its code with a precinct.
pub fn Setup.with_two_central_counts(self) -> Setup {
  @with_central_counts([
    Central { code: "U1", ballots: 1500, previous_votes: votes(10, 30) },
    Central { code: "late", ballots: 150 },
  ])
}

// Blue does well by post. The central counts aren't in order of code.
pub fn postshire() -> Setup {
  towns([("A", 1000, votes(250, 250)), ("B", 1000, votes(250, 250))])
    .with_former_parties(none)
    .with_central_counts([
      Central { code: "provisional", ballots: 20 },
      Central { code: "postal", ballots: 600, previous_votes: votes(40, 360) },
    ])
}

// Amber won A, and Blue won B by more.
pub fn two_towns() -> Setup {
  towns([("A", 1000, votes(300, 200)), ("B", 1000, votes(100, 400))])
}

// A central count of 300 ballots, with no previous votes.
pub fn Setup.with_postal(self) -> Setup {
  @with_central_counts([Central { code: "postal", ballots: 300 }])
}

// B is Blue's stronghold, where few voted last time.
pub fn twoshire() -> Setup {
  towns([("A", 500, votes(250, 100)), ("B", 1000, votes(10, 60))]).with_former_parties(none)
}

// Postshire with one central count, which has 700 ballots.
pub fn crowded_postshire() -> Setup {
  postshire().without_central("provisional").with_ballots("postal", 700)
}
