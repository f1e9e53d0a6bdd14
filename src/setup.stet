// What researchers load for a race, and the checks that it has to pass.
import error
import json { Json }
import sql { Row }
import ./count { Votes }

pub type Name = Text where 1 <= it.char_count() <= 100

// A precinct's code is part of a path, so it has no characters that would need escaping.
pub type Code = Text
  where 1 <= it.size <= 40 and it.bytes.all(c => c.is_letter() or c.is_digit() or c is '-' | '_'),
    "must be 1 to 40 letters, digits, dashes or underscores"

const max_parties = 50
const max_precincts = 20_000
const max_kinds = 100

pub data ListedPrecinct { code: Code, kind: Name, registered: Votes }
pub ListedPrecinct is Json { kind as "type" }
pub ListedPrecinct is Row

pub data Setup { name: Name, parties: List<Name>, precincts: List<ListedPrecinct> }

pub Setup is Json

// The error for a field that's well formed, but doesn't agree with the rest of the race.
pub fn invalid(field: Str, reason: error.Sentence) -> error.Error {
  error.with_field(error.new(422, reason), field)
}

pub fn Setup.validate(self) {
  if not (2 <= @parties.size <= max_parties) {
    fail invalid("parties", "must list 2 to {max_parties} parties")
  }

  if not (1 <= @precincts.size <= max_precincts) {
    fail invalid("precincts", "must list 1 to {max_precincts} precincts")
  }

  if Set.of(@precincts.map(precinct => precinct.kind)).size > max_kinds {
    fail invalid("precincts", "must have at most {max_kinds} types")
  }

  refuse_repeats("parties", @parties)
  refuse_repeats("precincts", @precincts.map(precinct => precinct.code))
}

fn refuse_repeats(field: Str, names: [Text]) {
  var seen = Set<Text>()
  for at, name in names {
    if seen.has(name) { fail invalid("{field}[{at}]", "is listed twice") }
    seen.add(name)
  }
}
