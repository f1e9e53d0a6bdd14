// What researchers load for a race, and the checks that it has to pass.
import error
import json { Json }
import sql { Row }
import ./boundaries { Change, Changed, Election, Problem }
import ./count { Votes }

pub type Name = Text where 1 <= it.char_count() <= 100

// A code is part of a path, so it has no characters that would need escaping.
pub type Code = Text
  where 1 <= it.size <= 40 and it.bytes.all(c => c.is_letter() or c.is_digit() or c is '-' | '_'),
    "must be 1 to 40 letters, digits, dashes or underscores"

const max_parties = 50
const max_precincts = 20_000
const max_kinds = 100
const max_central_counts = 200

pub data ListedPrecinct { code: Code, kind: Name, registered: Votes }
pub ListedPrecinct is Json { kind as "type" }
pub ListedPrecinct is Row

// A party that's left out had no votes there.
pub data PreviousResult { code: Code, votes: Map<Name, Votes> }
pub PreviousResult is Json

// Votes that are counted away from the precincts, such as postal ones. It could hold `ballots` of
// them. `previous_votes` are given as a previous result's are.
pub data ListedCentralCount { code: Code, ballots: Votes, previous_votes: Map<Name, Votes> = Map() }
pub ListedCentralCount is Json

pub data Setup {
  name: Name,
  parties: List<Name>,
  former_parties: List<Name>,  // These stood last time, and aren't standing now.
  precincts: List<ListedPrecinct>,
  previous_results: List<PreviousResult>,
  boundary_changes: List<Change>,
  central_counts: List<ListedCentralCount>,
}

// The parties of both elections, in the order that previous votes are stored in.
pub fn all_parties(standing: [Name], former: [Name]) -> List<Name> { standing + former }

pub fn Setup.all_parties(self) -> List<Name> { all_parties(@parties, @former_parties) }

// A setup as it's sent and read back, in JSON. Only `unpack` has to know what may be left out.
pub data SetupForm {
  revision: Int?? = none,  // Unlike a list, this may be null, which is as if it were left out.
  name: Name,
  parties: List<Name>,
  former_parties: List<Name> = [],
  precincts: List<ListedPrecinct>,
  previous_results: List<PreviousResult>,
  boundary_changes: List<Change>? = none,
  central_counts: List<ListedCentralCount>? = none,
}

pub SetupForm is Json { null_is_none = false }

// A setup, with what else its form said. That matters only if it's to replace another.
pub data Submission {
  setup: Setup,
  revision: Int?,  // The revision that this copy was read at.

  // A list that's left out is empty in `setup`, but that doesn't ask for a saved one to be emptied.
  omits_boundary_changes: Bool,
  omits_central_counts: Bool,
}

// This moves the lists, since a copy of the largest would take a lot of memory.
pub fn SetupForm.unpack(take self) -> Submission {
  claim every named: Int {
    (result.revision == named) == (@revision == some(some(named)))
  }

  claim result.omits_boundary_changes == (@boundary_changes is none)
  claim result.omits_central_counts == (@central_counts is none)
  claim result.setup.precincts == @precincts
  claim result.setup.central_counts == (@central_counts else [])

  SetupForm {
    revision,
    name,
    parties,
    former_parties,
    precincts,
    previous_results,
    boundary_changes,
    central_counts,
  } = take self

  Submission {
    revision: revision else none,
    omits_boundary_changes: boundary_changes is none,
    omits_central_counts: central_counts is none,
    setup: Setup {
      name,
      parties,
      former_parties,
      precincts,
      previous_results,
      boundary_changes: boundary_changes else List(),
      central_counts: central_counts else List(),
    },
  }
}

// The error for a field that's well formed, but doesn't agree with the rest of the race.
pub fn invalid(field: Str, reason: error.Sentence) -> error.Error {
  error.with_field(error.new(422, reason), field)
}

// Checks the whole setup, and returns which precincts are in which boundary change.
pub fn Setup.validate(self) -> Changed {
  claim if succeeds { is_placed(result, self) }

  // Anything that was listed twice would have its votes counted twice.
  claim if succeeds {
    has_no_repeats(@parties + @former_parties)
      and has_no_repeats(@precincts.map(precinct => precinct.code))
      and has_no_repeats(@previous_results.map(found => found.code))
      and has_no_repeats(@central_counts.map(central => central.code))
  }

  @check_sizes()
  @check_parties()
  @check_characters()
  previous = @previous_results.map(found => found.code)
  current = @precincts.map(precinct => precinct.code)
  refuse_repeats("previous_results", previous)
  refuse_repeats("precincts", current)
  refuse_repeats("central_counts", @central_counts.map(central => central.code))
  boundaries.place(previous, current, @boundary_changes) catch problem { fail explain(problem) }
}

pub spec fn is_placed(changed: Changed, setup: Setup) -> Bool {
  boundaries.is_placed(
    changed,
    setup.previous_results.map(found => found.code),
    setup.precincts.map(precinct => precinct.code),
    setup.boundary_changes,
  )
}

spec fn has_no_repeats(names: [Text]) -> Bool {
  every at in 0..names.size { not names[..at].has(names[at]) }
}

fn Setup.check_sizes(self) {
  if not (2 <= @parties.size <= max_parties) {
    fail invalid("parties", "must list 2 to {max_parties} parties")
  }

  if not (1 <= @precincts.size <= max_precincts) {
    fail invalid("precincts", "must list 1 to {max_precincts} precincts")
  }

  if Set.of(@precincts.map(precinct => precinct.kind)).size > max_kinds {
    fail invalid("precincts", "must have at most {max_kinds} types")
  }

  if @former_parties.size > max_parties {
    fail invalid("former_parties", "must list at most {max_parties} parties")
  }

  if @previous_results.size > max_precincts {
    fail invalid("previous_results", "must list at most {max_precincts} precincts")
  }

  if @central_counts.size > max_central_counts {
    fail invalid("central_counts", "must list at most {max_central_counts} central counts")
  }
}

fn Setup.check_parties(self) {
  refuse_repeats("parties", @parties)
  refuse_repeats("former_parties", @former_parties)
  if @former_parties.find_where(name => @parties.has(name)) is some(at) {
    fail invalid("former_parties[{at}]", "is still standing")
  }

  known = Set.of(@all_parties())
  for at, previous in @previous_results {
    refuse_unknown("previous_results[{at}].votes", previous.votes, known)
  }

  for at, central in @central_counts {
    refuse_unknown("central_counts[{at}].previous_votes", central.previous_votes, known)
  }
}

fn refuse_unknown(field: Str, votes: Map<Name, Votes>, known: Set<Name>) {
  for name, _ in votes {
    if not known.has(name) {
      fail invalid("{field}.{name}", "isn't in parties or former_parties")
    }
  }
}

// Postgres would refuse these too, but not until the setup had passed every other check.
fn Setup.check_characters(self) {
  names = @all_parties() + @precincts.map(precinct => precinct.kind)
  if @name.has('\0') or names.any(name => name.has('\0')) {
    fail error.bad_request("a name or a type can't have a NUL character")
  }
}

fn refuse_repeats(field: Str, names: [Text]) {
  if find_repeat(names) is some(at) { fail invalid("{field}[{at}]", "is listed twice") }
}

// Returns the position of the first name that repeats an earlier one.
pub fn find_repeat(names: [Text]) -> Int? {
  claim if result is some(at) { 0 <= at < names.size and names[..at].has(names[at]) }
  claim if result is none { has_no_repeats(names) }

  var seen = Set<Text>()
  for at, name in names {
    if seen.has(name) { return at }
    seen.add(name)
  }

  none
}

table list_field(election: Election) -> Str {
  :previous => "previous_results"
  :current  => "precincts"
}

table change_field(election: Election) -> Str {
  :previous => "from"
  :current  => "to"
}

fn explain(problem: Problem) -> error.Error {
  match problem {
    :empty_change(change) => invalid("boundary_changes[{change}]", "lists no precincts")
    :unknown_precinct(election, change, at) => invalid(
      "boundary_changes[{change}].{change_field(election)}[{at}]",
      "isn't a precinct of the {election} election",
    )
    :listed_twice(election, change, at) => invalid(
      "boundary_changes[{change}].{change_field(election)}[{at}]",
      "is listed twice, and changes that share a precinct must be given as one",
    )
    :unaccounted_for(election, at) => invalid(
      "{list_field(election)}[{at}]",
      "has no unchanged match in the other election, so a boundary change must list it",
    )
  }
}
