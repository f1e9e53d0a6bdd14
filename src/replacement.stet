// The checks that a valid setup also has to pass, before it replaces a race's current one.
import error
import sql { Row }
import server/db { Tx }
import ./access { Researcher }
import ./count { Votes }
import ./current_returns { Return, Source, all_current }
import ./races { Race }
import ./setup { Setup, Submission }
import ./setup_rows { has_boundary_changes, saved_central_counts }

// Losing either list could hide uncounted ballots, or have the swing compare other ground.
pub fn check_lists_left_out(researcher: Researcher, edit tx: Tx, id: Int, sent: Submission) {
  if sent.omits_boundary_changes and has_boundary_changes(researcher, edit tx, id) {
    fail left_out("boundary_changes")
  }

  if sent.omits_central_counts and not saved_central_counts(researcher, edit tx, id).is_empty() {
    fail left_out("central_counts")
  }
}

fn left_out(list: Str) -> error.Error {
  setup.invalid(list, "has entries in the current setup, so send those, or [] to delete them")
}

// The most votes that a precinct or a central count may have: its registered voters or its ballots.
data Limit is Row { code: Text, most: Votes }

pub fn check_against_returns(edit tx: Tx, race: Race, new: Setup) {
  // The race is left with a registered voter for each vote, from its precincts or its central
  // counts.
  spec new_ballots =
    new.central_counts.map(listed => Limit { code: listed.code, most: listed.ballots })
  claim if succeeds {
    last all_current(_, race.id, :precinct) returned local
      and last all_current(_, race.id, :central_count) returned central
      and check_limits(:central_count, central, _, new_ballots) returned _
      and local.sum(found => found.votes.sum()) + central.sum(found => found.votes.sum())
        <= new.precincts.sum(precinct => precinct.registered)
  }

  local = all_current(edit tx, race.id, :precinct)
  central = all_current(edit tx, race.id, :central_count)
  counted = local.sum(found => found.votes.sum()) + central.sum(found => found.votes.sum())

  // A return's votes are stored in the order of the parties.
  if local.size + central.size > 0 and new.parties != race.parties {
    fail conflict("parties", "can't change once there's a return")
  }

  // Both kinds have the same rules. They differ only in which of several faults is named: precincts
  // go in the order of the setup, and central counts in that of their returns.
  registers = new.precincts.map(listed => Limit { code: listed.code, most: listed.registered })
  ballots = new.central_counts.map(listed => Limit { code: listed.code, most: listed.ballots })
  check_limits(
    :precinct,
    in_order_of(registers, local),
    saved_limits(edit tx, race.id, :precinct),
    registers,
  )
  check_limits(:central_count, central, saved_limits(edit tx, race.id, :central_count), ballots)

  if counted > new.precincts.sum(precinct => precinct.registered) {
    fail conflict(
      "precincts",
      "have fewer registered voters than the race's {counted} counted votes",
    )
  }
}

// Whatever has a return stays in the setup, with a limit that holds its votes. If the return is
// complete, the limit can't rise, since the added voters or ballots wouldn't be outstanding.
fn check_limits(source: Source, returned: [Return], saved: Map<Text, Votes>, new: [Limit]) {
  claim if succeeds {
    every found in returned {
      any listed in new {
        listed.code == found.code
          and found.votes.sum() <= listed.most
          and if found.is_complete and saved.get(found.code) is some(was) { listed.most <= was }
      }
    }
  }

  var positions = Map<Text, Int>()
  for at, listed in new {
    invariant every code, position in positions {
      0 <= position < at and new[position].code == code
    }

    positions[listed.code] = at
  }

  for found in returned {
    at = positions.get(found.code) else fail conflict(
      "{list_field(source)}.{found.code}",
      "has a return, so it can't be left out",
    )
    (most, votes) = (new[at].most, found.votes.sum())
    if votes > most {
      fail conflict(limit_field(source, at), "is less than the {votes} votes counted there")
    }

    if found.is_complete and most > saved[found.code] {
      fail conflict(
        limit_field(source, at),
        "can't rise until a clerk reopens {what_to_reopen(source)}",
      )
    }
  }
}

table list_field(source: Source) -> Str {
  :precinct      => "precincts"
  :central_count => "central_counts"
}

table limit_field(source: Source, at: Int) -> Text {
  :precinct      | _ => "precincts[{at}].registered"
  :central_count | _ => "central_counts[{at}].ballots"
}

table what_to_reopen(source: Source) -> Literal {
  :precinct      => "it"
  :central_count => "the count"
}

// Puts the returns in the order of `listed`. Any that aren't listed come last.
fn in_order_of(listed: [Limit], take returned: List<Return>) -> List<Return> {
  var rest = Map<Text, Return>()
  for found in take returned { rest[copy found.code] = found }

  var ordered = List<Return>()
  for limit in listed {
    if rest.swap_remove(limit.code) is some(found) { ordered.push(found) }
  }

  ordered + rest.values()
}

fn saved_limits(edit tx: Tx, id: Int, source: Source) -> Map<Text, Votes> {
  saved = match source {
    :precinct => tx.all<Limit>(
      "select code, registered as most from {access.precincts()} where race_id = {id}"
    )
    :central_count =>
      tx.all<Limit>("select code, ballots as most from {access.central_ballots(id)} listed")
  }

  Map.of(saved, limit => (limit.code, limit.most))
}

fn conflict(field: Str, reason: error.Sentence) -> error.Error {
  error.with_field(error.conflict(reason, code: "contradicts_returns"), field)
}
