// What presenters see, and so all that may go on air.
import json { Json }
import server/db { Db, Tx }
import server/http { SignedIn }
import server/verbs { Verbs }
import ./access { Bearer }
import ./calls { StandingCall }
import ./count { CentralCount, Percent, Precinct }
import ./current_returns { counted_centrally, counted_precincts }
import ./races { Race }

pub fn add_routes(edit router: http.Router<Bearer>) {
  router.with(races.whole_race, group => group.query("GET /races/:id/board", show_board))
}

pub data PartyVotes { party: Text, votes: Int, share: Percent? }
pub PartyVotes is Json { writes_null = true }

pub spec fn shows_votes(shown: [PartyVotes], parties: [Text], votes: [Int]) -> Bool {
  shown.size == parties.size and every at, line in shown {
    line.party == parties[at]
      and votes.get(at) == line.votes
      and if line.share is some(percent) {
        count.is_share(percent, line.votes, votes.sum())
      } else {
        votes.sum() == 0
      }
  }
}

// Each party's votes and share, in the order of the race's parties.
pub fn party_votes(parties: [Text], votes: [Int]) -> List<PartyVotes> {
  claim shows_votes(result, parties, votes)

  total = votes.sum()
  List.filled_by(parties.size, at => {
    PartyVotes { party: parties[at], votes: votes[at], share: count.share(votes[at], total) }
  })
}

// The basis is left out, since it would tell of the projection.
data Call { party: Text, approved_at: Moment }

data Board {
  name: Text,
  precincts: Int,
  precincts_complete: Int,
  central_counts: Int,
  central_counts_complete: Int,
  counted: List<PartyVotes>,
  call: Call?,
}

Board is Json { writes_null = true }

// Put any new logic in `board_view`, which the proof below covers.
fn show_board(_: SignedIn<Bearer>, edit tx: Tx, id: Int) -> Board {
  claim never uses Db except [races.find, counted_precincts, counted_centrally, calls.standing]
  claim if fails {
    races.find failed _
      or counted_precincts failed _
      or counted_centrally failed _
      or calls.standing failed _
  }

  claim if succeeds {
    last races.find(_, id) returned race
      and last counted_precincts(_, race) returned precincts
      and last counted_centrally(_, race) returned central_counts
      and last calls.standing(_, id) returned call
      and result == board_view(race, precincts, central_counts, call)
  }

  race = races.find(edit tx, id)
  precincts = counted_precincts(edit tx, race)
  central_counts = counted_centrally(edit tx, race)
  board_view(race, precincts, central_counts, calls.standing(edit tx, id))
}

fn board_view(
  race: Race,
  precincts: [Precinct],
  central_counts: [CentralCount],
  call: StandingCall?,
) -> Board fails nothing {
  claim shows_votes(
    result.counted,
    race.parties,
    count.tally(precincts, central_counts, race.parties.size).votes,
  )
  claim result.central_counts == central_counts.size
  claim result.central_counts_complete == central_counts.count(central => central.is_complete)
  claim result.call?.party == call?.party

  Board {
    name: race.name,
    precincts: precincts.size,
    precincts_complete: precincts.count(precinct => precinct.is_complete),
    central_counts: central_counts.size,
    central_counts_complete: central_counts.count(central => central.is_complete),
    counted: party_votes(
      race.parties,
      count.tally(precincts, central_counts, race.parties.size).votes,
    ),
    call: call.map(standing => Call { party: standing.party, approved_at: standing.approved_at }),
  }
}

// The board isn't given the previous results. Nor does it depend on anything else that goes into a
// swing or a projection, such as areas, types, registers, ballots and former parties, or on a
// call's basis.
pub proof fn board_has_only_the_count_and_the_call(
  race: Race,
  precincts: [Precinct],
  central_counts: [CentralCount],
  call: StandingCall?,
  other_race: Race,
  other_precincts: [Precinct],
  other_central_counts: [CentralCount],
  other_call: StandingCall?,
) {
  require race.name == other_race.name, race.parties == other_race.parties
  require precincts.size == other_precincts.size,
    every at, precinct in precincts {
      precinct.votes == other_precincts[at].votes
        and precinct.is_complete == other_precincts[at].is_complete
    }

  require central_counts.size == other_central_counts.size,
    every at, central in central_counts {
      central.votes == other_central_counts[at].votes
        and central.is_complete == other_central_counts[at].is_complete
    }

  require call?.party == other_call?.party, call?.approved_at == other_call?.approved_at
  claim if board_view(race, precincts, central_counts, call) returns board {
    if board_view(other_race, other_precincts, other_central_counts, other_call) returns other {
      board == other
    }
  }
}
