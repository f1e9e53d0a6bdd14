// What presenters see, and so all that may go on air.
import json { Json }
import server/db { Tx }
import server/http { SignedIn }
import server/verbs { Verbs }
import ./calls
import ./count { Percent }
import ./races
import ./returns { counted_precincts }

pub fn add_routes(edit router: http.Router<Text>) {
  router.with(races.whole_race, group => group.query("GET /races/:id/board", show_board))
}

pub data PartyVotes { party: Text, votes: Int, share: Percent? }
pub PartyVotes is Json { writes_null = true }

pub spec fn shows_votes(shown: [PartyVotes], parties: [Text], votes: [Int]) -> Bool {
  shown.size == parties.size and every at, line in shown {
    line.party == parties[at]
      and votes.get(at) == line.votes
      and if line.share is some(percent) {
        count.is_share(percent, line.votes, votes.sum())
      } else {
        votes.sum() == 0
      }
  }
}

// Each party's votes and share, in the order of the race's parties.
pub fn party_votes(parties: [Text], votes: [Int]) -> List<PartyVotes> {
  claim shows_votes(result, parties, votes)

  total = votes.sum()
  List.filled_by(parties.size, at => {
    PartyVotes { party: parties[at], votes: votes[at], share: count.share(votes[at], total) }
  })
}

// The basis is left out, since it would tell of the projection.
data Call { party: Text, approved_at: Moment }

data Board {
  name: Text,
  precincts: Int,
  precincts_complete: Int,
  counted: List<PartyVotes>,
  call: Call?,
}

Board is Json { writes_null = true }

fn show_board(_: SignedIn<Text>, edit tx: Tx, id: Int) -> Board {
  race = races.find(edit tx, id)
  precincts = counted_precincts(edit tx, race)
  Board {
    name: race.name,
    precincts: precincts.size,
    precincts_complete: precincts.count(precinct => precinct.is_complete),
    counted: party_votes(race.parties, count.tally(precincts, race.parties.size).votes),
    call: calls.standing(edit tx, id)
      .map(call => Call { party: call.party, approved_at: call.approved_at }),
  }
}
