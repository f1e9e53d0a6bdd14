// What editors see: the count, the swing and whether the lead is secure.
import json { Json }
import server/db { Tx }
import server/http
import server/verbs { Verbs }
import ./access { Editor }
import ./board { PartyVotes }
import ./count { Percent }
import ./races { Race }
import ./returns
import ./swing { Comparison }

pub fn add_routes(edit router: http.Router<Text>) {
  router.with(races.whole_race, group => group.query("GET /races/:id/desk", show_desk))
}

data Desk {
  name: Text,
  precincts: Int,
  precincts_complete: Int,
  counted: List<PartyVotes>,
  max_outstanding: Int,
  lead: Lead?,
  swing: SwingView?,
}

Desk is Json { writes_null = true }

data Lead { party: Text, margin: Int, is_unbeatable: Bool }
data SwingView { matched_precincts: Int, parties: List<PartySwing> }
data PartySwing { party: Text, previous_share: Percent, share: Percent, points: Percent }

fn show_desk(editor: Editor, edit tx: Tx, id: Int) -> Desk {
  race = races.find(edit tx, id)
  precincts = returns.precincts(edit tx, race)
  tally = count.tally(precincts, race.parties.size)
  areas = swing.areas(races.previous_precincts(editor, edit tx, race), precincts)
  Desk {
    name: race.name,
    precincts: precincts.size,
    precincts_complete: precincts.count(precinct => precinct.is_complete),
    counted: board.party_votes(race.parties, tally.votes),
    max_outstanding: tally.outstanding,
    lead: lead(race, tally),
    swing: swing.compare(areas, race.field()).map(compared => swing_view(race, compared)),
  }
}

// Returns none if first place is tied.
fn lead(race: Race, tally: count.Tally) -> Lead? {
  party = try count.leader_by_more_than(tally.votes, 0)
  Lead {
    party: race.parties[party],
    margin: tally.votes[party] - tally.votes.sorted()[tally.votes.size - 2],
    is_unbeatable: tally.unbeatable_party() == party,
  }
}

fn swing_view(race: Race, compared: Comparison) -> SwingView {
  names = race.all_parties()
  parties = List.filled_by(names.size, party => {
    swing.Swing { previous_share, share, points } = compared.swing(party)
    PartySwing { party: names[party], previous_share, share, points }
  })

  SwingView { matched_precincts: compared.precincts, parties }
}
