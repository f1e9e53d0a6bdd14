// What editors see: the count, the swing, the projection and whether the lead is secure.
import json { Json }
import server/db { Tx }
import server/http
import server/verbs { Verbs }
import ./access { Bearer, Editor }
import ./board { PartyVotes }
import ./boundaries
import ./calls { StandingCall }
import ./count { Tally }
import ./current_returns { counted_centrally, counted_precincts }
import ./outlook { Basis, Outlook }
import ./projection { Estimates, GoesBy, PreviousCentral }
import ./races { Race }
import ./setup { Name }
import ./setup_rows { CentralRow, PreviousRow }
import ./swing { Comparison, PartySwing, PreviousPrecinct }

pub fn add_routes(edit router: http.Router<Bearer>) {
  router.with(races.whole_race, group => group.query("GET /races/:id/desk", show_desk))
}

data Desk {
  name: Text,
  precincts: Int,
  precincts_complete: Int,
  central_counts: Int,
  central_counts_complete: Int,
  counted: List<PartyVotes>,
  max_outstanding: Int,
  lead: Lead?,
  swing: SwingView?,
  projection: Projection?,
  proposed_call: ProposedCall?,
  call: CallView?,
}

Desk is Json { writes_null = true }

data Lead { party: Text, margin: Int, is_unbeatable: Bool }
data SwingView { matched_precincts: Int, parties: List<PartySwing> }

data Projection {
  totals: List<PartyVotes>,
  by_type: List<KindEstimateView>,
  by_central_count: List<CentralEstimateView>,
}

data KindEstimateView {
  kind: Text,
  max_outstanding: Int,
  is_well_sampled: Bool,
  swing: SwingView?,
  to_come: List<PartyVotes>,
}

KindEstimateView is Json {
  kind as "type"
  writes_null = true
}

data CentralEstimateView {
  code: Text,
  max_outstanding: Int,
  goes_by: GoesBy,
  to_come: List<PartyVotes>,
}

data ProposedCall { party: Text, basis: Basis }

// It needs review if the desk wouldn't propose it now.
data CallView { id: Int, party: Text, basis: Basis, approved_at: Moment, needs_review: Bool }

fn show_desk(editor: Editor, edit tx: Tx, id: Int) -> Desk {
  claim if succeeds {
    last races.find(_, id) returned race
      and last assess(_, _, race) returned found
      and last calls.standing(_, id) returned call
      and result == desk_view(race, found, call)
  }

  race = races.find(edit tx, id)
  found = assess(editor, edit tx, race)
  desk_view(race, found, calls.standing(edit tx, id))
}

fn desk_view(race: Race, found: Outlook, call: StandingCall?) -> Desk {
  claim board.shows_votes(result.counted, race.parties, found.tally.votes)
  claim result.precincts == found.precincts, result.precincts_complete == found.precincts_complete
  claim result.central_counts == found.central_counts
  claim result.central_counts_complete == found.central_counts_complete
  claim result.max_outstanding == found.tally.outstanding
  claim is_lead_of(result.lead, race.parties, found.tally)
  claim shows_swing(result.swing, race, found.swing)
  claim if found.readings?.type_turnout is some(estimates) {
    result.projection is some(shown)
      and board.shows_votes(
        shown.totals,
        race.parties,
        projection.projected_votes(found.tally.votes, estimates),
      )
      and shown.by_type.size == estimates.by_kind.size
      and shown.by_central_count.size == estimates.central.size
      and (every at, central in shown.by_central_count {
        central.code == estimates.central[at].code
          and central.max_outstanding == estimates.central[at].outstanding
          and central.goes_by == estimates.central[at].goes_by
          and board.shows_votes(central.to_come, race.parties, estimates.central[at].votes)
      })
      and every at, kind in shown.by_type {
        kind.kind == estimates.by_kind[at].kind
          and kind.max_outstanding == estimates.by_kind[at].outstanding
          and kind.is_well_sampled == outlook.has_a_tenth_matched(estimates.by_kind[at])
          and shows_swing(kind.swing, race, estimates.by_kind[at].matched)
          and board.shows_votes(kind.to_come, race.parties, estimates.by_kind[at].votes)
      }
  } else {
    result.projection is none
  }

  // A standing call is flagged exactly when it couldn't be approved afresh.
  claim if call is some(standing) {
    result.call is some(shown)
      and shown.id == standing.id
      and shown.party == standing.party
      and shown.basis == standing.basis
      and race.parties.find(standing.party) is some(party)
      and shown.needs_review == not found.supports(party, standing.basis)
  } else {
    result.call is none
  }

  claim if found.proposal is some(proposal) {
    result.proposed_call is some(shown)
      and race.parties.get(proposal.party) == shown.party
      and shown.basis == proposal.basis
  } else {
    result.proposed_call is none
  }

  Desk {
    name: race.name,
    precincts: found.precincts,
    precincts_complete: found.precincts_complete,
    central_counts: found.central_counts,
    central_counts_complete: found.central_counts_complete,
    counted: board.party_votes(race.parties, found.tally.votes),
    max_outstanding: found.tally.outstanding,
    lead: lead(race, found.tally),
    swing: found.swing.map(compared => swing_view(race, compared)),
    projection: found.readings.map(both => projection_view(race, found.tally, both.type_turnout)),
    proposed_call: found.proposal.map(proposal => {
      ProposedCall { party: race.parties[proposal.party], basis: proposal.basis }
    }),
    call: call.map(standing => call_view(race, found, standing)),
  }
}

pub fn assess(editor: Editor, edit tx: Tx, race: Race) -> Outlook {
  claim if succeeds {
    last previous_precincts(_, _, race) returned previous
      and last counted_precincts(_, race) returned precincts
      and last counted_centrally(_, race) returned central_counts
      and last previous_central_votes(_, _, race) returned previous_central
      and result
        == outlook.assess(previous, precincts, central_counts, previous_central, race.field())
  }

  previous = previous_precincts(editor, edit tx, race)
  precincts = counted_precincts(edit tx, race)
  central_counts = counted_centrally(edit tx, race)
  previous_central = previous_central_votes(editor, edit tx, race)
  outlook.assess(previous, precincts, central_counts, previous_central, race.field())
}

fn previous_precincts(editor: Editor, edit tx: Tx, race: Race) -> List<PreviousPrecinct> {
  claim if succeeds {
    any Tx.all<PreviousRow>(_, _) returned saved {
      result.size == saved.size and every at, found in saved {
        result[at].area == boundaries.area_id(found.code, found.boundary_change)
          and result[at].votes == found.votes
      }
    }
  }

  previous = access.previous_results(editor.as_off_air())
  rows = tx.all<PreviousRow>("select * from {previous} where race_id = {race.id}")
  rows.map(found => PreviousPrecinct {
    area: boundaries.area_id(found.code, found.boundary_change),
    votes: found.votes,
  })
}

fn previous_central_votes(editor: Editor, edit tx: Tx, race: Race) -> PreviousCentral {
  rows = tx.all<CentralRow>(
    "select * from {access.central_counts(editor.as_analyst())} where race_id = {race.id}"
  )
  Map.of(rows, found => (found.code, found.previous_votes))
}

// Whether `found` is the party in first place with its exact margin over the next, or none for a
// tie.
spec fn is_lead_of(found: Lead?, parties: [Name], tally: Tally) -> Bool {
  shown = found else return every party in 0..tally.votes.size {
    not count.leads_by_more_than(tally.votes, party, 0)
  }

  shown.margin > 0
    and shown.is_unbeatable == (shown.margin > tally.outstanding)
    and any party in 0..tally.votes.size {
      parties.get(party) == shown.party
        and count.leads_by_more_than(tally.votes, party, shown.margin - 1)
        and not count.leads_by_more_than(tally.votes, party, shown.margin)
    }
}

// Returns none if first place is tied.
fn lead(race: Race, tally: Tally) -> Lead? {
  claim is_lead_of(result, race.parties, tally)

  // The label is on the party whose lead over every rival exceeds all that's outstanding.
  claim if result is some(shown) {
    shown.is_unbeatable == any party in 0..tally.votes.size {
      race.parties.get(party) == shown.party
        and count.leads_by_more_than(tally.votes, party, tally.outstanding)
    }
  }

  party = try count.leader_by_more_than(tally.votes, 0)
  Lead {
    party: race.parties[party],
    margin: tally.votes[party] - tally.votes.sorted()[tally.votes.size - 2],
    is_unbeatable: tally.unbeatable_party() == party,
  }
}

spec fn shows_swing(view: SwingView?, race: Race, found: Comparison?) -> Bool {
  compared = found else return view is none
  shown = view else return false
  shown.matched_precincts == compared.precincts
    and swing.shows_parties(shown.parties, race.parties + race.former_parties, compared)
}

fn swing_view(race: Race, compared: Comparison) -> SwingView {
  claim shows_swing(result, race, compared)

  SwingView {
    matched_precincts: compared.precincts,
    parties: compared.by_party(race.all_parties()),
  }
}

fn projection_view(race: Race, tally: Tally, estimates: Estimates) -> Projection {
  Projection {
    totals: board.party_votes(race.parties, projection.projected_votes(tally.votes, estimates)),
    by_type: estimates.by_kind.map(estimate => KindEstimateView {
      kind: estimate.kind,
      max_outstanding: estimate.outstanding,
      is_well_sampled: outlook.is_well_sampled(estimate),
      swing: estimate.matched.map(compared => swing_view(race, compared)),
      to_come: board.party_votes(race.parties, estimate.votes),
    }),
    by_central_count: estimates.central.map(estimate => CentralEstimateView {
      code: estimate.code,
      max_outstanding: estimate.outstanding,
      goes_by: estimate.goes_by,
      to_come: board.party_votes(race.parties, estimate.votes),
    }),
  }
}

fn call_view(race: Race, found: Outlook, call: StandingCall) -> CallView {
  party = race.parties.find(call.party) else panic("a call is for a party in the race")
  CallView {
    id: call.id,
    party: call.party,
    basis: call.basis,
    approved_at: call.approved_at,
    needs_review: not found.supports(party, call.basis),
  }
}
