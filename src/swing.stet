// Compares the count with the previous election, on the same ground. An area is compared whole or
// not at all, so old votes are never shared out by a guess.
part swing_proofs

import json { Json }
import ./boundaries { AreaId }
import ./count { Percent, Precinct, Votes }

// The votes of the parties that are standing now come first, and then those of former parties.
pub data PreviousPrecinct { area: AreaId, votes: List<Votes> }

pub type Area {
  pub readonly id: AreaId,
  pub readonly previous: List<PreviousPrecinct>,
  pub readonly precincts: List<Precinct>,
}

// Whether `found` has each area that has a precinct in this election, once, and no other.
pub spec fn are_areas_of(
  found: [Area],
  previous: [PreviousPrecinct],
  precincts: [Precinct],
) -> Bool {
  // An area has all of its own precincts from both elections, and no others.
  (every area in found {
    area.previous == previous.filter(earlier => earlier.area == area.id)
      and area.precincts == precincts.filter(precinct => precinct.area == area.id)
      and area.precincts.size > 0
  })
    and (every precinct in precincts { found.any(area => area.id == precinct.area) })
    and are_distinct(found)
}

spec fn are_distinct(found: [Area]) -> Bool {
  every at in 0..found.size {
    every other in 0..at { found[other].id != found[at].id }
  }
}

pub fn areas(previous: [PreviousPrecinct], precincts: [Precinct]) -> List<Area> {
  claim are_areas_of(result, previous, precincts)

  previous_by_area = previous.group_by(earlier => earlier.area)
  precincts.group_by(precinct => precinct.area).map((id, members) => {
    Area { id, previous: previous_by_area.get(id) else [], precincts: members }
  })
}

// A partial count would be only some of the area's voters. And with no votes in one of the
// elections, as on ground that's new to the race, there's nothing to compare.
pub fn Area.is_matched(self) -> Bool {
  claim result
    == ((every precinct in @precincts { precinct.is_complete })
      and (any precinct in @precincts { precinct.votes.sum() > 0 })
      and any earlier in @previous { earlier.votes.sum() > 0 })

  @precincts.all(precinct => precinct.is_complete)
    and @precincts.any(precinct => precinct.counted() > 0)
    and @previous.any(earlier => earlier.votes.sum() > 0)
}

// Returns none if its precincts are of several types.
pub fn Area.kind(self) -> Text? {
  claim every kind: Text { (result == kind) == is_of_kind(self, kind) }

  first = try @precincts.first()
  if @precincts.all(precinct => precinct.kind == first.kind) { copy first.kind } else { none }
}

spec fn is_of_kind(area: Area, kind: Text) -> Bool {
  area.precincts.size > 0 and every precinct in area.precincts { precinct.kind == kind }
}

pub fn Area.previous_votes(self, party: Size) -> Int {
  @previous.sum(earlier => earlier.votes[party])
}

// How many parties are standing, and how many there are with the former ones.
pub data Field { standing: Size, all: Size } where standing <= all

fn Area.has_votes_for(self, field: Field) -> Bool {
  @precincts.all(precinct => precinct.votes.size == field.standing)
    and @previous.all(earlier => earlier.votes.size == field.all)
}

// The totals of some matched areas, in both elections.
pub data Comparison { precincts: Int, registered: Int, votes: List<Int>, previous_votes: List<Int> }

// The matched areas, or if there's a `kind`, those of them whose precincts are all of that type.
pub spec fn compared_areas(candidates: [Area], kind: Text?) -> [Area] {
  candidates.filter(area => can_compare(area.previous, area.precincts, kind))
}

// Whether one area's precincts, from both elections, can be compared.
spec fn can_compare(previous: [PreviousPrecinct], precincts: [Precinct], kind: Text?) -> Bool {
  (every precinct in precincts { precinct.is_complete })
    and (any precinct in precincts { precinct.votes.sum() > 0 })
    and (any earlier in previous { earlier.votes.sum() > 0 })
    and if kind is some(wanted) {
      every precinct in precincts { precinct.kind == wanted }
    }
}

// Whether both elections' totals in `found` are of the same areas, which are those in `ground`.
pub spec fn adds_up(found: Comparison?, ground: [Area], field: Field) -> Bool {
  compared = found else return ground.size == 0
  ground.size > 0
    and compared.precincts == ground.sum(area => area.precincts.size)
    and compared.registered == ground.sum(area => area.precincts.sum(now => now.registered))
    and compared.votes.size == field.standing
    and compared.previous_votes.size == field.all
    and (every party in 0..field.standing { compared.votes[party] == total_now(ground, party) })
    and every party in 0..field.all {
      compared.previous_votes[party] == total_before(ground, party)
    }
}

// Adds up those of `candidates` that are matched. Returns none if there aren't any.
pub fn compare(candidates: [Area], field: Field) -> Comparison? {
  require every area in candidates { area.has_votes_for(field) }
  claim adds_up(result, compared_areas(candidates, none), field)

  matched = candidates.filter(area => area.is_matched())
  if matched.is_empty() { return none }
  Comparison {
    precincts: matched.sum(area => area.precincts.size),
    registered: matched.sum(area => area.precincts.sum(precinct => precinct.registered)),
    votes: List.filled_by(field.standing, party => votes_in(matched, party)),
    previous_votes: List.filled_by(field.all, party => previous_votes_in(matched, party)),
  }
}

// Compares one complete precinct with its own ground. Returns none unless both have votes.
pub fn compare_one(registered: Votes, votes: [Votes], previous_votes: [Votes]) -> Comparison? {
  if votes.sum() == 0 or previous_votes.sum() == 0 { return none }
  Comparison {
    precincts: 1,
    registered,
    votes: votes.map(total => Int(total)),
    previous_votes: previous_votes.map(total => Int(total)),
  }
}

fn votes_in(ground: [Area], party: Size) -> Int {
  claim result == total_now(ground, party)

  var total = 0
  for area in ground { total += area.precincts.sum(now => now.votes[party]) }
  total
}

fn previous_votes_in(ground: [Area], party: Size) -> Int {
  claim result == total_before(ground, party)

  var total = 0
  for area in ground { total += area.previous.sum(earlier => earlier.votes[party]) }
  total
}

spec fn total_now(ground: [Area], party: Int) -> Int {
  ground.sum(area => area.precincts.sum(now => now.votes.get(party) else 0))
}

spec fn total_before(ground: [Area], party: Int) -> Int {
  ground.sum(area => area.previous.sum(earlier => earlier.votes.get(party) else 0))
}

// Compares each type's areas. An area of mixed types is left out, as its old votes have no one
// type.
pub fn compare_by_kind(candidates: [Area], field: Field) -> Map<Text, Comparison> {
  claim every kind: Text {
    adds_up(result.get(kind), compared_areas(candidates, kind), field)
  }

  var by_kind = Map<Text, Comparison>()
  groups = candidates.group_by(area => area.kind())
  for found, members in groups {
    invariant every kind: Text {
      if _rest.has(kind) {
        not by_kind.has(kind)
      } else {
        adds_up(by_kind.get(kind), compared_areas(candidates, kind), field)
      }
    }

    prove if found is some(kind) {
      identical(compared_areas(members, none), compared_areas(candidates, kind))
    } by {
      if found is some(kind) {
        filter_same(candidates, area => area.kind() == found, area => is_of_kind(area, kind))
        comparing_one_kind(candidates, kind)
      }
    }

    if found is some(kind) and compare(members, field) is some(compared) {
      by_kind[kind] = compared
    }
  }

  by_kind
}

// The rule that swing compares the same ground, in terms of the precincts alone. A precinct of
// either election is in the totals, once, exactly if the precincts that share its ground can be
// compared.
pub spec fn compares_same_ground(
  found: Comparison?,
  previous: [PreviousPrecinct],
  precincts: [Precinct],
  kind: Text?,
  field: Field,
) -> Bool {
  now = precincts.filter(precinct => is_compared(precinct.area, previous, precincts, kind))
  before = previous.filter(earlier => is_compared(earlier.area, previous, precincts, kind))
  compared = found else return now.size == 0
  now.size > 0
    and compared.precincts == now.size
    and compared.registered == now.sum(precinct => precinct.registered)
    and compared.votes.size == field.standing
    and compared.previous_votes.size == field.all
    and (every party in 0..field.standing {
      compared.votes[party] == now.sum(precinct => precinct.votes.get(party) else 0)
    })
    and every party in 0..field.all {
      compared.previous_votes[party] == before.sum(earlier => earlier.votes.get(party) else 0)
    }
}

spec fn is_compared(
  id: AreaId,
  previous: [PreviousPrecinct],
  precincts: [Precinct],
  kind: Text?,
) -> Bool {
  can_compare(
    previous.filter(earlier => earlier.area == id),
    precincts.filter(precinct => precinct.area == id),
    kind,
  )
}

pub data PartySwing { party: Text, previous_share: Percent, share: Percent, points: Percent }
pub PartySwing is Json

pub spec fn is_swing_of(found: PartySwing, compared: Comparison, party: Int) -> Bool {
  count.is_share(found.share, compared.votes.get(party) else 0, compared.votes.sum())
    and count.is_share(
      found.previous_share,
      compared.previous_votes.get(party) else 0,
      compared.previous_votes.sum(),
    )
    and found.points.units == found.share.units - found.previous_share.units
}

// The shares are rounded first, so that the figures add up when they're read out.
pub fn Comparison.swing(self, party: Size, name: Text) -> PartySwing {
  claim result.party == name, is_swing_of(result, self, party)

  votes = if party < @votes.size { @votes[party] } else { 0 }  // A former party has none.
  share = count.share(votes, @votes.sum()) else panic("a matched area has votes")
  previous_share = count.share(@previous_votes[party], @previous_votes.sum())
    else panic("a matched area had votes")
  PartySwing { party: name, previous_share, share, points: share - previous_share }
}

pub spec fn shows_parties(lines: [PartySwing], names: [Text], compared: Comparison) -> Bool {
  lines.map(line => line.party) == names
    and every party, line in lines { is_swing_of(line, compared, party) }
}

// `names` has the standing parties, and then the former ones.
pub fn Comparison.by_party(self, names: [Text]) -> List<PartySwing> {
  claim shows_parties(result, names, self)

  List.filled_by(names.size, party => @swing(party, names[party]))
}
