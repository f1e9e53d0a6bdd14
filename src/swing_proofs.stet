// Lemmas for the claims in swing.stet.
part of swing

proof fn comparing_one_kind(candidates: [Area], kind: Text) {
  claim identical(
    compared_areas(candidates.filter(area => is_of_kind(area, kind)), none),
    compared_areas(candidates, kind),
  )
}

// Adding up the areas that can be compared is the same as adding up their precincts.
pub proof fn areas_are_same_ground(
  found: Comparison?,
  all: [Area],
  previous: [PreviousPrecinct],
  precincts: [Precinct],
  kind: Text?,
  field: Field,
) {
  require are_areas_of(all, previous, precincts), adds_up(found, compared_areas(all, kind), field)
  claim compares_same_ground(found, previous, precincts, kind, field)

  sum_now(all, previous, precincts, kind, _ => 1)
  sum_now(all, previous, precincts, kind, precinct => precinct.registered)
  ground = compared_areas(all, kind)
  now = precincts.filter(precinct => is_compared(precinct.area, previous, precincts, kind))
  before = previous.filter(earlier => is_compared(earlier.area, previous, precincts, kind))
  prove ground.sum(area => area.precincts.size) == now.size
  prove (ground.size == 0) == (now.size == 0)
  prove every party in 0..field.standing {
    total_now(ground, party) == now.sum(precinct => precinct.votes.get(party) else 0)
  } by {
    sum_now(all, previous, precincts, kind, precinct => precinct.votes.get(party) else 0)
  }

  prove every party in 0..field.all {
    total_before(ground, party) == before.sum(earlier => earlier.votes.get(party) else 0)
  } by {
    sum_before(all, previous, precincts, kind, earlier => earlier.votes.get(party) else 0)
  }
}

proof fn sum_now(
  all: [Area],
  previous: [PreviousPrecinct],
  precincts: [Precinct],
  kind: Text?,
  f: fn(Precinct) -> Int,
) {
  require are_areas_of(all, previous, precincts)
  claim compared_areas(all, kind).sum(area => area.precincts.sum(f))
    == precincts.filter(precinct => is_compared(precinct.area, previous, precincts, kind)).sum(f)

  ground = compared_areas(all, kind)
  ground_of(all, previous, precincts, kind)
  sum_by_area(ground, precincts, precinct => precinct.area, f, area => area.precincts.sum(f))
}

proof fn sum_before(
  all: [Area],
  previous: [PreviousPrecinct],
  precincts: [Precinct],
  kind: Text?,
  f: fn(PreviousPrecinct) -> Int,
) {
  require are_areas_of(all, previous, precincts)
  claim compared_areas(all, kind).sum(area => area.previous.sum(f))
    == previous.filter(earlier => is_compared(earlier.area, previous, precincts, kind)).sum(f)

  ground = compared_areas(all, kind)
  ground_of(all, previous, precincts, kind)
  sum_by_area(ground, previous, earlier => earlier.area, f, area => area.previous.sum(f))
}

spec fn has_area(ground: [Area], id: AreaId) -> Bool { ground.any(area => area.id == id) }

// The compared areas are all of the ground that can be compared, once.
proof fn ground_of(all: [Area], previous: [PreviousPrecinct], precincts: [Precinct], kind: Text?) {
  require are_areas_of(all, previous, precincts)

  spec ground = compared_areas(all, kind)
  claim are_distinct(ground)
  claim every area in ground {
    identical(area.previous, previous.filter(earlier => earlier.area == area.id))
      and identical(area.precincts, precincts.filter(precinct => precinct.area == area.id))
  }

  claim every id: AreaId {
    has_area(ground, id) == is_compared(id, previous, precincts, kind)
  }
}

// No item is added twice, because no area is listed twice.
proof fn sum_by_area<T: Exact>(
  ground: [Area],
  items: [T],
  area_of: fn(T) -> AreaId,
  f: fn(T) -> Int,
  total: fn(Area) -> Int,
) {
  require are_distinct(ground)
  require every area in ground {
    total(area) == items.filter(item => area_of(item) == area.id).sum(f)
  }

  claim ground.sum(total) == items.filter(item => has_area(ground, area_of(item))).sum(f)

  if ground.size > 0 {
    (rest, last) = (ground[..ground.size - 1], ground[ground.size - 1])
    sum_by_area(rest, items, area_of, f, total)
    prove not has_area(rest, last.id)
  }
}

// The areas have each of this election's precincts once, so no total is changed by going through
// them.
pub proof fn areas_have_each_precinct(
  all: [Area],
  previous: [PreviousPrecinct],
  precincts: [Precinct],
  f: fn(Precinct) -> Int,
) {
  require are_areas_of(all, previous, precincts)
  claim all.flat_map(area => area.precincts).sum(f) == precincts.sum(f)

  sum_by_area(all, precincts, precinct => precinct.area, f, area => area.precincts.sum(f))
  sum_of_joined(all, f)
}

proof fn sum_of_joined(all: [Area], f: fn(Precinct) -> Int) {
  claim all.flat_map(area => area.precincts).sum(f) == all.sum(area => area.precincts.sum(f))
}

pub proof fn areas_have_each_of_a_kind(
  all: [Area],
  previous: [PreviousPrecinct],
  precincts: [Precinct],
  kind: Text,
  f: fn(Precinct) -> Int,
) {
  require are_areas_of(all, previous, precincts)
  claim all.flat_map(area => area.precincts).filter(precinct => precinct.kind == kind).sum(f)
    == precincts.filter(precinct => precinct.kind == kind).sum(f)

  areas_have_each_precinct(all, previous, precincts, precinct => if precinct.kind == kind {
    f(precinct)
  } else {
    0
  })
}
