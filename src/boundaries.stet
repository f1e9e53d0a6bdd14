// Divides a race into areas, each of which is the same ground in both elections. An area is either
// one precinct that hasn't changed, or all of the precincts in one boundary change.
import json { Json }

// Together, the old precincts in `from` cover exactly the ground of the new ones in `to`. One side
// is empty for ground that has joined or left the race.
pub data Change { from: List<Text>, to: List<Text> }
pub Change is Json

pub type AreaId = changed(position: Int) | unchanged(code: Text)

// `change` is the position of the boundary change that lists the precinct, if any does.
pub fn area_id(code: Str, change: Int?) -> AreaId {
  if change is some(position) { :changed(position) } else { :unchanged(copy code) }
}

// Whether `position` is that of the one list that has this code, or none if no list has it.
pub spec fn is_listed_at(position: Int?, code: Text, lists: [List<Text>]) -> Bool {
  (if position is some(at) { 0 <= at < lists.size })
    and every at in 0..lists.size { lists[at].has(code) == (position == at) }
}

// Two precincts are in one area exactly if a change lists both, or they have one code and no change
// lists either. Each has its own election's side of the changes, so this covers two precincts of
// the same election, and one of each.
pub proof fn areas_follow_the_changes(
  code: Text,
  position: Int?,
  lists: [List<Text>],
  other_code: Text,
  other_position: Int?,
  other_lists: [List<Text>],
) {
  require lists.size == other_lists.size
  require is_listed_at(position, code, lists), is_listed_at(other_position, other_code, other_lists)

  spec share_a_change = any at in 0..lists.size {
    lists[at].has(code) and other_lists[at].has(other_code)
  }

  spec are_unchanged = every at in 0..lists.size {
    not lists[at].has(code) and not other_lists[at].has(other_code)
  }

  claim (area_id(code, position) == area_id(other_code, other_position))
    == (share_a_change or (are_unchanged and code == other_code))

  if position is some(at) { prove lists[at].has(code) }
  if other_position is some(at) { prove other_lists[at].has(other_code) }
}

// Whether a code that's in both elections means the same ground in each. `before` and `now` are the
// changes that list it, and `one_to_one` has those with a single precinct on each side.
pub fn keeps_its_ground(before: Int?, now: Int?, one_to_one: Set<Int>) -> Bool {
  before == now and if now is some(change) { one_to_one.has(change) } else { true }
}

// A code is taken to keep its ground exactly if no change moves any ground into or out of it.
pub proof fn kept_ground_is_the_same(
  code: Text,
  before: Int?,
  now: Int?,
  from: [List<Text>],
  to: [List<Text>],
  one_to_one: Set<Int>,
) {
  require from.size == to.size, is_listed_at(before, code, from), is_listed_at(now, code, to)
  require every at in 0..from.size {
    one_to_one.has(at) == (from[at].size == 1 and to[at].size == 1)
  }

  claim keeps_its_ground(before, now, one_to_one) == every at in 0..from.size {
    if from[at].has(code) or to[at].has(code) { from[at] == [code] and to[at] == [code] }
  }

  if before is some(at) { prove from[at].has(code) }
  if now is some(at) { prove to[at].has(code) }
}

pub type Election = previous | current

pub type Problem =
  | empty_change(change: Int)
  | unknown_precinct(election: Election, change: Int, at: Int)
  | listed_twice(election: Election, change: Int, at: Int)
  | unaccounted_for(election: Election, at: Int)

// For each election, the position of the change that lists each precinct that has changed.
pub data Changed { previous: Map<Text, Int>, current: Map<Text, Int> }

// Fails unless the changes account for every precinct that isn't in both elections. A code that a
// change lists on one side only no longer means the same ground, so it has to be listed on the
// other side too, in some change, if it's still in use.
pub fn place(previous: [Text], current: [Text], changes: [Change]) -> Changed {
  claim if succeeds { is_placed(result, previous, current, changes) }

  if changes.find_where(change => change.from.is_empty() and change.to.is_empty()) is some(at) {
    fail Problem.empty_change(at)
  }

  (old_codes, new_codes) = (Set.of(previous), Set.of(current))
  from = positions(:previous, changes.map(change => change.from), old_codes)
  to = positions(:current, changes.map(change => change.to), new_codes)
  for at, code in previous {
    if not from.has(code) and (to.has(code) or not new_codes.has(code)) {
      fail Problem.unaccounted_for(:previous, at)
    }
  }

  for at, code in current {
    if not to.has(code) and (from.has(code) or not old_codes.has(code)) {
      fail Problem.unaccounted_for(:current, at)
    }
  }

  Changed { previous: from, current: to }
}

pub spec fn is_placed(
  changed: Changed,
  previous: [Text],
  current: [Text],
  changes: [Change],
) -> Bool {
  // A precinct belongs to a change exactly if that change lists it.
  is_index(changed.previous, changes.map(change => change.from))
    and is_index(changed.current, changes.map(change => change.to))
    // Any other is in both elections, and unchanged in both.
    and (every code in previous {
      changed.previous.has(code) or (current.has(code) and not changed.current.has(code))
    })
    and (every code in current {
      changed.current.has(code) or (previous.has(code) and not changed.previous.has(code))
    })
    // A change lists only real precincts, so none of its ground is missing from the totals.
    and (every code, _ in changed.previous { previous.has(code) })
    and every code, _ in changed.current { current.has(code) }
}

spec fn is_index(index: Map<Text, Int>, lists: [List<Text>]) -> Bool {
  (every change in 0..lists.size {
    every code in lists[change] { index.get(code) == change }
  }) and every code, change in index { 0 <= change < lists.size and lists[change].has(code) }
}

// Returns the position of the one list that has each code.
fn positions(election: Election, lists: [List<Text>], known: Set<Text>) -> Map<Text, Int> {
  claim if succeeds {
    is_index(result, lists) and every code, _ in result { known.has(code) }
  }

  var found = Map<Text, Int>()
  for change, codes in lists {
    for at, code in codes {
      invariant is_index(found, lists[..change] + [codes[..at]])

      if not known.has(code) { fail Problem.unknown_precinct(election, change, at) }
      if found.has(code) { fail Problem.listed_twice(election, change, at) }
      found[code] = change
    }
  }

  found
}
