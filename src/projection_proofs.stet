// Lemmas for the claims in projection.stet.
part of projection

// If each item shrinks to at most `room / total` of what it was, so does their sum.
proof fn sum_shrinks<T: Exact>(after: [T], before: [T], f: fn(T) -> Int, room: Int, total: Int) {
  require after.size == before.size
  require every at in 0..after.size { f(after[at]) * total <= f(before[at]) * room }
  claim after.sum(f) * total <= before.sum(f) * room

  if after.size > 0 {
    sum_shrinks(after[..after.size - 1], before[..after.size - 1], f, room, total)
  }
}

proof fn kinds_are_kept(after: [KindEstimate], before: [KindEstimate]) {
  require differ_only_in_votes(after, before)
  claim after.sum(found => found.outstanding) == before.sum(found => found.outstanding)
  claim every kind: Text {
    after.count(found => found.kind == kind) == before.count(found => found.kind == kind)
  }

  if after.size > 0 {
    kinds_are_kept(after[..after.size - 1], before[..after.size - 1])
  }
}

proof fn central_total_is_bounded(
  estimates: [CentralEstimate],
  central_counts: [CentralCount],
  previous: PreviousCentral,
) {
  require estimates.size == central_counts.size
  require every at, central in central_counts {
    is_central_estimate_for(estimates[at], central, previous)
  }

  claim estimates.sum(found => found.votes.sum())
    <= central_counts.sum(one => ballots_to_count(one))

  if estimates.size > 0 {
    last = estimates.size - 1
    central_total_is_bounded(estimates[..last], central_counts[..last], previous)
  }
}
