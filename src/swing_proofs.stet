// Lemmas for the claims in swing.stet.
part of swing

proof fn comparing_one_kind(candidates: [Area], kind: Text) {
  claim identical(
    compared_areas(candidates.filter(area => is_of_kind(area, kind)), none),
    compared_areas(candidates, kind),
  )
}
