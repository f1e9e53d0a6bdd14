fn change(from: List<Text>, to: List<Text>) -> Change { Change { from, to } }

test "a split, a merger and new ground each make one area" {
  changes = [change(["A"], ["A1", "A2"]), change(["B", "C"], ["B"]), change([], ["N"])]
  changed = place(["A", "B", "C", "D"], ["A1", "A2", "B", "D", "N"], changes)
  expect changed.previous == Map.of_pairs([("A", 0), ("B", 1), ("C", 1)])
  expect changed.current == Map.of_pairs([("A1", 0), ("A2", 0), ("B", 1), ("N", 2)])
}

test "precincts that swap their codes are matched by their ground" {
  changed = place(["1", "2"], ["1", "2"], [change(["1"], ["2"]), change(["2"], ["1"])])
  expect area_id("1", changed.previous.get("1")) == area_id("2", changed.current.get("2"))
  expect area_id("1", changed.previous.get("1")) != area_id("1", changed.current.get("1"))
}

test "a precinct that appears or vanishes needs a change" {
  expect place(["A"], ["A", "B"], []) fails :unaccounted_for(:current, 1)
  expect place(["A", "B"], ["A"], []) fails :unaccounted_for(:previous, 1)
}

test "a precinct that gave or took ground isn't taken to be unchanged" {
  expect place(["A"], ["A", "B"], [change(["A"], ["B"])]) fails :unaccounted_for(:current, 0)
  expect place(["A", "B"], ["A"], [change(["B"], ["A"])]) fails :unaccounted_for(:previous, 0)
}

test "a change lists known precincts, which no other change has" {
  twice = [change(["A"], ["B"]), change(["A"], ["C"])]
  expect place(["A"], ["B", "C"], twice) fails :listed_twice(:previous, 1, 0)
  expect place(["A"], ["A"], [change(["A"], ["A", "Z"])]) fails :unknown_precinct(:current, 0, 1)
  expect place(["A"], ["A"], [change([], [])]) fails :empty_change(0)
}
