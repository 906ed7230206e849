// Each quest is given as whether it's complete, and the numbers of those that it requires.
fn withheld_among(quests: [(Bool, List<Int>)]) -> List<Int> {
  is_withheld = find_withheld(quests.map(((is_complete, requires)) => {
    if is_complete { some(Frozen.of(requires.map(other => Number(other)))) } else { none }
  }))

  List.filled_by(quests.size, number => number).filter(number => is_withheld[number])
}

test "a record is withheld with what it requires, however indirectly" {
  expect withheld_among([(true, [1, 3]), (true, [2]), (false, [3]), (true, [])]) == [0, 1, 2]
}

test "a circle is served whole or not at all" {
  expect withheld_among([(true, [1]), (true, [0]), (true, [2])]).is_empty()
  expect withheld_among([(true, [1]), (true, [0, 2]), (false, [])]) == [0, 1, 2]
}

test "a long chain is followed to its end" {
  chain = List.filled_by(5_000, number => (number < 4_999, List.filled(1, min(number + 1, 4_999))))
  expect withheld_among(chain).size == 5_000
}
