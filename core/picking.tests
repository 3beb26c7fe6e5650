// Picks from drafts with these scores, results and added words, and returns their positions.
fn picks(rows: [(F64, List<Size>, List<Term>)], limit: Size = 99) -> List<Int> {
  drafts = List.filled_by(rows.size, index => {
    (score, results, added) = rows[index]
    Draft { index, score, results, added: Set.of(added) }
  })

  pick(drafts, 9, limit).map(draft => draft.index)
}

expect picks([]).is_empty()

test "a result counts for a half after one link, and for a third after two" {
  // The last two show where the third draft's worth falls: 12 × (1/3 + 1/2 + 1) / 3 = 7.33.
  expect picks([
    (99.0, [0, 1], [0]),
    (98.0, [0], [1]),
    (12.0, [0, 1, 2], [2]),
    (7.34, [3], [3]),
    (7.33, [4], [4]),
  ]) == [0, 1, 3, 2, 4]
}

test "of worths within one part in 10^10 of the highest, the earliest is picked" {
  // After the first pick, the second draft's worth is 1000.
  first: (F64, List<Size>, List<Term>) = (9000.0, [0, 1], [0])
  expect picks([first, (2000.0, [0], [1]), (1000.00000009, [2], [2])]) == [0, 1, 2]
  expect picks([first, (2000.0, [0], [1]), (1000.00000011, [2], [2])]) == [0, 2, 1]
}

test "a worth that's only close to the second highest doesn't tie" {
  expect picks([(1.0, [0], [0]), (1.00000000007, [1], [1]), (1.00000000014, [2], [2])]) == [1, 2, 0]
}

test "a draft that's left out doesn't set the highest worth" {
  expect picks([(9.0, [0], [0]), (1.0, [1], [1]), (1.00000000007, [2], [2]), (5.0, [3], [0])])
    == [0, 1, 2]
}

test "a repeat of a link's results or words is left out, and takes no place" {
  rows: List<(F64, List<Size>, List<Term>)> = [
    (9.0, [0, 1], [0, 1]),
    (8.0, [0, 1], [2]),
    (7.0, [2, 3], [1, 0, 1]),
    // This only repeats drafts that weren't picked.
    (2.0, [2, 3], [2]),
    (1.0, [0], [0]),
  ]

  expect picks(rows) == [0, 3, 4]
  expect picks(rows, 2) == [0, 3]
  expect picks(rows, 0).is_empty()
}
