import ../folding
import ../helpers { tokens }
import ./background { Count }
import ./lexicon { Lexicon }

fn table_of(lines: [(Str, Int)], token_count: Int) -> Background {
  var counted = Background.new()
  counts = lines.map(((phrase, count)) => Count { words: tokens(phrase), count })
  counted.add_counts(Lexicon.new([], folding.ignore_case), counts, token_count)
  counted
}

fn is_near(a: F64, b: F64) -> Bool { (a - b).abs() < 1e-9 }

test "unusualness is the logarithm of a smoothed ratio" {
  counted = table_of([("sea", 10), ("red", 200), ("red sea", 3)], 1000)
  expect is_near(unusualness(counted, ["sea"], 1, 10), (100.5 / 10.5).ln())
  expect is_near(unusualness(counted, ["tide"], 1, 10), (100.5 / 0.5).ln())

  // Chance would put "red" before "sea" twice.
  expect is_near(unusualness(counted, ["red", "sea"], 1, 10), (102.5 / 5.5).ln())
}

test "with no background, every phrase is as unusual as any other" {
  expect unusualness(Background.new(), ["sea"], each(1, 500), 1000) == 1.0
}

// Each document has 100 tokens.
fn spread_of(places: [(Size, Size)]) -> F64 {
  documents = List.filled(4, List<Text>.filled(100, "x"))
  spread(documents, places.map(((document, start)) => Place { document, start }))
}

test "four occurrences count most in four documents, and least in one bunch" {
  expect spread_of([(0, 5), (1, 0), (2, 99), (3, 50)]) == 4.0
  expect spread_of([(1, 10), (1, 35), (1, 60), (1, 85)]) == 2.0
  expect is_near(spread_of([(1, 10), (1, 11), (1, 12), (1, 13)]), 1.12.sqrt())
}

test "scores that only rounding sets apart are leveled, and others are left alone" {
  expect level_ties([0.3, 2.0, 0.1 + 0.2, 0.299_999_999])
    == [0.1 + 0.2, 2.0, 0.1 + 0.2, 0.299_999_999]
  expect level_ties([1e-20, 2e-20]) == [1e-20, 2e-20]
  expect level_ties([]).is_empty()
}

test "a tie is never split by another score that's near it" {
  leveled = level_ties([1.0 - 1.01e-10, 1.0, 1.0 - 0.99e-10])
  expect leveled[0] == leveled[2]
}
