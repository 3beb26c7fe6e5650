import ../folding
import ../helpers { tokens }
import ./background { Count }
import ./lexicon { Lexicon }

fn table_of(lines: [(Str, Int)], token_count: Int) -> Background {
  var counted = Background.new()
  counts = lines.map(((phrase, count)) => Count { words: tokens(phrase), count })
  counted.add_counts(Lexicon.new([], folding.ignore_case), counts, token_count)
  counted
}

fn is_near(a: F64, b: F64) -> Bool { (a - b).abs() < 1e-9 }

test "unusualness is the logarithm of a smoothed ratio" {
  counted = table_of([("sea", 10), ("red", 200), ("red sea", 3)], 1000)
  expect is_near(unusualness(counted, ["sea"], 0.1), (100.5 / 10.5).ln())
  expect is_near(unusualness(counted, ["tide"], 0.1), (100.5 / 0.5).ln())

  // Chance would put "red" before "sea" twice.
  expect is_near(unusualness(counted, ["red", "sea"], 0.1), (102.5 / 5.5).ln())
}

test "with no background, every phrase is as unusual as any other" {
  expect unusualness(Background.new(), ["sea"], each(0.001, 0.5)) == 1.0
}

// Each document has 100 tokens.
fn spread_of(places: [(Size, Size)]) -> F64 {
  documents = List.filled(4, List<Text>.filled(100, "x"))
  spread(documents, places.map(((document, start)) => Place { document, start }))
}

test "four occurrences count most in four documents, and least in one bunch" {
  expect spread_of([(0, 5), (1, 0), (2, 99), (3, 50)]) == 4.0
  expect spread_of([(1, 10), (1, 35), (1, 60), (1, 85)]) == 2.0
  expect is_near(spread_of([(1, 10), (1, 11), (1, 12), (1, 13)]), 1.12.sqrt())
}
