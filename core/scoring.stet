// Measures how unusual a phrase is, and how widely it's spread.

import ./background { Background }
import ./runs { Place }

// Scores that differ by no more than this share are equal. Rounding leaves them much closer.
const tie_tolerance = 1e-10

// Returns the logarithm of how many times commoner a phrase is in the text than in the background.
// It occurs `count` times in a text of token_count tokens.
pub fn unusualness(background: Background, keys: [Text], count: Size, token_count: Size) -> F64 {
  proved require not keys.is_empty()

  // With nothing to compare with, the other factors decide the ranking.
  if background.token_count == 0 { return 1.0 }

  // How many more times the background would have the phrase at the text's rate. It subtracts whole
  // numbers, since rounding would swamp the difference between two close rates.
  there = background.count(keys)
  excess = F64(i128(count) * i128(background.token_count) - i128(there) * i128(token_count))
    / F64(token_count)

  // Adding the same amount to both counts keeps a phrase that the background lacks from being
  // infinitely unusual, and never changes which of them is larger.
  smoothing = 0.5 + chance_count(background, keys)
  (excess / (F64(there) + smoothing)).log1p()
}

// Returns how often chance would put these words together in the background. This is what tells
// "last year" from "quantum dot" when the background only counts single words.
fn chance_count(background: Background, keys: [Text]) -> F64 {
  if keys.size == 1 { return 0.0 }

  total = F64(background.token_count)
  var count = total
  for at in 0..keys.size { count *= F64(background.count(keys[at..at + 1])) / total }
  count
}

// Each document that has the phrase adds at least 1. It adds the square root of its occurrences if
// they're evenly spaced, and little more than 1 if they're bunched together.
pub fn spread(documents: [List<Text>], places: [Place]) -> F64 {
  proved require every place in places { place.document < documents.size }

  var total = 0.0
  for group in places.chunks_by(place => place.document) {
    total += reduced_frequency(group, documents[group[0].document].size).sqrt()
  }

  total
}

// Savický and Hlaváčová's average reduced frequency. An occurrence counts in full if it's at least
// the average gap from the one before, and in proportion if it's nearer. The document is taken as a
// ring, so that the first occurrence has a gap too.
fn reduced_frequency(places: [Place], token_count: Size) -> F64 {
  proved require not places.is_empty()

  var previous = places[places.size - 1].start - token_count, total = 0.0
  for place in places {
    total += min(F64(place.start - previous) * F64(places.size) / F64(token_count), 1.0)
    previous = place.start
  }

  total
}

// Makes scores identical if only rounding sets them apart, as it does √2 + √2 + √2 and √18. Each is
// compared with the next higher, since rounding them to fewer digits would still split some ties.
pub fn level_ties(scores: [F64]) -> List<F64> {
  claim result.size == scores.size

  ranking = rank(scores)
  var leveled = copy scores
  for at in 1..ranking.size {
    (higher, lower) = (ranking[at - 1], ranking[at])
    if is_tie(scores[higher], scores[lower]) { leveled[lower] = leveled[higher] }
  }

  leveled
}

pub fn is_tie(higher: F64, lower: F64) -> Bool { higher - lower <= higher * tie_tolerance }

// Returns the scores' indexes, highest score first. Equal scores stay in order.
pub fn rank(scores: [F64]) -> List<Int> {
  claim is_permutation(result, range_list(0, scores.size))
  claim result.size == scores.size and every index in result { 0 <= index < scores.size }
  claim result.all_distinct(index => index)
  claim result.sorted((a, b) => scores[a] > scores[b])
  claim result.sorted((a, b) => scores[a] == scores[b] and a < b)

  var ranking = List.filled_by(scores.size, index => index)
  ranking.sort_by(index => -scores[index])
  ranking
}
