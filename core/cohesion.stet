// Decides whether the words of a run occur together more than chance suggests.

import ./lexicon { Term }
import ./runs { Run }

// Chance alone gives a likelihood ratio this high about one time in twenty.
const significant = 3.84

// How often each run occurs in a text of token_count tokens.
pub type Frequencies { counts: Map<List<Term>, Size>, pub readonly token_count: Size }

pub fn Frequencies.new(found: [Run], token_count: Size) -> Frequencies {
  proved require found.all_distinct(run => run.terms)

  claim result.token_count == token_count
  claim every run in found { result.count(run.terms) == run.places.size }

  Frequencies { counts: Map.of(found, run => (run.terms, run.places.size)), token_count }
}

// A run holds together if its halves attract each other wherever it's cut. Trying every cut keeps
// out a real phrase with a stray word at one end. A single word has nowhere to be cut.
pub fn Frequencies.holds_together(self, terms: [Term]) -> Bool {
  proved require @has_parts(terms)

  claim result == every cut in 1..terms.size { @halves_attract(terms, cut) }

  together = @counts[terms]
  for cut in 1..terms.size {
    if not attract(together, @counts[terms[..cut]], @counts[terms[cut..]], @token_count) {
      return false
    }
  }

  true
}

// Dunning's likelihood ratio test, which suits small counts better than mutual information does.
// Of `total` tokens, `left` begin the left half and `right` begin the right half.
fn attract(together: Size, left: Size, right: Size, total: Size) -> Bool {
  claim if result { together * total > left * right }

  // The test is just as impressed by halves that avoid each other.
  if i128(together) * i128(total) <= i128(left) * i128(right) { return false }

  ratio = 2.0 * (
    surprise(together, left, right, total) + surprise(left - together, left, total - right, total)
      + surprise(right - together, total - left, right, total)
      + surprise(total - left - right + together, total - left, total - right, total)
  )

  ratio >= significant
}

// What one cell of a contingency table adds to the ratio, given the sums of its row and column.
fn surprise(observed: Int, row: Int, column: Int, total: Int) -> F64 {
  if observed == 0 { return 0.0 }
  expected = F64(row) * F64(column) / F64(total)
  F64(observed) * (F64(observed) / expected).ln()
}

pub spec fn Frequencies.count(self, terms: [Term]) -> Size? { @counts.get(terms) }

pub spec fn Frequencies.has_parts(self, terms: [Term]) -> Bool {
  @count(terms) is not none and every cut in 1..terms.size {
    @count(terms[..cut]) is not none and @count(terms[cut..]) is not none
  }
}

pub spec fn Frequencies.halves_attract(self, terms: [Term], cut: Int) -> Bool {
  0 <= cut <= terms.size
    and beats_chance(
      @count(terms) else 0,
      @count(terms[..cut]) else 0,
      @count(terms[cut..]) else 0,
      @token_count,
    )
}

// This is `attract`, for a proof's numbers. The ratio that it works out is only tested.
pub spec fn beats_chance(together: Int, left: Int, right: Int, total: Int) -> Bool {
  opaque

  claim if result { together * total > left * right }

  0 <= min(min(together, total), min(left, right))
    and max(max(together, total), max(left, right)) <= 1 << 56
    and attract(together, left, right, total)
}
