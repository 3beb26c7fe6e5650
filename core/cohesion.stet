// Decides whether the words of a run occur together more than chance suggests.

import ./lexicon { Term }
import ./runs { Run }

// Chance alone gives a likelihood ratio this high about one time in twenty.
const significant = 3.84

// How often each run occurs in a text of token_count tokens.
pub type Frequencies { counts: Map<List<Term>, Size>, token_count: Size }

// The runs have to include each one's parts, as those from find_runs do.
pub fn Frequencies.new(runs: [Run], token_count: Size) -> Frequencies {
  Frequencies { counts: Map.of(runs, run => (run.terms, run.places.size)), token_count }
}

// A run holds together if its halves attract each other wherever it's cut. Trying every cut keeps
// out a real phrase with a stray word at one end. A single word has nowhere to be cut.
pub fn Frequencies.holds_together(self, terms: [Term]) -> Bool {
  together = @counts[terms]
  for cut in 1..terms.size {
    if not attract(together, @counts[terms[..cut]], @counts[terms[cut..]], @token_count) {
      return false
    }
  }

  true
}

// Dunning's likelihood ratio test, which suits small counts better than mutual information does.
// Of `total` tokens, `left` begin the left half and `right` begin the right half.
fn attract(together: Size, left: Size, right: Size, total: Size) -> Bool {
  // The test is just as impressed by halves that avoid each other.
  if i128(together) * i128(total) <= i128(left) * i128(right) { return false }

  ratio = 2.0 * (
    surprise(together, left, right, total) + surprise(left - together, left, total - right, total)
      + surprise(right - together, total - left, right, total)
      + surprise(total - left - right + together, total - left, total - right, total)
  )

  ratio >= significant
}

// What one cell of a contingency table adds to the ratio, given the sums of its row and column.
fn surprise(observed: Int, row: Int, column: Int, total: Int) -> F64 {
  if observed == 0 { return 0.0 }
  expected = F64(row) * F64(column) / F64(total)
  F64(observed) * (F64(observed) / expected).ln()
}
