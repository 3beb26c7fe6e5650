// Says how much of a run stands alone, once the runs before it have been chosen.
//
// A run is discounted by the one chosen run that covers most of its words, and not by all of them
// together. In a long text, nearly every "solar panel" is part of some longer run that's repeated
// once or twice, and those mustn't add up to hide it.

part of fragments

// Returns how many words of all the run's occurrences are left after the discount. The cover has
// the runs that were chosen before it.
fn standalone_count(cover: Cover, run: Run) -> i128 {
  proved require cover.fits(run)

  claim result >= 0 and cover.is_most_marked(run, run.places.size * run.terms.size - result)

  word_count(run) - cover.most_covered(run)
}

// Returns the share of the run's words that are left after the discount.
pub fn Choice.share(self) -> F64 { F64(@standalone) / F64(word_count(@run)) }

// Occurrences may overlap, so there can be more of these than the text has tokens.
fn word_count(run: Run) -> i128 { i128(run.places.size) * i128(run.terms.size) }

// Each choice has words left, and has lost just as many as one before it covers, whichever covers
// most.
spec fn are_discounted(chosen: [Choice]) -> Bool {
  every index, choice in chosen {
    choice.standalone > 0 and is_left_by(chosen[..index], choice.run, choice.standalone)
  }
}

spec fn is_left_by(earlier: [Choice], run: Run, standalone: Int) -> Bool {
  opaque

  lost = run.places.size * run.terms.size - standalone
  (every other in earlier { count_covered(other.run, run.places, run.terms.size) <= lost })
    and (lost == 0
      or any other in earlier { count_covered(other.run, run.places, run.terms.size) == lost })
}

// How many words of a phrase, over all its occurrences, lie in occurrences of the run.
spec fn count_covered(run: Run, places: [Place], size: Int) -> Int {
  places.sum(place => {
    range_list(place.start, place.start + size).count(at => lies_over(run, place.document, at))
  })
}
