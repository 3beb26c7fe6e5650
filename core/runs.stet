// Finds the runs of words that a text repeats, and every place where each one occurs.
//
// A text here has a list for each document, with a term for each token, or none for a boundary.

import ./lexicon { Term }

// Where an occurrence begins: which document, and which of its tokens. Both count from 0.
pub data Place { document: Size, start: Size }

// Places compare in reading order.
pub Place is Ordered

// The places are in reading order, and may overlap, as those of "ha ha" do in "ha ha ha".
pub data Run { terms: List<Term>, places: List<Place> }

// Returns every run of up to max_words words that occurs at least min_count times, shortest first.
pub fn find_runs(text: [List<Term?>], max_words: Int, min_count: Int) -> List<Run> {
  // A run is no commoner than its beginning, so only the runs that were kept need to be extended.
  var runs = extensions(text, empty_run(text), min_count), next: Size = 0
  while next < runs.size and runs[next].terms.size < max_words {
    longer = extensions(text, runs[next], min_count)
    runs.append(longer)
    next += 1
  }

  runs
}

// The run of no words, which occurs at every token.
fn empty_run(text: [List<Term?>]) -> Run {
  var places = List<Place>()
  for document, terms in text {
    for start in 0..terms.size { places.push(Place { document, start }) }
  }

  Run { terms: [], places }
}

// Returns the runs that are one word longer than this one, and common enough.
fn extensions(text: [List<Term?>], run: Run, min_count: Int) -> List<Run> {
  var by_next = Map<Term, List<Place>>()
  for place in run.places {
    if term_after(text, place, run.terms.size) is some(term) {
      by_next.get_or_insert(term, []).push(place)
    }
  }

  var longer = List<Run>()
  for term, places in by_next {
    if places.size >= min_count { longer.push(Run { terms: run.terms + [term], places }) }
  }

  longer
}

// Returns none at a boundary, and at the end of the document.
fn term_after(text: [List<Term?>], place: Place, words: Size) -> Term? {
  try text[place.document].get(place.start + words)
}
