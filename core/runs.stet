// Finds the runs of words that a text repeats, and every place where each one occurs.
//
// A text here has a list for each document, with a term for each token, or none for a boundary.

import ./lexicon { Term }

// Where an occurrence begins: which document, and which of its tokens. Both count from 0.
pub data Place { document: Size, start: Size }

// Places compare in reading order.
pub Place is Ordered

// The places are in reading order, and may overlap, as those of "ha ha" do in "ha ha ha".
pub data Run { terms: List<Term>, places: List<Place> }

// Returns every run of up to max_words words that occurs at least min_count times, shortest first.
pub fn find_runs(text: [List<Term?>], max_words: Int, min_count: Int) -> List<Run> {
  require max_words >= 1

  claim every run in result { is_exact(text, run) }
  claim every run in result {
    1 <= run.terms.size <= max_words and run.places.size >= min_count
  }

  // A run is no commoner than its beginning, so only the runs that were kept need to be extended.
  var runs = extensions(text, empty_run(text), min_count), next: Size = 0
  while next < runs.size and runs[next].terms.size < max_words {
    invariant every run in runs { is_exact(text, run) }

    longer = extensions(text, runs[next], min_count)
    runs.append(longer)
    next += 1
  }

  runs
}

// The run of no words, which occurs at every token.
fn empty_run(text: [List<Term?>]) -> Run {
  claim is_exact(text, result) and result.terms.is_empty()

  var places = List<Place>()
  for document, terms in text {
    for start in 0..terms.size {
      invariant every place: Place {
        places.has(place)
          == (place.document < document and place.start < text[place.document].size
            or place.document == document and place.start < start)
      }

      places.push(Place { document, start })
    }
  }

  Run { terms: [], places }
}

// Returns the runs that are one word longer than this one, and common enough.
fn extensions(text: [List<Term?>], run: Run, min_count: Int) -> List<Run> {
  proved require is_exact(text, run)

  claim every found in result { is_exact(text, found) }
  claim every found in result {
    found.terms.size == run.terms.size + 1 and found.places.size >= min_count
  }

  var by_next = Map<Term, List<Place>>()
  for at, place in run.places {
    invariant every _, places in by_next { in_reading_order(places) }
    invariant every term: Term {
      every other: Place {
        (by_next.get(term) is some(places) and places.has(other))
          == (run.places[..at].has(other)
            and is_term_at(text, other.document, other.start + run.terms.size, term))
      }
    }

    if term_after(text, place, run.terms.size) is some(term) {
      by_next.get_or_insert(term, []).push(place)
    }
  }

  var longer = List<Run>()
  for term, places in by_next {
    if places.size >= min_count { longer.push(Run { terms: run.terms + [term], places }) }
  }

  longer
}

// Returns none at a boundary, and at the end of the document.
fn term_after(text: [List<Term?>], place: Place, words: Size) -> Term? {
  try text[place.document].get(place.start + words)
}

// The run has each place where its terms occur, once, and no other.
pub spec fn is_exact(text: [List<Term?>], run: Run) -> Bool {
  in_reading_order(run.places)
    and every place: Place { run.places.has(place) == occurs_at(text, run.terms, place) }
}

pub spec fn in_reading_order(places: [Place]) -> Bool {
  every j in 0..places.size {
    every i in 0..j { comes_before(places[i], places[j]) }
  }
}

pub spec fn comes_before(a: Place, b: Place) -> Bool {
  a.document < b.document or (a.document == b.document and a.start < b.start)
}

pub spec fn occurs_at(text: [List<Term?>], terms: [Term], place: Place) -> Bool {
  place.document < text.size
    and place.start < text[place.document].size
    and place.start + terms.size <= text[place.document].size
    and every k in 0..terms.size { text[place.document][place.start + k] == terms[k] }
}

spec fn is_term_at(text: [List<Term?>], document: Int, at: Int, term: Term) -> Bool {
  0 <= document < text.size and 0 <= at < text[document].size and text[document][at] == term
}
