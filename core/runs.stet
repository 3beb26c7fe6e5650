// Finds the runs of words that a text repeats, and every place where each one occurs.
//
// A text here has a list for each document, with a term for each token, or none for a boundary.

part proofs/runs

import ./lexicon { Term }

// Where an occurrence begins: which document, and which of its tokens. Both count from 0.
pub data Place { document: Size, start: Size }

// Places compare in reading order.
pub Place is Ordered

// The places are in reading order, and may overlap, as those of "ha ha" do in "ha ha ha".
pub data Run { terms: List<Term>, places: List<Place> }

// Returns every run of up to max_words words that occurs at least min_count times, shortest first.
// It starts from the text's empty run.
pub fn find_runs(
  text: [List<Term?>],
  take empty: Run,
  max_words: Int,
  min_count: Int,
) -> List<Run> {
  proved require is_exact(text, empty), empty.terms.is_empty(), max_words >= 1, min_count >= 1

  claim terminates
  claim are_runs(text, result, 1, max_words, min_count)

  var runs = List<Run>(), longest = extend_all(text, [empty], 0, min_count)
  for size in 1..max_words {
    // `runs` has all the shorter ones, and `longest` has those of this size.
    invariant are_runs(text, runs, 1, size - 1, min_count)
    invariant are_runs(text, longest, size, size, min_count)

    if longest.is_empty() {
      proof none_is_longer(text, runs, size, max_words, min_count)
      return runs
    }

    longer = extend_all(text, longest, size, min_count)
    runs.append(longest)
    longest = longer
  }

  runs.append(longest)
  runs
}

// Given the runs of one size, returns those of the next. A run is no commoner than its beginning,
// so only the runs that were kept need to be extended.
fn extend_all(text: [List<Term?>], runs: [Run], size: Int, min_count: Int) -> List<Run> {
  proved require size >= 0, min_count >= 1, has_each(text, runs, size, size, min_count)
  proved require runs.all_distinct(run => run.terms)
  proved require every run in runs { is_exact(text, run) and run.terms.size == size }

  claim are_runs(text, result, size + 1, size + 1, min_count)

  var longer = List<Run>()
  for at, run in runs {
    invariant every found in longer {
      is_exact(text, found) and found.terms.size == size + 1 and found.places.size >= min_count
    }

    invariant every found in longer {
      every j in at..runs.size { found.terms[..size] != runs[j].terms }
    }

    longer.append(extensions(text, run, min_count))
  }

  proof extensions_are_all(text, runs, longer, size, min_count)
  longer
}

// The run of no words, which occurs at every token.
pub fn empty_run(text: [List<Term?>]) -> Run {
  claim is_exact(text, result) and result.terms.is_empty()
  claim result.places.size == text.sum(terms => terms.size)

  var places = List<Place>()
  for document, terms in text {
    for start in 0..terms.size {
      invariant every place: Place {
        places.has(place)
          == (place.document < document and place.start < text[place.document].size
            or place.document == document and place.start < start)
      }

      places.push(Place { document, start })
    }
  }

  Run { terms: [], places }
}

// Returns the runs that are one word longer than this one, and common enough.
pub fn extensions(text: [List<Term?>], run: Run, min_count: Int) -> List<Run> {
  proved require is_exact(text, run), min_count >= 1

  claim every found in result { is_exact(text, found) }
  claim every found in result {
    found.terms.size == run.terms.size + 1
      and found.terms[..run.terms.size] == run.terms
      and found.places.size >= min_count
  }

  claim result.all_distinct(found => found.terms)
  claim has_extensions(text, result, run.terms, min_count)

  var by_next = Map<Term, List<Place>>()
  for at, place in run.places {
    invariant every _, places in by_next { in_reading_order(places) }
    invariant every term: Term {
      every other: Place {
        (by_next.get(term) is some(places) and places.has(other))
          == (run.places[..at].has(other)
            and is_term_at(text, other.document, other.start + run.terms.size, term))
      }
    }

    if term_after(text, place, run.terms.size) is some(term) {
      by_next.get_or_insert(term, []).push(place)
    }
  }

  prove every term: Term {
    times(text, run.terms + [term]) == (by_next.get(term)?.size else 0)
  } by {
    if by_next.get(term) is some(places) {
      places_are_counted(text, run.terms + [term], places)
    } else {
      places_are_counted(text, run.terms + [term], [])
    }
  }

  var longer = List<Run>()
  for term, places in by_next {
    invariant every found in longer { not _rest.has(found.terms[run.terms.size]) }
    invariant longer.all_distinct(found => found.terms)
    invariant every done, its_places in by_next {
      if not _rest.has(done) and its_places.size >= min_count { lists(longer, run.terms + [done]) }
    }

    if places.size >= min_count { longer.push(Run { terms: run.terms + [term], places }) }
  }

  longer
}

// Returns none at a boundary, and at the end of the document.
fn term_after(text: [List<Term?>], place: Place, size: Size) -> Term? {
  proved require place.document < text.size

  try text[place.document].get(place.start + size)
}

// These are all the runs of `shortest` to `longest` words that are common enough, once each.
pub spec fn are_runs(
  text: [List<Term?>],
  runs: [Run],
  shortest: Int,
  longest: Int,
  min_count: Int,
) -> Bool {
  has_each(text, runs, shortest, longest, min_count)
    and runs.all_distinct(run => run.terms)
    and every run in runs {
      is_exact(text, run) and shortest <= run.terms.size <= longest and run.places.size >= min_count
    }
}

pub spec fn has_each(
  text: [List<Term?>],
  runs: [Run],
  shortest: Int,
  longest: Int,
  min_count: Int,
) -> Bool {
  every terms: List<Term> {
    if shortest <= terms.size <= longest and times(text, terms) >= min_count { lists(runs, terms) }
  }
}

pub spec fn lists(runs: [Run], terms: [Term]) -> Bool {
  any run in runs { run.terms == terms }
}

// How often the terms occur in a text.
pub spec fn times(text: [List<Term?>], terms: [Term]) -> Int {
  opaque

  text.sum(document => times_in(document, terms))
}

pub spec fn times_in(document: [Term?], terms: [Term]) -> Int {
  range_list(0, document.size).count(start => begins_at(document, terms, start))
}

pub spec fn begins_at(document: [Term?], terms: [Term], start: Int) -> Bool {
  0 <= start < document.size
    and start + terms.size <= document.size
    and every k in 0..terms.size { document[start + k] == terms[k] }
}

// The run has each place where its terms occur, once, and no other.
pub spec fn is_exact(text: [List<Term?>], run: Run) -> Bool {
  are_places(text, run.terms, run.places)
}

pub spec fn are_places(text: [List<Term?>], terms: [Term], places: [Place]) -> Bool {
  in_reading_order(places)
    and every place: Place { places.has(place) == occurs_at(text, terms, place) }
}

// Each of the run's occurrences lies within a document.
pub spec fn fits<T: Exact>(documents: [List<T>], run: Run) -> Bool {
  every place in run.places {
    place.document < documents.size
      and place.start + run.terms.size <= documents[place.document].size
  }
}

pub spec fn in_reading_order(places: [Place]) -> Bool {
  every j in 0..places.size {
    every i in 0..j { comes_before(places[i], places[j]) }
  }
}

pub spec fn comes_before(a: Place, b: Place) -> Bool {
  a.document < b.document or (a.document == b.document and a.start < b.start)
}

pub spec fn occurs_at(text: [List<Term?>], terms: [Term], place: Place) -> Bool {
  place.document < text.size and begins_at(text[place.document], terms, place.start)
}

spec fn is_term_at(text: [List<Term?>], document: Int, at: Int, term: Term) -> Bool {
  0 <= document < text.size and 0 <= at < text[document].size and text[document][at] == term
}
