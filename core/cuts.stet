// Leaves out the runs that cut a name in two, as "Cheap direct flights New" does "New York".

part of fragments

// Drops each run that isn't a name, and cuts the same name wherever it occurs.
fn drop_cutting(text: [List<Term?>], edit candidates: List<Run>, name_terms: Set<List<Term>>) {
  proved require are_found_in(text, candidates)

  claim are_found_in(text, candidates)
  claim every run in candidates {
    (old candidates).has(run) and not cuts_a_name(old candidates, name_terms, run)
  }

  claim every run in old candidates {
    candidates.has(run) or cuts_a_name(old candidates, name_terms, run)
  }

  if name_terms.is_empty() { return }

  name_runs = candidates.filter(run => name_terms.has(run.terms))
  cover = cover_of(text, name_runs)

  // A program that imports the package needs this step, though `stet prove --prune` here doesn't.
  prove every run in candidates {
    cover.fits(run)
      and cuts_a_name(candidates, name_terms, run)
        == (not name_terms.has(run.terms) and any name in name_runs { always_cuts(run, name) })
  }

  candidates.retain(run => name_terms.has(run.terms) or not cuts_any(cover, name_runs, run))
}

fn cover_of(text: [List<Term?>], name_runs: [Run]) -> Cover {
  proved require every name in name_runs { runs.fits(text, name) }

  claim result.has_shape_of(text) and marks_each(result, name_runs)

  var cover = Cover.new(text)
  for index, name in name_runs {
    invariant cover.has_shape_of(text) and marks_each(cover, name_runs[..index])

    cover.add(name, index)
  }

  cover
}

// Only the names that overlap the run's first occurrence have to be tried.
fn cuts_any(cover: Cover, name_runs: [Run], run: Run) -> Bool {
  proved require marks_each(cover, name_runs), run.places.size >= 1, cover.fits(run)
  proved require every name in name_runs { runs.in_reading_order(name.places) }

  claim result == any name in name_runs { always_cuts(run, name) }

  touched = cover.marks_on(run.places[0], run.terms.size)
  touched.any(index => cuts_everywhere(run, name_runs[index]))
}

fn cuts_everywhere(run: Run, name: Run) -> Bool {
  proved require runs.in_reading_order(name.places)

  claim result == always_cuts(run, name)

  run.places.all(place => cuts_at(place, run.terms.size, name))
}

// A run cuts a name that begins inside it and ends after it, or begins before it and ends inside.
fn cuts_at(place: Place, size: Size, name: Run) -> Bool {
  proved require runs.in_reading_order(name.places)

  claim result == any other in name.places { cuts(place, size, other, name.terms.size) }

  (start, end, name_size) = (place.start, place.start + size, name.terms.size)
  begins_between(name.places, place.document, max(start, end - name_size), end)
    or begins_between(name.places, place.document, start - name_size, min(start, end - name_size))
}

// Says whether one of the places is after one token of a document, and before another.
fn begins_between(places: [Place], document: Size, after: Int, before: Int) -> Bool {
  proved require runs.in_reading_order(places)

  claim result
    == any place in places { place.document == document and after < place.start < before }

  next = places.partition_point(place => {
    place.document < document or place.document == document and place.start <= after
  })

  places.get(next) is some(place) and place.document == document and place.start < before
}

// The run isn't a name, and cuts the same one wherever it occurs.
pub spec fn cuts_a_name(candidates: [Run], name_terms: Set<List<Term>>, run: Run) -> Bool {
  not name_terms.has(run.terms)
    and any name in candidates { name_terms.has(name.terms) and always_cuts(run, name) }
}

pub spec fn always_cuts(run: Run, name: Run) -> Bool {
  opaque

  every place in run.places {
    any other in name.places { cuts(place, run.terms.size, other, name.terms.size) }
  }
}

// An occurrence of a phrase has some but not all of the words of a name's, and a word outside it.
pub spec fn cuts(place: Place, size: Int, name: Place, name_size: Int) -> Bool {
  shared = min(place.start + size, name.start + name_size) - max(place.start, name.start)
  place.document == name.document and 0 < shared < name_size and shared < size
}

// Each run is marked with its index, and there are no other marks.
spec fn marks_each(cover: Cover, marked: [Run]) -> Bool {
  (every index, run in marked { cover.is_marked(run, index) }) and every document: Int {
    every at: Int {
      every mark: Int {
        if cover.has_mark(document, at, mark) { 0 <= mark < marked.size }
      }
    }
  }
}
