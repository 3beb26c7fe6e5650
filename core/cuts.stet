// Leaves out the runs that cut a name in two, as "Cheap direct flights New" does "New York".

part of fragments

// Drops each run that isn't a name, and cuts the same name wherever it occurs.
fn drop_cutting(text: [List<Term?>], edit candidates: List<Run>, names: Set<List<Term>>) {
  if names.is_empty() { return }

  named = candidates.filter(run => names.has(run.terms))
  var cover = empty_cover(text)
  for index, name in named { mark(edit cover, name, index) }

  candidates.retain(run => names.has(run.terms) or not cuts_any(cover, named, run))
}

// The cover has the names' marks. Only those at the run's first occurrence have to be tried.
fn cuts_any(cover: Cover, named: [Run], run: Run) -> Bool {
  list_touched(cover, run.places[0], run.terms.size).any(index => {
    run.places.all(place => cuts_at(place, run.terms.size, named[index]))
  })
}

// A run cuts a name that begins inside it and ends after it, or begins before it and ends inside.
fn cuts_at(place: Place, words: Size, name: Run) -> Bool {
  (start, end, size) = (place.start, place.start + words, name.terms.size)
  begins_between(name, place.document, max(start, end - size), end)
    or begins_between(name, place.document, start - size, min(start, end - size))
}

// Says whether an occurrence begins after one token of a document and before another.
fn begins_between(run: Run, document: Size, after: Int, before: Int) -> Bool {
  next = run.places.partition_point(place => {
    place.document < document or place.document == document and place.start <= after
  })

  run.places.get(next) is some(place) and place.document == document and place.start < before
}
