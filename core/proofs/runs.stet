// The lemmas that runs.stet's claims rest on.

part of runs

spec fn has_extensions(text: [List<Term?>], runs: [Run], terms: [Term], min_count: Int) -> Bool {
  every term: Term {
    if times(text, terms + [term]) >= min_count { lists(runs, terms + [term]) }
  }
}

proof fn extensions_are_all(
  text: [List<Term?>],
  runs: [Run],
  longer: [Run],
  size: Int,
  min_count: Int,
) {
  require size >= 0, has_each(text, runs, size, size, min_count)
  require every run in runs { has_extensions(text, longer, run.terms, min_count) }

  claim has_each(text, longer, size + 1, size + 1, min_count)

  prove every terms: List<Term> {
    if terms.size == size + 1 and times(text, terms) >= min_count { lists(longer, terms) }
  } by {
    // Their beginning is common enough too, so it was kept and extended.
    part_is_no_rarer(text, terms, 0, size)
    prove terms == terms[..size] + [terms[size]]
  }
}

// If no run of one size is common enough, no longer one is.
proof fn none_is_longer(text: [List<Term?>], runs: [Run], size: Int, longest: Int, min_count: Int) {
  require 1 <= size <= longest, are_runs(text, runs, 1, size - 1, min_count)
  require has_each(text, [], size, size, min_count)

  claim are_runs(text, runs, 1, longest, min_count)

  prove every terms: List<Term> {
    if terms.size >= size { times(text, terms) < min_count }
  } by {
    part_is_no_rarer(text, terms, 0, size)
  }
}

pub proof fn part_is_no_rarer(text: [List<Term?>], terms: [Term], from: Int, to: Int) {
  require 0 <= from <= to <= terms.size, from == 0 or from < to

  claim times(text, terms[from..to]) >= times(text, terms)

  prove every document in text {
    times_in(document, terms) <= times_in(document, terms[from..to])
  } by {
    part_begins_as_often(document, terms, from, to, document.size)
  }
}

// Each occurrence of the terms has one of the part, `from` tokens later.
proof fn part_begins_as_often(document: [Term?], terms: [Term], from: Int, to: Int, end: Int) {
  require 0 <= from <= to <= terms.size, from == 0 or from < to, 0 <= end <= document.size
  decreases end

  claim range_list(0, end).count(start => begins_at(document, terms, start))
    <= range_list(0, min(end + from, document.size))
      .count(start => begins_at(document, terms[from..to], start))

  if end > 0 { part_begins_as_often(document, terms, from, to, end - 1) }
}

// A proof's lists can be any size, but a Place can only point into one that code could hold.
pub spec fn has_real_size(text: [List<Term?>]) -> Bool {
  text.size <= 1 << 56 and every document in text { document.size <= 1 << 56 }
}

// A list of just the places where the terms occur is as long as their count.
pub proof fn places_are_counted(text: [List<Term?>], terms: [Term], places: [Place]) {
  require has_real_size(text), are_places(text, terms, places)

  claim places.size == times(text, terms)

  earlier_documents_are_counted(text, terms, places, text.size)
}

proof fn earlier_documents_are_counted(
  text: [List<Term?>],
  terms: [Term],
  places: [Place],
  end: Int,
) {
  require has_real_size(text), are_places(text, terms, places), 0 <= end <= text.size
  decreases end

  claim count_before(places, end, 0) == text[..end].sum(document => times_in(document, terms))

  if end > 0 {
    earlier_documents_are_counted(text, terms, places, end - 1)
    earlier_starts_are_counted(text, terms, places, end - 1, text[end - 1].size)
    prove every place in places { occurs_at(text, terms, place) }
  }
}

proof fn earlier_starts_are_counted(
  text: [List<Term?>],
  terms: [Term],
  places: [Place],
  document: Int,
  end: Int,
) {
  require has_real_size(text), are_places(text, terms, places), 0 <= document < text.size
  require 0 <= end <= text[document].size
  decreases end

  claim count_before(places, document, end)
    == count_before(places, document, 0)
      + range_list(0, end).count(start => begins_at(text[document], terms, start))

  if end > 0 {
    earlier_starts_are_counted(text, terms, places, document, end - 1)
    one_more_start(places, Place { document, start: end - 1 })
  }
}

proof fn one_more_start(places: [Place], place: Place) {
  require in_reading_order(places)
  decreases places.size

  claim count_before(places, place.document, place.start + 1)
    == count_before(places, place.document, place.start) + Int(places.has(place))

  if places.size > 0 { one_more_start(places[..places.size - 1], place) }
}

spec fn count_before(places: [Place], document: Int, start: Int) -> Int {
  places.count(place => {
    place.document < document or (place.document == document and place.start < start)
  })
}

pub spec fn uses_only(known: [Text], text: [List<Term?>]) -> Bool {
  every document in text {
    every slot in document {
      if slot is some(term) { term < known.size }
    }
  }
}

pub proof fn terms_are_known(known: [Text], text: [List<Term?>], run: Run) {
  require uses_only(known, text), is_exact(text, run), run.places.size >= 1

  claim lexicon.are_known(known, run.terms)
}
