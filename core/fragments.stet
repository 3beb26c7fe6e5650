// Drops the runs that are only fragments of another, and says how much the rest stand alone.
//
// A run is discounted by the one chosen run that covers most of its words, and not by all of them
// together. In a long text, nearly every "solar panel" is part of some longer run that's repeated
// once or twice, and those mustn't add up to hide it.
//
// A run is dropped if it shares so much as a token with one chosen run wherever it occurs. That way
// a repeated passage of more than max_words words is listed in pieces that lie end to end, and not
// once for each word. A name is only dropped if one chosen run covers all of it.

part cuts, proofs/fragments

import ./lexicon { Term }
import ./runs { Place, Run }

// `standalone` is how many words of all the run's occurrences are left after the discount.
pub data Choice { run: Run, standalone: i128 }

// Returns the share of the run's words that are left after the discount.
pub fn Choice.share(self) -> F64 { F64(@standalone) / F64(word_count(@run)) }

// For each token of each document, the index of each choice (or name) that has an occurrence over
// it.
type Cover = List<List<List<Int>>>

// `names` has the terms of the candidates that are names.
pub fn choose(
  text: [List<Term?>],
  take candidates: List<Run>,
  names: Set<List<Term>>,
) -> List<Choice> {
  proved require every run in candidates { run.terms.size >= 1 and run.places.size >= 1 }
  proved require every run in candidates { runs.fits(text, run) }
  proved require candidates.all_distinct(run => run.terms)

  claim are_chosen_from(old candidates, result)

  drop_cutting(text, edit candidates, names)
  candidates.sort_by(run => (-run.terms.size, -run.places.size, run.places[0]))

  var cover = empty_cover(text)
  var chosen = List<Choice>()
  spec sorted = candidates

  for at, run in take candidates {
    invariant every choice in chosen {
      every j in at..sorted.size {
        not goes_first(sorted[j], choice.run) and sorted[j].terms != choice.run.terms
      }
    }

    invariant every done in sorted[..at] { is_accounted_for(done, chosen) }
    invariant has_only_true_marks(cover, chosen) and has_same_shape(text, cover)

    invariant every index, choice in chosen {
      if choice.run.terms.size > 1 { is_marked(cover, choice.run, index) }
    }

    if not names.has(run.terms) and is_overlapped(cover, run) {
      proof marks_account_for_run(cover, chosen, run)
      continue
    }

    // A fragment would have had every occurrence overlapped, so it can't have got this far.
    prove every index, other in chosen {
      if is_fragment(run.places, run.terms.size, other.run.places, other.run.terms.size) {
        every place in run.places { is_covered(cover, place.document, place.start, index) }
      }
    }

    standalone = word_count(run) - most_covered(cover, run)
    if standalone == 0 { continue }

    // Only single words come after a single word, and those can't overlap it.
    if run.terms.size > 1 { mark(edit cover, run, chosen.size) }

    // A run that's chosen accounts for itself.
    prove overlaps_all(run.places, run.terms.size, run.places, run.terms.size)
    chosen.push(Choice { run, standalone })
  }

  chosen
}

// Occurrences may overlap, so there can be more of these than the text has tokens.
fn word_count(run: Run) -> i128 { i128(run.places.size) * i128(run.terms.size) }

// Says whether any one choice overlaps every occurrence of a run.
fn is_overlapped(cover: Cover, run: Run) -> Bool {
  proved require run.places.size >= 1, runs.fits(cover, run)

  claim result == any choice: Int {
    every place in run.places { touches(cover, place, run.terms.size, choice) }
  }

  list_touched(cover, run.places[0], run.terms.size).any(choice => {
    run.places.all(place => is_touched(cover, place, run.terms.size, choice))
  })
}

fn is_touched(cover: Cover, place: Place, words: Size, choice: Int) -> Bool {
  proved require place.document < cover.size, place.start + words <= cover[place.document].size

  claim result == touches(cover, place, words, choice)

  cover[place.document][place.start..place.start + words].any(choices => choices.has(choice))
}

// Lists the choices that overlap one occurrence.
fn list_touched(cover: Cover, place: Place, words: Size) -> List<Int> {
  proved require place.document < cover.size, place.start + words <= cover[place.document].size

  claim every choice: Int { result.has(choice) == touches(cover, place, words, choice) }

  var touched = List<Int>()
  for choices in cover[place.document][place.start..place.start + words] {
    spec before = touched
    for n, choice in choices {
      invariant every other: Int {
        touched.has(other) == (before.has(other) or choices[..n].has(other))
      }

      touched.push_unique(choice)
    }
  }

  touched
}

// Returns the most words of a run, over all its occurrences, that any one choice covers.
fn most_covered(cover: Cover, run: Run) -> i128 {
  proved require runs.fits(cover, run)

  var covered = Map<Int, i128>()
  for place in run.places {
    for choices in cover[place.document][place.start..place.start + run.terms.size] {
      for choice in choices { covered.get_or_insert(choice, 0) += 1 }
    }
  }

  covered.values().max() else 0
}

fn empty_cover(text: [List<Term?>]) -> Cover {
  text.map(terms => List.filled(terms.size, List<Int>()))
}

fn mark(edit cover: Cover, run: Run, choice: Int) {
  proved require runs.fits(cover, run)

  claim has_same_shape(old cover, cover)
  claim is_marked(cover, run, choice) and keeps_marks(old cover, cover)
  claim adds_only(old cover, cover, run, choice)

  for place in run.places {
    for at in place.start..place.start + run.terms.size {
      cover[place.document][at].push_unique(choice)
    }
  }
}

// Each choice is a different candidate, and no fragment of another. They're in order of priority,
// and account for every candidate.
pub spec fn are_chosen_from(candidates: [Run], chosen: [Choice]) -> Bool {
  (every choice in chosen { candidates.has(choice.run) })
    and (every run in candidates { is_accounted_for(run, chosen) })
    and chosen.all_distinct(choice => choice.run.terms)
    and chosen.sorted((a, b) => goes_first(a.run, b.run))
    and every choice in chosen {
      every other in chosen {
        not is_fragment(
          choice.run.places, choice.run.terms.size, other.run.places, other.run.terms.size,
        )
      }
    }
}

// The run was chosen, or else each of its occurrences overlaps one choice that went before it.
pub spec fn is_accounted_for(run: Run, chosen: [Choice]) -> Bool {
  any choice in chosen { hides(choice.run, run) }
}

pub spec fn hides(run: Run, other: Run) -> Bool {
  not goes_first(other, run)
    and overlaps_all(run.places, run.terms.size, other.places, other.terms.size)
}

// Each occurrence of another phrase shares a token with an occurrence of this one.
pub spec fn overlaps_all(places: [Place], words: Int, other: [Place], other_words: Int) -> Bool {
  every place in other { overlaps_one(places, words, place, other_words) }
}

pub spec fn overlaps_one(places: [Place], words: Int, other: Place, other_words: Int) -> Bool {
  any place in places {
    place.document == other.document
      and place.start < other.start + other_words
      and other.start < place.start + words
  }
}

pub spec fn goes_first(a: Run, b: Run) -> Bool {
  has_priority(a.places, a.terms.size, b.places, b.terms.size)
}

// A phrase of `words` words is longer than another, or else commoner, or else earlier.
pub spec fn has_priority(places: [Place], words: Int, other: [Place], other_words: Int) -> Bool {
  if words != other_words { return words > other_words }
  if places.size != other.size { return places.size > other.size }
  places.size > 0 and runs.comes_before(places[0], other[0])
}

// Every occurrence of a phrase of `words` words lies inside an occurrence of one that's longer.
pub spec fn is_fragment(places: [Place], words: Int, longer: [Place], longer_words: Int) -> Bool {
  words < longer_words and every place in places {
    any outer in longer {
      outer.document == place.document
        and outer.start <= place.start
        and place.start + words <= outer.start + longer_words
    }
  }
}
